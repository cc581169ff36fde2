// A slow, plain version of one book, written from SPEC.md and NOTES.md. It shares no code with the
// server, which scenes/against_model.tests compares it with. Time is in whole days.

// Its text is one word on each line, so its form and its text have changed just when its size has.
pub data Quotation { id: Int, source: Text, words: Int, lines: Int }

pub type Status = open | undeliverable | granted | refused | withdrawn

pub data Rights { print_run: Int, territories: List<Text>, formats: List<Text> }

fn covers(held: Rights?, needed: Rights?) -> Bool {
  match (held, needed) {
    (_, none) => true
    (none, some(_)) => false
    (some(ours), some(others)) => ours.print_run >= others.print_run
      and (ours.territories == ["world"]
        or others.territories.all(each => ours.territories.has(each)))
      and others.formats.all(each => ours.formats.has(each))
  }
}

// What an editor may give with an outcome.
pub data Details {
  rights: Rights? = none,
  fee: Int? = none,
  note: Text? = none,
  credit_line: Text? = none,
}

pub data Request {
  ids: List<Int>,
  opened_on: Int,
  asked: Rights?,
  answer: Details = Details {},
  answered_on: Int? = none,
  status: Status = :open,
  sent_on: List<Int> = [],
}

pub data Holder {
  email: Text,
  word_limit: Int,
  line_limit: Int? = none,
  edition: Rights? = none,
  quotations: List<Quotation> = [],
  requests: List<Request> = [],
}

pub type PressDate = unset | set | lifted

pub data Book {
  holders: List<Holder>,
  author: Text? = none,
  date: PressDate = :unset,
  last_quotation_id: Int = 0,
  today: Int = 0,
}

pub fn Request.is_pending(self) -> Bool { @status is :open | :undeliverable }

// Returns none unless a chaser is to follow.
pub fn Request.chaser_day(self) -> Int? {
  if @status is not :open { return none }
  match @sent_on {
    [] => none
    [first] => first + 7
    [.., previous, last] => last + min(2 * (last - previous), 56)
  }
}

// The day that a letter should have gone, if that has passed.
pub fn Holder.overdue_since(self, today: Int) -> Int? {
  open = try @requests.first_where(each => each.status is :open)
  due_on = open.chaser_day() else open.opened_on
  if due_on < today { due_on } else { none }
}

fn Holder.is_over_limit(self) -> Bool {
  @quotations.sum(each => each.words) > @word_limit
    or (@line_limit is some(limit) and @quotations.sum(each => each.lines) > limit)
}

// A quotation's status in the log.
pub fn Holder.status_of(self, id: Int) -> Str {
  grants = @requests.filter(each => each.status is :granted and each.ids.has(id))
  refusals = @requests.filter(each => each.status is :refused and each.ids.has(id))
  in_force =
    grants.filter(grant => refusals.all(refusal => not covers(grant.answer.rights, refusal.asked)))
  if in_force.any(grant => covers(grant.answer.rights, @edition)) { return "granted" }
  if not @is_over_limit() { return "within_limit" }
  if not refusals.is_empty() { return "refused" }
  if grants.any(grant => covers(grant.asked, @edition)) { return "insufficient" }
  "uncleared"
}

pub fn Holder.uncleared(self) -> List<Int> {
  @quotations.map(each => each.id).filter(id => @status_of(id) is not "granted" | "within_limit")
}

pub fn Holder.standing(self) -> Str {
  if not @is_over_limit() { return "within_limit" }
  if @uncleared().is_empty() { return "cleared" }
  if @uncleared().any(id => @status_of(id) == "refused") { return "refused" }
  if @uncleared().any(id => @status_of(id) == "insufficient") { return "insufficient" }
  if @requests.any(each => each.status is :undeliverable) { return "undeliverable" }
  "awaiting_answer"
}

pub fn Holder.withdraw(edit self) {
  for edit each in @requests {
    if each.is_pending() { each.status = :withdrawn }
  }
}

// Returns false if the answer can't be recorded.
pub fn Holder.answer(edit self, number: Int, outcome: Status, given: Details, today: Int) -> Bool {
  was = copy @requests[number - 1]
  if was.status == outcome {
    edit kept = @requests[number - 1].answer
    if given.rights is not none { kept.rights = given.rights }
    if given.fee is not none { kept.fee = given.fee }
    if given.note is not none { kept.note = given.note }
    if given.credit_line is not none { kept.credit_line = given.credit_line }
    return true
  }

  is_as_asked = outcome is :granted and given.rights is none
  if is_as_asked and was.asked is not none and was.sent_on.is_empty() { return false }
  if was.status is not :granted | :refused { @withdraw() }
  @requests[number - 1] = Request { ..was, status: outcome, answer: given, answered_on: today }
  if is_as_asked { @requests[number - 1].answer.rights = was.asked }
  true
}

// Returns false if the correction is turned down.
pub fn Holder.correct(edit self, at: Int, corrected: Quotation) -> Bool {
  is_only_source = Quotation { ..@quotations[at], source: corrected.source } == corrected
  is_known_to_holder = @requests
    .filter(each => each.ids.has(corrected.id))
    .any(each => not each.sent_on.is_empty() or each.status is :granted | :refused)
  if is_known_to_holder and not is_only_source { return false }
  @quotations[at] = corrected
  true
}

pub fn Book.set_edition(edit self, author: Str, rights: Rights) {
  @author = author
  for edit holder in @holders {
    holder.edition = rights
    if holder.requests.any(
      each => each.is_pending() and not each.sent_on.is_empty() and not covers(each.asked, rights)
    ) {
      holder.withdraw()
    }
  }
}

pub fn Holder.move_to(edit self, email: Str, today: Int) {
  is_new = email.lower_ascii() != @email.lower_ascii()
  has_letter = @requests.any(each => each.is_pending() and not each.sent_on.is_empty())
  if is_new and has_letter and @requests.size < 100 { @withdraw() }
  @email = email
  for edit each in @requests {
    if each.status is :undeliverable {
      each.status = :open
      each.opened_on = today
    }
  }
}

fn Holder.update_requests(edit self, today: Int) {
  if @standing() is "within_limit" | "cleared" | "refused" | "insufficient" { return @withdraw() }
  needed = @uncleared()
  for edit each in @requests {
    if each.is_pending() and each.sent_on.is_empty() {
      each.ids = needed
      each.asked = @edition
    }
  }

  if not @requests.any(each => each.is_pending() and each.ids.any(id => needed.has(id))) {
    @withdraw()
    @requests.push(Request { ids: needed, opened_on: today, asked: @edition })
  }
}

pub fn Book.is_blocked(self) -> Bool { @holders.any(holder => not holder.uncleared().is_empty()) }

// Call this after each change.
pub fn Book.update(edit self) {
  for edit holder in @holders { holder.update_requests(@today) }
  if @date is :set and @is_blocked() { @date = :lifted }
}

pub data Letter { email: Text, subject: Text, quotations: List<Quotation>, asked: Rights? }

pub type Relay = accepts | rejects | puts_off

// Moves on by at least that many days, and returns the letters that are tried. It never stops on
// the day that a chaser falls due, when a few seconds would decide.
pub fn Book.pass(edit self, days: Int, relay: Relay) -> List<Letter> {
  chaser_days = @holders.flat_map(holder => holder.requests.filter_map(each => each.chaser_day()))
  @today += days
  while chaser_days.has(@today) { @today += 1 }

  var letters = List<Letter>()
  for at, edit holder in @holders {
    for index, edit request in holder.requests {
      if request.status is not :open or (request.chaser_day() else 0) > @today { continue }
      reminder = if request.sent_on.is_empty() { "" } else { "Reminder {request.sent_on.size}: " }
      letters.push(Letter {
        email: holder.email,
        subject: "{reminder}Permission request {at + 1}-{index + 1}: Tides",
        quotations: holder.quotations.filter(each => request.ids.has(each.id)),
        asked: request.asked,
      })

      match relay {
        :accepts => request.sent_on.push(@today)
        :rejects => request.status = :undeliverable
        :puts_off => {}
      }
    }
  }

  letters
}
