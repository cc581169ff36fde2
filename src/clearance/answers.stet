// Recording a grant or a refusal.

part of clearance

pub type Outcome = granted | refused
pub Outcome is Json

spec fn has_outcome(request: Request, outcome: Outcome) -> Bool {
  if outcome is :granted { request.status is :granted } else { request.status is :refused }
}

type Note = Text where it.char_count() <= 2_000, "must be at most 2,000 characters"
type CreditLine = Text where it.char_count() <= 500, "must be at most 500 characters"

// `quotation_ids` are those that the editor takes the request to be about. They're needed
// unless it has been sent, since until then it can gain quotations at any moment. The rights that
// it asks for can change too, so a new grant of it has to give its own.
pub data Answer {
  outcome: Outcome,
  fee: Fee? = none,
  note: Note? = none,
  rights: Rights? = none,
  credit_line: CreditLine? = none,
  quotation_ids: Set<Int>? = none,
}

pub Answer is Json

// Records the answer to a request. It amends an earlier one with the same outcome, and replaces any
// other. The request may have been withdrawn, since an answer can cross with that.
pub fn Holder.answer(edit self, number: Int, answer: Answer, now: Moment) {
  spec is_repeat =
    (old @requests).get(number - 1) is some(asked) and has_outcome(asked, answer.outcome)

  // A grant can't reach a quotation or a right that neither a letter nor the editor has named.
  claim succeeds
    == ((old @requests).get(number - 1) is some(asked)
      and (answer.quotation_ids == some(asked.quotation_ids)
        or (answer.quotation_ids is none and asked.is_sent()))
      and if answer.outcome is :granted {
        answer.rights is not none or asked.rights_asked is none or asked.is_sent() or is_repeat
      } else {
        answer.fee is none and answer.rights is none and answer.credit_line is none
      })

  claim if succeeds and not is_repeat {
    answered = @requests[number - 1]
    has_outcome(answered, answer.outcome)
      and (answered.answered_at, answered.fee) == (some(now), answer.fee)
      and answered.note == answer.note
      and answered.credit_line == answer.credit_line
  }

  // What's first granted is what the editor gave, or else what was asked.
  claim if succeeds and not is_repeat {
    @requests[number - 1].rights_granted
      == if answer.outcome is :granted and answer.rights is none {
        (old @requests)[number - 1].rights_asked
      } else {
        answer.rights
      }
  }

  // Recording an outcome again changes what the editor gave, and nothing else of the request.
  claim if succeeds and is_repeat {
    was = (old @requests)[number - 1]
    identical(@requests[number - 1], Request {
      ..was,
      fee: answer.fee else was.fee,
      note: answer.note else was.note,
      rights_granted: answer.rights else was.rights_granted,
      credit_line: answer.credit_line else was.credit_line,
    })
  }

  // So mending a fee, a note or a credit line never lets a book go to press, nor holds one up.
  claim if is_repeat and answer.rights is none { @blocks_press() == (old self).blocks_press() }

  // No other request is answered by it.
  claim every at, was in old @requests {
    at == number - 1
      or identical(@requests[at], was)
      or (was.is_pending() and identical(@requests[at], Request { ..was, status: :withdrawn }))
  }

  // A holder's first answer to any request stops all of their letters.
  claim if succeeds and not (old @requests)[number - 1].is_answered() { @open_request() is none }

  at = @index_of(number)
  answer.require_fit_for(@requests[at])
  if answer.repeats(@requests[at]) { return answer.amend(edit @requests[at]) }

  // A later request may ask for what this answer settles, so it mustn't be chased as it stands.
  if not @requests[at].is_answered() { @requests[@requests.size - 1].withdraw() }
  answer.record_afresh(edit @requests[at], now)
}

fn Answer.status(self) -> Status {
  match @outcome {
    :granted => :granted
    :refused => :refused
  }
}

fn Answer.repeats(self, asked: Request) -> Bool { asked.status == @status() }

fn Answer.is_grant_without_rights(self) -> Bool { @outcome is :granted and @rights is none }

// An answer with several faults is refused for the first of these.
fn Answer.require_fit_for(self, asked: Request) {
  if @outcome is :refused and @fee is not none { fail error.bad_request("a refusal has no fee") }
  if @outcome is :refused and (@rights is not none or @credit_line is not none) {
    fail error.bad_request("a refusal has no rights or credit_line")
  }

  if @quotation_ids is none and not asked.is_sent() {
    fail error.conflict("the request hasn't been sent, so give its quotation_ids", code: "not_sent")
  }

  if @quotation_ids is some(ids) and ids != asked.quotation_ids {
    fail error.conflict("quotation_ids must be the request's", code: "other_quotations")
  }

  grants_as_asked = @is_grant_without_rights() and not @repeats(asked)
  if grants_as_asked and asked.rights_asked is not none and not asked.is_sent() {
    fail error.conflict("the request hasn't been sent, so give the rights", code: "not_sent")
  }
}

// Keeps the earlier answer's date, and whatever this one leaves out.
fn Answer.amend(self, edit answered: Request) {
  answered.fee = @fee else answered.fee
  answered.note = @note else answered.note
  answered.rights_granted = @rights else answered.rights_granted
  answered.credit_line = @credit_line else answered.credit_line
}

// Keeps nothing of any earlier answer.
fn Answer.record_afresh(self, edit asked: Request, now: Moment) {
  asked.status = @status()
  asked.answered_at = now
  asked.fee = @fee
  asked.note = @note
  asked.rights_granted = if @is_grant_without_rights() { asked.rights_asked } else { @rights }
  asked.credit_line = @credit_line
}

// ## What `Holder.apply` claims of answers

// An answered request stays answered, and gets no more letters.
spec fn answered_requests_get_no_letters(before: Holder, after: Holder) -> Bool {
  every at, was in before.requests {
    if was.is_answered() {
      after.requests.get(at) is some(kept)
        and kept.is_answered()
        and was.sent_at.starts_with(kept.sent_at)
    }
  }
}

// No change moves the date of an answer, unless it changes the outcome.
spec fn answers_keep_their_dates(before: Holder, after: Holder) -> Bool {
  every at, was in before.requests {
    after.requests.get(at) is some(kept)
      and (kept.status != was.status or kept.answered_at == was.answered_at)
  }
}

// Nobody is asked again about a quotation, if they've answered for enough to cover the edition.
spec fn Holder.asks_for_nothing_answered(self) -> Bool {
  last = @requests.last() else return true
  not last.is_pending() or last.is_sent() or every id in last.quotation_ids {
    not @has_answered_for_edition(id, :granted) and not @has_answered_for_edition(id, :refused)
  }
}
