// The rules for one rights holder in one book.

part clearance/answers, clearance/letters

import error
import json { Json }
import maps
import smtp
import sql { Row }
import unicode
import ./request { Fee, Request, Status }
import ./rights { Edition, Rights, covers }

type Name = Text where it.char_count() <= 200 and not it.is_blank(), "must be 1 to 200 characters"
type Email = Text where smtp.Address.parse_international(it) is not none, "must be an email address"

// A limit is the most that may be quoted without permission.
pub data Terms { name: Name, email: Email, word_limit: Size, line_limit: Size? = none }
pub Terms is Json
pub Terms is Row

// A quotation's size. Prose has no lines.
pub data Extent { words: Size, lines: Size }
pub Extent is Row

// `edition` is their book's. Requests are in order of number, and only the last can be pending.
pub data Holder {
  id: Int,
  book_id: Int,
  terms: Terms,
  edition: Edition? = none,
  quotations: Map<Int, Extent> = Map(),
  requests: List<Request> = [],
}

// ## Who is cleared

fn Holder.rights_needed(self) -> Rights? { @edition?.rights }

pub fn Holder.words(self) -> i128 { maps.sum(@quotations, quotation => quotation.words) }
pub fn Holder.lines(self) -> i128 { maps.sum(@quotations, quotation => quotation.lines) }

pub fn Holder.is_over_limit(self) -> Bool {
  claim result
    == (@quotations.values().sum(quotation => quotation.words) > @terms.word_limit
      or (@terms.line_limit is some(limit)
        and @quotations.values().sum(quotation => quotation.lines) > limit))

  @words() > @terms.word_limit or (@terms.line_limit is some(limit) and @lines() > limit)
}

// Whether a request that lists the quotation has this status. Claims use this, so that they don't
// move with a slip in the functions below.
spec fn Holder.has_request(self, quotation_id: Int, status: Status) -> Bool {
  any each in @requests {
    each.status == status and each.quotation_ids.has(quotation_id)
  }
}

pub fn Holder.has_refused(self, quotation_id: Int) -> Bool {
  claim result == @has_request(quotation_id, :refused)

  @requests.any(each => each.status is :refused and each.quotation_ids.has(quotation_id))
}

// Whether one grant of the quotation covers the edition. A refusal overrides that grant if it
// covers what was refused. A quotation that isn't cleared is only `uncleared` if it needs
// permission.
pub fn Holder.is_cleared(self, quotation_id: Int) -> Bool {
  claim result == any grant in @requests {
    grant.status is :granted
      and grant.quotation_ids.has(quotation_id)
      and covers(grant.rights_granted, @edition?.rights)
      and every refusal in @requests {
        if refusal.status is :refused and refusal.quotation_ids.has(quotation_id) {
          not covers(grant.rights_granted, refusal.rights_asked)
        }
      }
  }

  // Where no request asked for rights, as in a book with no edition, a refusal always wins.
  claim if @edition is none and every each in @requests { each.rights_asked is none } {
    result == (@has_request(quotation_id, :granted) and not @has_request(quotation_id, :refused))
  }

  needed = @rights_needed()
  @requests.any(grant => {
    grant.status is :granted
      and grant.quotation_ids.has(quotation_id)
      and covers(grant.rights_granted, needed)
      and not @has_refused_within(grant.rights_granted, quotation_id)
  })
}

fn Holder.has_refused_within(self, granted: Rights?, quotation_id: Int) -> Bool {
  @requests.any(each => {
    each.status is :refused
      and each.quotation_ids.has(quotation_id)
      and covers(granted, each.rights_asked)
  })
}

// Whether they've given this answer to a request for the quotation that asked for enough.
spec fn Holder.has_answered_for_edition(self, quotation_id: Int, status: Status) -> Bool {
  any each in @requests {
    each.status == status
      and each.quotation_ids.has(quotation_id)
      and covers(each.rights_asked, @edition?.rights)
  }
}

// Whether they were asked for enough, and granted too little.
pub fn Holder.is_insufficient(self, quotation_id: Int) -> Bool {
  claim result
    == (@has_answered_for_edition(quotation_id, :granted)
      and not @has_request(quotation_id, :refused)
      and not @is_cleared(quotation_id))

  needed = @rights_needed()
  was_asked_for_enough = @requests.any(each => {
    each.status is :granted
      and each.quotation_ids.has(quotation_id)
      and covers(each.rights_asked, needed)
  })

  was_asked_for_enough and not @has_refused(quotation_id) and not @is_cleared(quotation_id)
}

// Returns the ids of the quotations that need permission and don't have it.
pub fn Holder.uncleared(self) -> List<Int> {
  claim every id: Int {
    result.has(id) == (@is_over_limit() and @quotations.has(id) and not @is_cleared(id))
  }

  if not @is_over_limit() { return [] }
  @quotations.keys().filter(id => not @is_cleared(id))
}

pub fn Holder.blocks_press(self) -> Bool {
  claim result == (@is_over_limit() and any id in @quotations.keys() { not @is_cleared(id) })

  // Nothing goes to press over a limit unless the holder has granted it for this edition.
  claim if not result and @is_over_limit() {
    every id, _ in @quotations {
      any each in @requests {
        each.status is :granted
          and each.quotation_ids.has(id)
          and covers(each.rights_granted, @edition?.rights)
      }
    }
  }

  // Nor does anything that they've refused for this edition or less, whatever else they've said.
  claim if not result and @is_over_limit() {
    every id, _ in @quotations {
      every each in @requests {
        if each.status is :refused and each.quotation_ids.has(id) {
          not covers(@edition?.rights, each.rights_asked)
        }
      }
    }
  }

  not @uncleared().is_empty()
}

pub type Standing =
  | within_limit
  | cleared
  | awaiting_answer
  | undeliverable
  | refused
  | insufficient

pub Standing is Json

pub fn Holder.standing(self) -> Standing {
  claim (result is :within_limit) == not @is_over_limit()
  claim (result is :within_limit | :cleared) == not @blocks_press()
  claim (result is :refused)
    == any id, _ in @quotations { @is_uncleared(id) and @has_request(id, :refused) }
  claim (result is :refused | :insufficient) == @is_editors_turn()

  // Nobody is shown as awaited while their letters have stopped.
  claim if result is :awaiting_answer | :undeliverable {
    (result is :undeliverable) == (@requests.last() is some(last) and last.status is :undeliverable)
  }

  if not @is_over_limit() { return :within_limit }
  uncleared = @uncleared()
  if uncleared.is_empty() { return :cleared }
  if uncleared.any(id => @has_refused(id)) { return :refused }
  if uncleared.any(id => @is_insufficient(id)) { return :insufficient }
  if @requests.last()?.status == some(:undeliverable) { return :undeliverable }
  :awaiting_answer
}

// ## Requests

// A quota, which keeps a holder small enough to load at once.
const max_requests = 100

pub fn Holder.has_room_for_request(self) -> Bool { @requests.size < max_requests }

// Whether a request that lists the quotation has been sent or answered. Whatever has become of it
// since, it can still be granted.
pub fn Holder.was_asked_about(self, quotation_id: Int) -> Bool {
  claim result == any each in @requests {
    each.quotation_ids.has(quotation_id)
      and (each.sent_at.size > 0 or each.status is :granted | :refused)
  }

  @requests.any(each => {
    (each.is_sent() or each.is_answered()) and each.quotation_ids.has(quotation_id)
  })
}

// Whether a quotation needs a request after the pending one, which doesn't list it.
pub fn Holder.has_quotation_waiting(self) -> Bool {
  claim result
    == (@requests.last() is some(last)
      and last.is_pending()
      and any id, _ in @quotations { @is_uncleared(id) and not last.quotation_ids.has(id) })

  last = @requests.last() else return false
  last.is_pending() and @uncleared().any(id => not last.quotation_ids.has(id))
}

spec fn Holder.is_uncleared(self, id: Int) -> Bool {
  @is_over_limit() and @quotations.has(id) and not @is_cleared(id)
}

// Whether the holder has refused something that's uncleared, or granted too little of it.
spec fn Holder.is_editors_turn(self) -> Bool {
  any id, _ in @quotations {
    @is_uncleared(id) and (@has_request(id, :refused) or @has_answered_for_edition(id, :granted))
  }
}

// Whether there's reason to go on with a request: it lists something that needs permission, it asks
// for enough, and it isn't the editor's turn.
spec fn Holder.has_use_for(self, request: Request) -> Bool {
  (any id in request.quotation_ids { @is_uncleared(id) })
    and covers(request.rights_asked, @edition?.rights)
    and not @is_editors_turn()
}

// A pending request has a use. Until it's sent, it lists exactly what's uncleared, and asks for
// exactly the edition's rights.
spec fn Holder.asks_for_what_is_needed(self) -> Bool {
  if @requests.last() is some(last) and last.is_pending() {
    @has_use_for(last)
      and (last.is_sent() or last.rights_asked == @edition?.rights)
      and (last.is_sent() or every id: Int { last.quotation_ids.has(id) == @is_uncleared(id) })
  } else {
    true
  }
}

// Requests are numbered from 1, and only the last can be pending.
spec fn Holder.is_in_order(self) -> Bool {
  every at, each in @requests {
    each.number == at + 1 and (at == @requests.size - 1 or not each.is_pending())
  }
}

spec fn Holder.has_answers_of(self, other: Holder) -> Bool {
  every at, each in other.requests {
    if each.is_answered() { at < @requests.size and identical(@requests[at], each) }
  }
}

// What's needed of a holder doesn't depend on the requests that they haven't answered.
proof fn only_answers_count(before: Holder, after: Holder) {
  require identical(after, Holder { ..before, requests: after.requests })
  require before.has_answers_of(after) and after.has_answers_of(before)
  claim every id: Int { after.is_uncleared(id) == before.is_uncleared(id) }
  claim after.is_editors_turn() == before.is_editors_turn()
}

// Opens, widens or withdraws the pending request, to suit the quotations and the edition.
fn Holder.settle(edit self) {
  claim @asks_for_what_is_needed() by { only_answers_count(old self, self) }
  claim if @blocks_press() and not @is_editors_turn() {
    @requests.last() is some(last) and last.is_pending()
  } by {
    only_answers_count(old self, self)
  }

  // Settling never answers for the holder.
  claim every at, was in old @requests {
    @requests[at].status == was.status or (was.is_pending() and @requests[at].status is :withdrawn)
  }

  // It changes nothing of a request that has ended, and can only withdraw one that's been sent.
  claim every at, was in old @requests {
    if was.is_sent() or not was.is_pending() {
      identical(@requests[at], Request { ..was, status: @requests[at].status })
    }
  }

  // A sent request that still has a use is left alone, so its chasers keep their gaps.
  claim if (old @requests).last() is some(was)
      and was.is_pending()
      and was.is_sent()
      and (old self).has_use_for(was) {
    identical(self, old self)
  }

  claim if (old self).is_well_spaced() { @is_well_spaced() }

  var wanted = Set.of(@uncleared())

  // After a refusal or too small a grant it's the editor's turn, and cutting the passage or the
  // edition may leave nothing to ask for.
  if wanted.any(id => @has_refused(id) or @is_insufficient(id)) { wanted = Set() }
  prove every id: Int {
    wanted.has(id) == (@is_uncleared(id) and not @is_editors_turn())
  }

  needed = @rights_needed()
  if edit @requests.last() is some(last) and last.is_pending() {
    if not last.is_sent() and not wanted.is_empty() {
      last.quotation_ids = wanted
      last.rights_asked = needed
    }

    // Quotations that a sent request doesn't list have to wait for the next one.
    if last.quotation_ids.has_any(wanted) and covers(last.rights_asked, needed) { return }
    last.withdraw()
  }

  if not wanted.is_empty() {
    @requests.push(Request {
      number: @requests.size + 1,
      quotation_ids: wanted,
      rights_asked: needed,
    })
  }
}

// Every change to a stored holder goes through here. `unsent` is the time of a letter to take back.
// That isn't left to `change`, so that no other change can drop a letter. `delay_ends_at` is for
// a request that the change opens or reopens.
pub fn Holder.apply(
  edit self,
  change: pure fn(edit Holder) fails error.Error,
  unsent: Moment?,
  delay_ends_at: Moment,
) {
  // The ledger saves only terms and requests, so nothing else may change.
  claim identical(self, Holder { ..old self, terms: @terms, requests: @requests })
  claim if (old self).is_in_order() { @is_in_order() }

  // A request begins open and unsent, so none is granted or sent without its own step.
  claim every at in (old @requests).size..@requests.size {
    @requests[at].status is :open and not @requests[at].is_sent()
  }

  // What a holder was asked can't change once it's been sent, answered or withdrawn.
  claim @requests.size >= (old @requests).size
  claim every at, was in old @requests {
    (@requests[at].quotation_ids == was.quotation_ids
        and @requests[at].rights_asked == was.rights_asked)
      or (@requests[at].is_pending() and not @requests[at].is_sent())
  }

  claim every at, was in old @requests { was.is_pending() or not @requests[at].is_pending() }

  // An answered request stays answered, and gets no more letters.
  claim every at, was in old @requests {
    if was.is_answered() {
      @requests[at].is_answered() and was.sent_at.starts_with(@requests[at].sent_at)
    }
  }

  // No change moves the date of an answer, unless it changes the outcome.
  claim every at, was in old @requests {
    if @requests[at].status == was.status { @requests[at].answered_at == was.answered_at }
  }

  // Letters aren't tried again at an address that has rejected them.
  claim every at, was in old @requests {
    if was.status is :undeliverable and @requests[at].status is :open {
      @terms.email != (old @terms).email
    }
  }

  // Nobody at a new address waits on letters that went elsewhere, unless they're out of requests.
  claim if succeeds
      and not unicode.equals_no_case(@terms.email, (old @terms).email)
      and (old @requests).size < 100
      and @requests.last() is some(last)
      and last.is_pending() {
    last.status is :open and not last.is_sent()
  }

  // Correcting an address never changes an answer, a fee or who blocks the press date.
  claim if @terms.email != (old @terms).email {
    every at, was in old @requests {
      kept = @requests[at]
      (kept.status == was.status or not (was.is_answered() or kept.is_answered()))
        and (kept.answered_at, kept.fee, kept.note) == (was.answered_at, was.fee, was.note)
        and (kept.rights_granted, kept.credit_line) == (was.rights_granted, was.credit_line)
    }
  }

  claim if @terms.email != (old @terms).email
      and (@terms.word_limit, @terms.line_limit)
        == ((old @terms).word_limit, (old @terms).line_limit) {
    @blocks_press() == (old self).blocks_press()
  }

  // A request's delay starts when it opens or is reopened, and nothing else moves it.
  claim if succeeds and (old self).is_in_order() {
    every at, each in @requests {
      each.delay_ends_at == match (old @requests).get(at) {
        some(was) if was.status is :open or each.status is not :open => was.delay_ends_at
        else => delay_ends_at
      }
    }
  }

  // A request keeps its letters, so its gaps never start again.
  claim every at, was in old @requests {
    @requests[at].sent_at.starts_with(was.sent_at)
      or (unsent is some(time) and was.sent_at == @requests[at].sent_at + [time])
  }

  claim if succeeds and unsent is some(time) { Holder.take_back(_, time) returned _ }
  claim if (old self).is_well_spaced() { @is_well_spaced() }

  // A holder is asked only if they block the press date, and always is unless it's the editor's
  // turn.
  claim if succeeds and @requests.last() is some(last) and last.is_pending() { @blocks_press() }
  claim if succeeds and @blocks_press() and not @is_editors_turn() {
    @requests.last() is some(last) and last.is_pending()
  }

  claim if succeeds { @asks_for_what_is_needed() }

  // Nobody is asked again about a quotation, if they've answered for enough to cover the edition.
  claim if succeeds
      and @requests.last() is some(last)
      and last.is_pending()
      and not last.is_sent() {
    every id in last.quotation_ids {
      not @has_answered_for_edition(id, :granted) and not @has_answered_for_edition(id, :refused)
    }
  }

  was_open = @open_request()?.number
  change(edit self)
  if unsent is some(time) { @take_back(time) }
  @settle()
  spec settled = self
  if edit @requests.last() is some(last) and last.status is :open and was_open != last.number {
    last.delay_ends_at = delay_ends_at
  }

  proof only_answers_count(settled, self)
}

// A new address hasn't had the pending request's letters, so that's withdrawn, as for a reissue. If
// it isn't, any change to the address gives an undeliverable request another chance.
pub fn Holder.set_terms(edit self, terms: Terms) {
  claim @terms == terms and @requests.size == (old @requests).size
  claim every at, was in old @requests {
    is_readdressed = at == @requests.size - 1 and terms.email != (old @terms).email
    is_replaced = was.is_sent()
      and @requests.size < 100
      and not unicode.equals_no_case(terms.email, (old @terms).email)
    status: Status = if is_replaced { :withdrawn } else { :open }
    identical(
      @requests[at],
      if is_readdressed and was.is_pending() { Request { ..was, status } } else { was },
    )
  }

  may_replace = @has_room_for_request() and not unicode.equals_no_case(terms.email, @terms.email)
  if terms.email != @terms.email and edit @requests.last() is some(last) {
    if may_replace and last.is_sent() { last.withdraw() }
    if last.status is :undeliverable { last.status = :open }
  }

  @terms = terms
}

fn Holder.index_of(self, number: Int) -> Size {
  if number < 1 or number > @requests.size { fail error.not_found() }
  number - 1
}

// Withdraws a pending request, so that a new one lists all that's now uncleared.
pub fn Holder.reissue(edit self, number: Int) {
  claim succeeds == ((old @requests).get(number - 1) is some(asked) and asked.is_pending())
  claim every at, was in old @requests {
    is_withdrawn = succeeds and at + 1 == number
    identical(@requests[at], if is_withdrawn { Request { ..was, status: :withdrawn } } else { was })
  }

  at = @index_of(number)
  if not @requests[at].is_pending() { fail error.conflict("the request has ended", code: "ended") }
  @requests[at].withdraw()
}

pub fn Holder.open_request(self) -> read Request? {
  last = try @requests.last()
  if last.status is :open { last } else { none }
}
