// When a request opens, what it lists, and when it ends.

part of clearance

pub fn Holder.open_request(self) -> read Request? {
  last = try @requests.last()
  if last.status is :open { last } else { none }
}

fn Holder.index_of(self, number: Int) -> Size {
  if number < 1 or number > @requests.size { fail error.not_found() }
  number - 1
}

// Whether a request that lists the quotation has been sent or answered. Whatever has become of it
// since, it can still be granted.
pub fn Holder.was_asked_about(self, quotation_id: Int) -> Bool {
  claim result == any each in @requests {
    each.quotation_ids.has(quotation_id)
      and (each.sent_at.size > 0 or each.status is :granted | :refused)
  }

  @requests.any(each => {
    (each.is_sent() or each.is_answered()) and each.quotation_ids.has(quotation_id)
  })
}

// Opens, widens or withdraws the pending request, to suit the quotations and the edition.
fn Holder.settle(edit self) {
  claim @asks_for_what_is_needed() by { only_answers_count(old self, self) }
  claim @is_asked_if_needed()

  // Settling never answers for the holder.
  claim every at, was in old @requests {
    @requests[at].status == was.status or (was.is_pending() and @requests[at].status is :withdrawn)
  }

  // It changes nothing of a request that has ended, and can only withdraw one that's been sent.
  claim every at, was in old @requests {
    if was.is_sent() or not was.is_pending() {
      identical(@requests[at], Request { ..was, status: @requests[at].status })
    }
  }

  // A sent request that still has a use is left alone, so its chasers keep their gaps.
  claim if (old @requests).last() is some(was)
      and was.is_pending()
      and was.is_sent()
      and (old self).has_use_for(was) {
    identical(self, old self)
  }

  claim if (old self).is_well_spaced() { @is_well_spaced() }

  var wanted = Set.of(@uncleared())

  // After a refusal or too small a grant it's the editor's turn, and cutting the passage or the
  // edition may leave nothing to ask for.
  if wanted.any(id => @has_refused(id) or @is_insufficient(id)) { wanted = Set() }
  prove every id: Int {
    wanted.has(id) == (@is_uncleared(id) and not @is_editors_turn())
  }

  needed = @rights_needed()
  if edit @requests.last() is some(last) and last.is_pending() {
    if not last.is_sent() and not wanted.is_empty() {
      last.quotation_ids = wanted
      last.rights_asked = needed
    }

    // Quotations that a sent request doesn't list have to wait for the next one.
    if last.quotation_ids.has_any(wanted) and covers(last.rights_asked, needed) { return }
    last.withdraw()
  }

  if not wanted.is_empty() {
    @requests.push(Request {
      number: @requests.size + 1,
      quotation_ids: wanted,
      rights_asked: needed,
    })
  }
}

// Withdraws a pending request, so that a new one lists all that's now uncleared.
pub fn Holder.reissue(edit self, number: Int) {
  claim succeeds == ((old @requests).get(number - 1) is some(asked) and asked.is_pending())
  claim every at, was in old @requests {
    is_withdrawn = succeeds and at + 1 == number
    identical(@requests[at], if is_withdrawn { Request { ..was, status: :withdrawn } } else { was })
  }

  at = @index_of(number)
  if not @requests[at].is_pending() { fail error.conflict("the request has ended", code: "ended") }
  @requests[at].withdraw()
}

// ## What `Holder.apply` claims of requests

// Requests are numbered from 1, and only the last can be pending.
spec fn Holder.is_in_order(self) -> Bool {
  every at, each in @requests {
    each.number == at + 1 and (at == @requests.size - 1 or not each.is_pending())
  }
}

// No request is lost, and what one asked can't change once it's been sent, answered or withdrawn.
spec fn what_was_asked_stays(before: Holder, after: Holder) -> Bool {
  every at, was in before.requests {
    after.requests.get(at) is some(kept)
      and ((kept.quotation_ids == was.quotation_ids and kept.rights_asked == was.rights_asked)
        or (kept.is_pending() and not kept.is_sent()))
  }
}

// A request begins open and unsent, so none is granted or sent without its own step.
spec fn new_requests_are_unsent(before: Holder, after: Holder) -> Bool {
  every at in before.requests.size..after.requests.size {
    after.requests[at].status is :open and not after.requests[at].is_sent()
  }
}

spec fn ended_requests_stay_ended(before: Holder, after: Holder) -> Bool {
  every at, was in before.requests {
    after.requests.get(at) is some(kept) and (was.is_pending() or not kept.is_pending())
  }
}

// A holder who blocks the press date has a pending request, unless it's the editor's turn.
spec fn Holder.is_asked_if_needed(self) -> Bool {
  not @blocks_press()
    or @is_editors_turn()
    or (@requests.last() is some(last) and last.is_pending())
}

// Whether there's reason to go on with a request: it lists something that needs permission, it asks
// for enough, and it isn't the editor's turn.
spec fn Holder.has_use_for(self, request: Request) -> Bool {
  (any id in request.quotation_ids { @is_uncleared(id) })
    and covers(request.rights_asked, @edition?.rights)
    and not @is_editors_turn()
}

// A pending request has a use, so nobody is asked unless they block the press date. Until it's
// sent, it lists exactly what's uncleared, and asks for exactly the edition's rights.
spec fn Holder.asks_for_what_is_needed(self) -> Bool {
  if @requests.last() is some(last) and last.is_pending() {
    @has_use_for(last)
      and (last.is_sent() or last.rights_asked == @edition?.rights)
      and (last.is_sent() or every id: Int { last.quotation_ids.has(id) == @is_uncleared(id) })
  } else {
    true
  }
}

spec fn Holder.has_answers_of(self, other: Holder) -> Bool {
  every at, each in other.requests {
    if each.is_answered() { at < @requests.size and identical(@requests[at], each) }
  }
}

// What's needed of a holder doesn't depend on the requests that they haven't answered.
proof fn only_answers_count(before: Holder, after: Holder) {
  require identical(after, Holder { ..before, requests: after.requests })
  require before.has_answers_of(after) and after.has_answers_of(before)
  claim every id: Int { after.is_uncleared(id) == before.is_uncleared(id) }
  claim after.is_editors_turn() == before.is_editors_turn()
}
