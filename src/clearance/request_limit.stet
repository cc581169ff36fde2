// A holder can have 100 requests, which keeps them small enough to load at once. Once they have:
// - Any change that would open another is refused.
// - So is a new quotation, and so is an edition that leaves a quotation waiting for the next
//   request. Otherwise the answer to the last request could need another, and be refused.
// - A new address isn't refused. `set_terms` lets the last request carry on there.

part of clearance

const max_requests = 100

// The limit that NOTES.md gives. Claims use this copy, so that a slip in the one above breaks them.
pub spec fn promised_requests() -> Int { 100 }

fn Holder.has_room_for_request(self) -> Bool { @requests.size < max_requests }

// Whether a quotation needs a request after the pending one, which doesn't list it.
fn Holder.has_quotation_waiting(self) -> Bool {
  claim result
    == (@requests.last() is some(last)
      and last.is_pending()
      and any id, _ in @quotations { @is_uncleared(id) and not last.quotation_ids.has(id) })

  last = @requests.last() else return false
  last.is_pending() and @uncleared().any(id => not last.quotation_ids.has(id))
}

// Why a holder is being saved, as far as the limit cares.
pub type Cause = new_quotation | new_edition | other

// Fails with 409 if the limit rules this change out. `after` has been through `Holder.apply`.
pub fn require_within_request_limit(before: Holder, after: Holder, cause: Cause) {
  claim fails
    == (after.requests.size > max(before.requests.size, promised_requests())
      or (cause is :new_quotation and before.requests.size >= promised_requests())
      or (cause is :new_edition
        and after.requests.size >= promised_requests()
        and after.has_quotation_waiting()))

  opens_too_many = after.requests.size > max(before.requests.size, max_requests)
  may_need_too_many = match cause {
    :new_quotation => not before.has_room_for_request()
    :new_edition => not after.has_room_for_request() and after.has_quotation_waiting()
    :other => false
  }

  if opens_too_many or may_need_too_many {
    fail error.conflict("the holder has too many requests", code: "quota")
  }
}
