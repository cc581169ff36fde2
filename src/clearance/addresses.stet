// Changing a holder's terms, and what a new address does to their request.

part of clearance

// A new address hasn't had the pending request's letters, so that's withdrawn, as for a reissue. If
// it isn't, any change to the address gives an undeliverable request another chance.
pub fn Holder.set_terms(edit self, terms: Terms) {
  claim @terms == terms and @requests.size == (old @requests).size
  claim every at, was in old @requests {
    is_readdressed = at == @requests.size - 1 and terms.email != (old @terms).email
    is_replaced = was.is_sent()
      and @requests.size < promised_requests()
      and not unicode.equals_no_case(terms.email, (old @terms).email)
    status: Status = if is_replaced { :withdrawn } else { :open }
    identical(
      @requests[at],
      if is_readdressed and was.is_pending() { Request { ..was, status } } else { was },
    )
  }

  may_replace = @has_room_for_request() and not unicode.equals_no_case(terms.email, @terms.email)
  if terms.email != @terms.email and edit @requests.last() is some(last) {
    if may_replace and last.is_sent() { last.withdraw() }
    if last.status is :undeliverable { last.status = :open }
  }

  @terms = terms
}

// ## What `Holder.apply` claims of addresses

// Letters aren't tried again at an address that has rejected them.
spec fn only_a_new_address_reopens(before: Holder, after: Holder) -> Bool {
  every at, was in before.requests {
    if was.status is :undeliverable
        and after.requests.get(at) is some(kept)
        and kept.status is :open {
      after.terms.email != before.terms.email
    }
  }
}

// Nobody at a new address waits on letters that went elsewhere, unless they're out of requests.
spec fn new_address_gets_a_first_letter(before: Holder, after: Holder) -> Bool {
  if not unicode.equals_no_case(after.terms.email, before.terms.email)
      and before.requests.size < promised_requests()
      and after.requests.last() is some(last)
      and last.is_pending() {
    last.status is :open and not last.is_sent()
  } else {
    true
  }
}

spec fn new_address_keeps_answers(before: Holder, after: Holder) -> Bool {
  after.terms.email == before.terms.email or every at, was in before.requests {
    after.requests.get(at) is some(kept)
      and (kept.status == was.status or not (was.is_answered() or kept.is_answered()))
      and (kept.answered_at, kept.fee, kept.note) == (was.answered_at, was.fee, was.note)
      and (kept.rights_granted, kept.credit_line) == (was.rights_granted, was.credit_line)
  }
}

spec fn new_address_keeps_who_blocks(before: Holder, after: Holder) -> Bool {
  after.terms.email == before.terms.email
    or after.terms.word_limit != before.terms.word_limit
    or after.terms.line_limit != before.terms.line_limit
    or after.blocks_press() == before.blocks_press()
}
