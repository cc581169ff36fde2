// The record of a holder's letters: which is next, and what became of it.

part of clearance

// What a letter is written from.
pub data Letter { email: Text, author: Text?, request: Request }

pub fn Holder.next_letter(self) -> Letter? {
  Letter { email: @terms.email, author: @edition?.author, request: try @open_request() }
}

// Whether the letter is for the open request, the address and the author that we now have.
spec fn Holder.is_up_to_date(self, letter: Letter) -> Bool {
  @requests.last() == some(letter.request)
    and letter.request.status is :open
    and letter.email == @terms.email
    and letter.author == @edition?.author
}

// Returns when the next letter fell due, if that's more than an hour ago.
pub fn Holder.letter_overdue_since(self, now: Moment) -> Moment? {
  // A late letter always shows, with the time that it fell due, and no other letter does.
  claim every due: Moment {
    (result == some(due))
      == (@requests.last() is some(last)
        and last.status is :open
        and (if last.is_sent() {
          last.chaser_due_at() == some(due)
        } else {
          last.delay_ends_at == due
        })
        and now - due > 1h)
  }

  // Nobody is warned about a chaser that isn't yet allowed to go.
  claim if result is not none { @requests.last() is some(last) and last.is_letter_due(now) }

  open = try @open_request()
  due = open.chaser_due_at() else open.delay_ends_at
  if now - due > 1h { due } else { none }
}

// Records that the letter is going, or fails if it mustn't go.
pub fn Holder.hand_over(edit self, letter: Letter, now: Moment) {
  claim succeeds == ((old self).is_up_to_date(letter) and letter.request.is_letter_due(now))
  claim if succeeds {
    @requests.last()?.sent_at == some(letter.request.sent_at + [now])
  }

  claim if succeeds { @open_request() is not none and @terms == old @terms }

  claim if (old self).is_well_spaced() { @is_well_spaced() }

  if @next_letter() != some(letter) { fail error.conflict("the letter is out of date") }
  @requests[@requests.size - 1].add_letter(now)
}

// Undoes `hand_over`, for a letter that the relay didn't take.
fn Holder.take_back(edit self, handed_over_at: Moment) {
  // The letter is never left on record, whatever has become of its request.
  claim every at, was in old @requests {
    if was.sent_at.last() == some(handed_over_at) {
      was.sent_at == @requests[at].sent_at + [handed_over_at]
    }
  }

  // Nothing else changes.
  claim identical(self, Holder { ..old self, requests: @requests })
  claim @requests.size == (old @requests).size
  claim every at, was in old @requests {
    identical(@requests[at], Request { ..was, sent_at: @requests[at].sent_at })
      and (was.sent_at.last() == some(handed_over_at) or @requests[at].sent_at == was.sent_at)
  }

  claim if (old self).is_well_spaced() { @is_well_spaced() }

  for edit each in @requests {
    if each.sent_at.last() == some(handed_over_at) { _ = each.sent_at.pop() }
  }
}

// Stops the letters after one is rejected, unless it was already out of date.
pub fn Holder.bounce(edit self, letter: Letter) {
  claim if (old self).is_up_to_date(letter) {
    @requests.last() == some(Request { ..letter.request, status: :undeliverable })
      and @terms == old @terms
  } else {
    identical(self, old self)
  }

  if @next_letter() == some(letter) { @requests[@requests.size - 1].status = :undeliverable }
}

// ## What `Holder.apply` claims of letters

spec fn Holder.is_well_spaced(self) -> Bool {
  every each in @requests { each.is_well_spaced() }
}

// A request keeps its letters, so its gaps never start again. It can only lose one that's unsent.
spec fn letters_are_kept(before: Holder, after: Holder, unsent: Moment?) -> Bool {
  every at, was in before.requests {
    after.requests.get(at) is some(kept)
      and (kept.sent_at.starts_with(was.sent_at)
        or (unsent is some(time) and was.sent_at == kept.sent_at + [time]))
  }
}

// A request's delay starts when it opens or is reopened, and nothing else moves it.
spec fn delays_start_on_opening(before: Holder, after: Holder, delay_ends_at: Moment) -> Bool {
  every at, each in after.requests {
    each.delay_ends_at == match before.requests.get(at) {
      some(was) if was.status is :open or each.status is not :open => was.delay_ends_at
      else => delay_ends_at
    }
  }
}
