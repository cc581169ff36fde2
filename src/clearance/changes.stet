// The one way that a stored holder changes, and what holds of every change.

part of clearance

// Every change to a stored holder goes through here. `unsent` is the time of a letter to take back.
// That isn't left to `change`, so that no other change can drop a letter. `delay_ends_at` is for
// a request that the change opens or reopens.
pub fn Holder.apply(
  edit self,
  change: pure fn(edit Holder) fails error.Error,
  unsent: Moment?,
  delay_ends_at: Moment,
) {
  // The ledger saves only terms and requests, so nothing else may change.
  claim identical(self, Holder { ..old self, terms: @terms, requests: @requests })

  // These rules are in clearance/requests.stet.
  claim if (old self).is_in_order() { @is_in_order() }
  claim what_was_asked_stays(old self, self)
  claim new_requests_are_unsent(old self, self)
  claim ended_requests_stay_ended(old self, self)
  claim if succeeds { @is_asked_if_needed() }
  claim if succeeds { @asks_for_what_is_needed() }

  // These are in clearance/answers.stet.
  claim answered_requests_get_no_letters(old self, self)
  claim answers_keep_their_dates(old self, self)
  claim if succeeds { @asks_for_nothing_answered() }

  // These are in clearance/letters.stet.
  claim letters_are_kept(old self, self, unsent)
  claim if succeeds and unsent is some(time) { Holder.take_back(_, time) returned _ }
  claim if (old self).is_well_spaced() { @is_well_spaced() }
  claim if succeeds and (old self).is_in_order() {
    delays_start_on_opening(old self, self, delay_ends_at)
  }

  // These are in clearance/addresses.stet.
  claim only_a_new_address_reopens(old self, self)
  claim if succeeds { new_address_gets_a_first_letter(old self, self) }
  claim new_address_keeps_answers(old self, self)
  claim new_address_keeps_who_blocks(old self, self)

  was_open = @open_request()?.number
  change(edit self)
  if unsent is some(time) { @take_back(time) }
  @settle()
  spec settled = self
  if edit @requests.last() is some(last) and last.status is :open and was_open != last.number {
    last.delay_ends_at = delay_ends_at
  }

  proof only_answers_count(settled, self)
}
