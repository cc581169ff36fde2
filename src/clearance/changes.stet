// The one way that a stored holder changes, and what holds of every change.

part of clearance

// Every change to a stored holder goes through here. `unsent` is the time of a letter to take back.
// That isn't left to `change`, so that no other change can drop a letter. `delay_ends_at` is for
// a request that the change opens or reopens.
pub fn Holder.apply(
  edit self,
  change: pure fn(edit Holder) fails error.Error,
  unsent: Moment?,
  delay_ends_at: Moment,
) {
  // The ledger saves only terms and requests, so nothing else may change.
  claim identical(self, Holder { ..old self, terms: @terms, requests: @requests })
  claim if (old self).is_in_order() { @is_in_order() }

  // A request begins open and unsent, so none is granted or sent without its own step.
  claim every at in (old @requests).size..@requests.size {
    @requests[at].status is :open and not @requests[at].is_sent()
  }

  // What a holder was asked can't change once it's been sent, answered or withdrawn.
  claim @requests.size >= (old @requests).size
  claim every at, was in old @requests {
    (@requests[at].quotation_ids == was.quotation_ids
        and @requests[at].rights_asked == was.rights_asked)
      or (@requests[at].is_pending() and not @requests[at].is_sent())
  }

  claim every at, was in old @requests { was.is_pending() or not @requests[at].is_pending() }

  // An answered request stays answered, and gets no more letters.
  claim every at, was in old @requests {
    if was.is_answered() {
      @requests[at].is_answered() and was.sent_at.starts_with(@requests[at].sent_at)
    }
  }

  // No change moves the date of an answer, unless it changes the outcome.
  claim every at, was in old @requests {
    if @requests[at].status == was.status { @requests[at].answered_at == was.answered_at }
  }

  // Letters aren't tried again at an address that has rejected them.
  claim every at, was in old @requests {
    if was.status is :undeliverable and @requests[at].status is :open {
      @terms.email != (old @terms).email
    }
  }

  // Nobody at a new address waits on letters that went elsewhere, unless they're out of requests.
  claim if succeeds
      and not unicode.equals_no_case(@terms.email, (old @terms).email)
      and (old @requests).size < promised_requests()
      and @requests.last() is some(last)
      and last.is_pending() {
    last.status is :open and not last.is_sent()
  }

  // Correcting an address never changes an answer, a fee or who blocks the press date.
  claim if @terms.email != (old @terms).email {
    every at, was in old @requests {
      kept = @requests[at]
      (kept.status == was.status or not (was.is_answered() or kept.is_answered()))
        and (kept.answered_at, kept.fee, kept.note) == (was.answered_at, was.fee, was.note)
        and (kept.rights_granted, kept.credit_line) == (was.rights_granted, was.credit_line)
    }
  }

  claim if @terms.email != (old @terms).email
      and (@terms.word_limit, @terms.line_limit)
        == ((old @terms).word_limit, (old @terms).line_limit) {
    @blocks_press() == (old self).blocks_press()
  }

  // A request's delay starts when it opens or is reopened, and nothing else moves it.
  claim if succeeds and (old self).is_in_order() {
    every at, each in @requests {
      each.delay_ends_at == match (old @requests).get(at) {
        some(was) if was.status is :open or each.status is not :open => was.delay_ends_at
        else => delay_ends_at
      }
    }
  }

  // A request keeps its letters, so its gaps never start again.
  claim every at, was in old @requests {
    @requests[at].sent_at.starts_with(was.sent_at)
      or (unsent is some(time) and was.sent_at == @requests[at].sent_at + [time])
  }

  claim if succeeds and unsent is some(time) { Holder.take_back(_, time) returned _ }
  claim if (old self).is_well_spaced() { @is_well_spaced() }

  // A holder is asked only if they block the press date, and always is unless it's the editor's
  // turn.
  claim if succeeds and @requests.last() is some(last) and last.is_pending() { @blocks_press() }
  claim if succeeds and @blocks_press() and not @is_editors_turn() {
    @requests.last() is some(last) and last.is_pending()
  }

  claim if succeeds { @asks_for_what_is_needed() }

  // Nobody is asked again about a quotation, if they've answered for enough to cover the edition.
  claim if succeeds
      and @requests.last() is some(last)
      and last.is_pending()
      and not last.is_sent() {
    every id in last.quotation_ids {
      not @has_answered_for_edition(id, :granted) and not @has_answered_for_edition(id, :refused)
    }
  }

  was_open = @open_request()?.number
  change(edit self)
  if unsent is some(time) { @take_back(time) }
  @settle()
  spec settled = self
  if edit @requests.last() is some(last) and last.status is :open and was_open != last.number {
    last.delay_ends_at = delay_ends_at
  }

  proof only_answers_count(settled, self)
}
