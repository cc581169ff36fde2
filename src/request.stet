// A request to a rights holder, for permission to use some quotations.

import error
import json { Json }
import sql { Row }
import ./rights { Rights }

const first_gap = 24h * 7
const longest_gap = 24h * 56

// A request is undeliverable if the mail relay has rejected a letter for good.
pub type Status = open | undeliverable | granted | refused | withdrawn
pub Status is Json
pub Status is Row

pub type Fee = Decimal(2) where 0 <= it <= 1_000_000_000

// A holder's requests are numbered from 1. `sent_at` has the time of its first letter, and
// then of each chaser. `delay_ends_at` is set by `Holder.apply`, each time that it becomes open.
pub data Request {
  number: Int,
  quotation_ids: Set<Int>,
  rights_asked: Rights? = none,
  status: Status = :open,
  delay_ends_at: Moment = Moment.epoch(),
  sent_at: List<Moment> = [],
  answered_at: Moment? = none,
  fee: Fee? = none,
  note: Text? = none,
  rights_granted: Rights? = none,
  credit_line: Text? = none,
}

pub Request is Json { skip delay_ends_at }
pub Request is Row

pub fn Request.is_pending(self) -> Bool { @status is :open | :undeliverable }
pub fn Request.is_sent(self) -> Bool { not @sent_at.is_empty() }
pub fn Request.is_answered(self) -> Bool { @status is :granted | :refused }

pub fn Request.withdraw(edit self) {
  if @is_pending() { @status = :withdrawn }
}

// The wait after the latest letter. The gap that's doubled is the one that really passed, which is
// longer than planned after an outage.
fn Request.next_gap(self) -> Duration {
  [.., previous, last] = @sent_at else return first_gap
  min((last - previous) * 2, longest_gap)
}

// Returns none until the first letter has gone.
pub fn Request.chaser_due_at(self) -> Moment? { @sent_at.last().map(last => last + @next_gap()) }

pub fn Request.is_letter_due(self, now: Moment) -> Bool {
  claim if @sent_at.last() is some(last) and now - last >= 24h * 56 { result }

  // No letter is held back longer than the rule asks.
  claim if @sent_at.is_empty() { result }
  claim if @sent_at is [first] and now - first >= 24h * 7 { result }
  claim if @sent_at is [.., previous, last] and now - last >= (last - previous) * 2 { result }

  // The job sleeps until `chaser_due_at`, which is also the time that's shown. The instant itself
  // is left out, since `due` stops at the last Moment there is.
  claim if @chaser_due_at() is some(due) and now != due { result == (now > due) }

  last = @sent_at.last() else return true
  now - last >= @next_gap()
}

pub fn Request.add_letter(edit self, now: Moment) {
  claim if (old self).is_well_spaced() { @is_well_spaced() }

  if not @is_letter_due(now) { fail error.conflict("the chaser isn't due") }
  @sent_at.push(now)
}

// Letters are at least a week apart, and each gap is at least double the last, up to 56 days.
pub spec fn Request.is_well_spaced(self) -> Bool {
  every at in 1..@sent_at.size {
    gap = @sent_at[at] - @sent_at[at - 1]
    gap >= 24h * 7
      and (at == 1 or gap >= 24h * 56 or gap >= (@sent_at[at - 1] - @sent_at[at - 2]) * 2)
  }
}
