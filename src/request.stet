// A request to a rights holder, for permission to use some quotations.

import json { Json }
import sql { Row }

const first_gap = 24h * 7
const longest_gap = 24h * 56

// A request is undeliverable if the mail relay has rejected a letter for good.
pub type Status = open | undeliverable | granted | refused | withdrawn
pub Status is Json
pub Status is Row

pub type Fee = Decimal(2) where 0 <= it <= 1_000_000_000

// A holder's requests are numbered from 1. `sent_at` has the time of its first letter, and
// then of each chaser.
pub data Request {
  number: Int,
  quotation_ids: Set<Int>,
  status: Status = :open,
  sent_at: List<Moment> = [],
  answered_at: Moment? = none,
  fee: Fee? = none,
  note: Text? = none,
}

pub Request is Json
pub Request is Row

pub fn Request.is_pending(self) -> Bool { @status is :open | :undeliverable }
pub fn Request.is_sent(self) -> Bool { not @sent_at.is_empty() }
pub fn Request.is_answered(self) -> Bool { @status is :granted | :refused }

pub fn Request.withdraw(edit self) {
  if @is_pending() { @status = :withdrawn }
}

// Returns none until the first letter has gone. The gap that's doubled is the one that really
// passed, which is longer than planned after an outage.
pub fn Request.chaser_due_at(self) -> Moment? {
  claim (result is none) == @sent_at.is_empty()
  claim if result is some(due) { due <= @sent_at[@sent_at.size - 1] + 24h * 56 }

  last = try @sent_at.last()
  previous = @sent_at.get(@sent_at.size - 2) else return last + first_gap
  last + min((last - previous) * 2, longest_gap)
}
