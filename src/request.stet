// A request to a rights holder, for permission to use some quotations.

import json { Json }
import sql { Row }

// A request is undeliverable if the mail relay has rejected a letter for good.
pub type Status = open | undeliverable | granted | refused | withdrawn
pub Status is Json
pub Status is Row

pub type Fee = Decimal(2) where 0 <= it <= 1_000_000_000

// A holder's requests are numbered from 1. `sent_at` has the time of each letter.
pub data Request {
  number: Int,
  quotation_ids: Set<Int>,
  status: Status = :open,
  sent_at: List<Moment> = [],
  answered_at: Moment? = none,
  fee: Fee? = none,
  note: Text? = none,
}

pub Request is Json
pub Request is Row

pub fn Request.is_pending(self) -> Bool { @status is :open | :undeliverable }
pub fn Request.is_sent(self) -> Bool { not @sent_at.is_empty() }
pub fn Request.is_answered(self) -> Bool { @status is :granted | :refused }

pub fn Request.withdraw(edit self) {
  if @is_pending() { @status = :withdrawn }
}
