// The queue of letters. Each open request has one job in it, which sends a letter and then sleeps
// until the next is due. letters.stet runs the jobs.

import json { Json }
import settings
import server/db { Tx }
import server/jobs
import server/jobs_sql
import ./clearance { Holder }

// How long a new request gathers quotations before it's mailed, so that an editor who enters
// several in a row doesn't send a letter for each.
pub data RequestDelay { wait: Duration }

// For a request that opens now.
pub fn end_of_delay() -> Moment { Clock.now() + settings.Given<RequestDelay>.get().wait }

pub data Chase { holder_id: Int, number: Int }
pub Chase is Json { is_saved = true }

pub data Chases {}

pub Chases is jobs_sql.Queue<Text> {
  name = "letters"
  Value = Chase
}

// The queue finds a job by its owner. That's the holder, who has at most one open request.
fn owner(holder_id: Int) -> Text { "{holder_id}" }

// Call this in the transaction that changes the holder.
pub fn update(edit tx: Tx, before: Holder, after: Holder) {
  // The job has the count of tries, so a new address never inherits the old one's.
  claim if before.terms.email != after.terms.email {
    (before.open_request() is none or jobs_sql.Queue.remove_for returned _)
      and (after.open_request() is none or jobs_sql.Queue.add returned _)
  }

  (was_open, open) = (before.open_request()?.number, after.open_request())
  if was_open == open?.number and before.terms.email == after.terms.email { return }

  if was_open is not none { Chases {}.remove_for(edit tx, owner(after.id)) }
  if open is some(request) {
    chase = Chase { holder_id: after.id, number: request.number }
    Chases {}.add(edit tx, owner(after.id), chase, request.delay_ends_at)
  }
}

// Replaces the job with one that's due now, and has had no tries.
pub fn restart(edit tx: Tx, chase: Chase) {
  Chases {}.remove_for(edit tx, owner(chase.holder_id))
  Chases {}.add(edit tx, owner(chase.holder_id), chase)
}

// Whether the queue has moved on from this try to another for the same request. It does that when
// the address changes, or when this copy of the service stalls or loses the database.
pub fn is_overtaken(edit tx: Tx, job: jobs.Job<Chase>) -> Bool {
  queued = Chases {}.first_for(edit tx, owner(job.value.holder_id)) else return false

  // The stored count includes the try that's under way.
  is_this_try =
    queued.idempotency_key == job.idempotency_key and queued.earlier_tries == job.earlier_tries + 1
  queued.value == job.value and not is_this_try
}
