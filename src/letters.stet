// Mails requests and chasers to rights holders, by running the jobs in chases.stet.

import error
import smtp
import tasks
import server/db { Tx }
import server/http
import server/jobs
import server/jobs_sql { Queue }
import server/mail
import ./chases { Chase, Chases }
import ./clearance { Holder, Letter }
import ./ledger
import ./passages { Excerpt }
import ./tries { Recording }
import ./wording

// A relay that has a letter's last line may take all of a try's time to decide on it.
const relay_waits = mail.Options { command_timeout: 20s, final_reply_timeout: mail.try_timeout }

pub fn run(relay: mail.Relay, sender: smtp.Address) {
  // The queue never cuts off a try that the mail library would still wait for.
  claim before jobs_sql.Queue.run_calls(_, _, _, options) {
    options.try_timeout >= mail.try_timeout
  }

  Chases {}.run_calls(
    :one_peer,
    (_: Text, job: jobs.Job<Chase>) => until_shutdown(() => send_next(relay, sender, job)),
    jobs.Options {
      waits: jobs.doubling(1s, 1h),
      give_up: :not_ever,
      try_timeout: mail.try_timeout,
    },
  )
}

// The queue cancels a try whose job has been removed, as when its request ends. But only the
// relay's reply can say whether the letter went, so this passes on no cancel except a shutdown's.
fn until_shutdown(attempt: fn() fails error.Error) {
  shutdown = tasks.Notify.new()
  tasks.cancel_when(
    // As in the queue, the wait for that reply is on top of the try's time.
    () => tasks.uncanceled(mail.try_timeout + relay_waits.final_reply_timeout, () => {
      tasks.cancel_on_wake(shutdown, attempt)
    }),
    () => {
      _ = tasks.sleep(forever)
      if http.is_stopping() { shutdown.wake_all() }
    },
  )
}

// Tries the request's next letter, if it's due. A job that returns is finished, so while the
// request is open this always fails, and the failure tells the queue when to run it again.
fn send_next(relay: mail.Relay, sender: smtp.Address, job: jobs.Job<Chase>) {
  // A job that was canceled as it ran can't send the next request's letter before its delay is up.
  claim before send(_, draft) { draft.letter.request.number == job.value.number }

  chase = job.value
  holder = db.snapshot(tx => ledger.holder(edit tx, chase.holder_id))
  letter = holder.next_letter() else return
  if letter.request.number != chase.number { return }
  now = Clock.now()
  if letter.request.chaser_due_at() is some(due) and now < due { fail jobs.again_in(due - now) }

  match try_letter(relay, write(sender, holder, letter), job) {
    :may_have_gone => {}
    :rejected => bounce(job, letter)
    :put_off(verdict) => fail back_off(verdict)
    :long_outage => fail jobs.again_in(1m)  // This also starts the count of tries afresh.
  }

  // The next run finds what's due from what is now stored.
  fail jobs.again_in(0s)
}

// Sends the letter, and leaves it on record only if it may have gone.
fn try_letter(relay: mail.Relay, take draft: Draft, job: jobs.Job<Chase>) -> tries.Outcome {
  // A letter that may have gone is never forgotten, since it would then go again.
  claim before ledger.take_back_letter {
    last mail.try_send_smtp_if returned said and said is :retry(_) | :busy(_) | :give_up(_, _)
  }

  // One that was recorded, and is known not to have gone, is always taken back.
  claim if succeeds {
    last mail.try_send_smtp_if returned said
      and (said is :done(_) | :outcome_unknown(_)
        or record_letter never called
        or ledger.take_back_letter returned _)
  }

  (verdict, recording) = send(relay, draft)
  outcome = tries.outcome(verdict, recording, job.earlier_tries)
  if outcome is not :may_have_gone { take_back(job, recording) }
  outcome
}

// ## Writing and sending

// A letter that's ready to go. `excerpts` is what it says of its passages.
data Draft { holder_id: Int, letter: Letter, excerpts: List<Excerpt>, message: smtp.Mail }

fn write(sender: smtp.Address, holder: Holder, take letter: Letter) -> Draft {
  (book, excerpts) = db.snapshot(tx => {
    (ledger.book(edit tx, holder.book_id), excerpts_for(edit tx, letter))
  })

  message = wording.write(sender, book.title, holder, letter.request, excerpts)
  Draft { holder_id: holder.id, letter, excerpts, message }
}

// The letter is recorded just before the line that completes it goes to the relay, and is dropped
// if its request or its passages have changed by then, or it's been answered. So a crash can lose a
// letter, but can't repeat one.
fn send(relay: mail.Relay, take draft: Draft) -> (error.Verdict<Text>, Recording) {
  Draft { holder_id, letter, excerpts, message } = take draft
  var recording = Recording.not_reached
  verdict = mail.try_send_smtp_if(relay, "", message, relay_waits, confirm: () => {
    claim if succeeds {
      record_letter(holder_id) returned _ and Holder.hand_over(_, letter) returned _
    }

    now = Clock.now()
    recording = :failed(now)  // This stands unless the next line returns.
    record_letter(holder_id, letter, excerpts, now)
    recording = :saved(now)
    true
  })

  (verdict, recording)
}

// `written` is what the letter says of its passages.
fn record_letter(holder_id: Int, letter: Letter, written: [Excerpt], now: Moment) {
  db.transaction(tx => {
    // The passages are read under the book's lock, and are still as the letter has them.
    claim before excerpts_for { ledger.change_holder(_, holder_id) returned _ }
    claim if succeeds {
      last excerpts_for(_, letter) returned current and current == written
    }

    ledger.change_holder(edit tx, holder_id, stored => stored.hand_over(letter, now))

    // The book is now locked, so any later correction will find the letter on record.
    if excerpts_for(edit tx, letter) != written { fail error.conflict("the letter is out of date") }
  })
}

fn excerpts_for(edit tx: Tx, letter: Letter) -> List<Excerpt> {
  ledger.excerpts(edit tx, letter.request.quotation_ids.keys(), wording.excerpt_size)
}

// ## A letter that didn't go

fn take_back(job: jobs.Job<Chase>, recording: Recording) {
  match recording {
    :not_reached => {}
    :failed(at) => db.transaction(tx => ledger.take_back_letter(edit tx, job.value.holder_id, at))
    :saved(at) => db.transaction(tx => {
      ledger.take_back_letter(edit tx, job.value.holder_id, at)
      wake_later_try(edit tx, job)
    })
  }
}

// A try that overtook this one would have found the letter on record, and gone to sleep until its
// chaser. It has to send the letter after all.
fn wake_later_try(edit tx: Tx, job: jobs.Job<Chase>) {
  if chases.is_overtaken(edit tx, job) { chases.restart(edit tx, job.value) }
}

// Makes the request undeliverable. Only the current try may do that, since one that was overtaken
// may have its verdict, or its count of tries, from before a change of address.
fn bounce(job: jobs.Job<Chase>, letter: Letter) {
  db.transaction(tx => {
    if chases.is_overtaken(edit tx, job) { return }
    ledger.change_holder(edit tx, job.value.holder_id, stored => stored.bounce(letter))
  })
}

// Returns the failure that has the queue log the verdict, count the try, and wait longer for the
// next. The library only makes that in `require_sent`, so this calls it in order to have it fail.
fn back_off(verdict: error.Verdict<Text>) -> error.Error {
  jobs.require_sent(verdict) catch e { return e }
  panic("a letter that was put off wasn't sent")
}
