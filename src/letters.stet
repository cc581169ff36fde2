// Mails requests and chasers to rights holders, by running the jobs in chases.stet.

import error
import smtp
import tasks
import server/db { Tx }
import server/http
import server/jobs
import server/jobs_sql { Queue }
import server/mail
import ./chases { Chase, Chases }
import ./clearance { Holder, Letter }
import ./ledger { Excerpt }
import ./wording

// A relay may put a letter off for ever, so after this many tries, which take about half a day,
// it counts as rejected.
const max_tries = 24

// A relay that has a letter's last line may take all of a try's time to decide on it.
const relay_waits = mail.Options { command_timeout: 20s, final_reply_timeout: mail.try_timeout }

pub fn run(relay: mail.Relay, sender: smtp.Address) {
  // The queue never cuts off a try that the mail library would still wait for.
  claim before jobs_sql.Queue.run_calls(_, _, _, options) {
    options.try_timeout >= mail.try_timeout
  }

  Chases {}.run_calls(
    :one_peer,
    (_: Text, job: jobs.Job<Chase>) => until_shutdown(() => send_next(relay, sender, job)),
    jobs.Options {
      waits: jobs.doubling(1s, 1h),
      give_up: :not_ever,
      try_timeout: mail.try_timeout,
    },
  )
}

// The queue cancels a try whose job has been removed, as when its request ends. But only the
// relay's reply can say whether the letter went, so this passes on no cancel except a shutdown's.
fn until_shutdown(attempt: fn() fails error.Error) {
  shutdown = tasks.Notify.new()
  tasks.cancel_when(
    // As in the queue, the wait for that reply is on top of the try's time.
    () => tasks.uncanceled(mail.try_timeout + relay_waits.final_reply_timeout, () => {
      tasks.cancel_on_wake(shutdown, attempt)
    }),
    () => {
      _ = tasks.sleep(forever)
      if http.is_stopping() { shutdown.wake_all() }
    },
  )
}

fn send_next(relay: mail.Relay, sender: smtp.Address, job: jobs.Job<Chase>) {
  // A job that was canceled as it ran can't send the next request's letter before its delay is up.
  claim before send(_, _, _, letter) { letter.request.number == job.value.number }

  chase = job.value
  holder = db.snapshot(tx => ledger.holder(edit tx, chase.holder_id))
  letter = holder.next_letter() else return
  if letter.request.number != chase.number { return }
  now = Clock.now()
  if letter.request.chaser_due_at() is some(due) and now < due { fail jobs.again_in(due - now) }

  verdict = send(relay, sender, holder, letter, job)

  // The queue also counts the tries that found the relay down. Starting afresh keeps an outage from
  // using up the later half, which are an hour apart.
  if verdict is :busy(_) and job.earlier_tries >= max_tries / 2 { fail jobs.again_in(1m) }

  is_out_of_tries = job.earlier_tries >= max_tries - 1
  if verdict is :give_up(_, _) or (verdict is :retry(_) and is_out_of_tries) {
    db.transaction(tx => {
      if chases.is_overtaken(edit tx, job) { return }
      ledger.change_holder(edit tx, holder.id, stored => stored.bounce(letter))
    })
  } else if verdict is :retry(_) | :busy(_) {
    jobs.require_sent(verdict)
  }

  // The next try finds what's due from what is now stored.
  fail jobs.again_in(0s)
}

// The letter is recorded just before the line that completes it goes to the relay, and is dropped
// if its request or its passages have changed by then, or it's been answered. So a crash can lose a
// letter, but can't repeat one.
fn send(
  relay: mail.Relay,
  sender: smtp.Address,
  holder: Holder,
  letter: Letter,
  job: jobs.Job<Chase>,
) -> error.Verdict<Text> {
  // A letter that may have gone is never forgotten, since it would then go again.
  claim before ledger.take_back_letter {
    last mail.try_send_smtp_if returned outcome and outcome is :retry(_) | :busy(_) | :give_up(_, _)
  }

  // One that was recorded, and is known not to have gone, is always taken back.
  claim if succeeds and result is :retry(_) | :busy(_) | :give_up(_, _) {
    record_letter never called or ledger.take_back_letter returned _
  }

  (book, excerpts) = db.snapshot(tx => {
    (ledger.book(edit tx, holder.book_id), excerpts_for(edit tx, letter))
  })

  message = wording.write(sender, book.title, holder, letter.request, excerpts)
  var handed_over_at: Moment? = none, is_recorded = false
  verdict = mail.try_send_smtp_if(relay, "", message, relay_waits, confirm: () => {
    claim if succeeds {
      record_letter(holder.id) returned _ and Holder.hand_over(_, letter) returned _
    }

    now = Clock.now()
    handed_over_at = now
    record_letter(holder.id, letter, excerpts, now)
    is_recorded = true
    true
  })

  may_have_gone = verdict is :done(_) | :outcome_unknown(_)
  if handed_over_at is some(at) and not may_have_gone {
    db.transaction(tx => {
      ledger.take_back_letter(edit tx, holder.id, at)

      // A later try would have found the letter on record, and gone to sleep until its chaser.
      if is_recorded and chases.is_overtaken(edit tx, job) { chases.restart(edit tx, job.value) }
    })

    // We dropped the letter ourselves, so this verdict says nothing of the address.
    if not is_recorded { jobs.require_sent(verdict) }
  }

  verdict
}

// `written` is what the letter says of its passages.
fn record_letter(holder_id: Int, letter: Letter, written: [Excerpt], now: Moment) {
  db.transaction(tx => {
    // The passages are read under the book's lock, and are still as the letter has them.
    claim before excerpts_for { ledger.change_holder(_, holder_id) returned _ }
    claim if succeeds {
      last excerpts_for(_, letter) returned current and current == written
    }

    ledger.change_holder(edit tx, holder_id, stored => stored.hand_over(letter, now))

    // The book is now locked, so any later correction will find the letter on record.
    if excerpts_for(edit tx, letter) != written { fail error.conflict("the letter is out of date") }
  })
}

fn excerpts_for(edit tx: Tx, letter: Letter) -> List<Excerpt> {
  ledger.excerpts(edit tx, letter.request.quotation_ids.keys(), wording.excerpt_size)
}
