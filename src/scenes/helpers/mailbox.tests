// Lets time pass, and looks at the letters that go.

import server/scenarios {
  Checkpoint, becomes_true, checkpoint, last_as_reply, move_clock, set_peer, wait,
}
import server/test_db

// Moves the clock, and gives the queue time to notice.
pub fn skip(time: Duration) {
  move_clock(time)
  wait(5s)
}

pub fn subjects(since: Checkpoint) -> List<Text?> {
  since.outgoing_calls("MAIL").map(letter => letter.header("subject"))
}

pub fn queued_jobs() -> Int { test_db.rows("select id from st_jobs").size }

// Expects no letter until that much time has nearly passed, and then just this one. `subject`
// leaves out the book's title. Each letter goes a few seconds late, and the next gap doubles those
// too.
pub fn expect_letter_after(time: Duration, subject: Str, to: Str = "faber@example.com") {
  since = checkpoint()
  skip(time - 1m)
  expect subjects(since).is_empty()
  expect becomes_true(2m, () => not subjects(since).is_empty())
  wait(1s)  // The job has to save how long it sleeps before the date moves again.
  expect subjects(since) == ["{subject}: Tides"] and since.outgoing_calls("MAIL {to}").size == 1
}

// Like `expect_letter_after`, and returns the letter's text.
pub fn letter_after(time: Duration, subject: Str) -> Text {
  since = checkpoint()
  expect_letter_after(time, subject)
  last_as_reply(since.outgoing_calls("MAIL")).body
}

// Slows the database, moves the clock to when a letter is due, and waits for `lag`. Over a range of
// lags, the next call lands before, during and after the writing and sending of that letter.
pub fn race_letter(due_in: Duration, lag: Duration) {
  set_peer("sql", :slow(200ms))
  move_clock(due_in)
  wait(lag)
}
