// Lets time pass, and looks at the letters that go.

import server/scenarios {
  Checkpoint, becomes_true, checkpoint, day, last_as_reply, move_clock, wait,
}
import server/test_db

// Moves the clock, and gives the queue time to notice.
pub fn skip(time: Duration) {
  move_clock(time)
  wait(5s)
}

pub fn subjects(since: Checkpoint) -> List<Text?> {
  since.outgoing_calls("MAIL").map(letter => letter.header("subject"))
}

pub fn queued_jobs() -> Int { test_db.rows("select id from st_jobs").size }

// Each letter goes a few seconds after it's due, and the next gap doubles those too.
pub fn expect_chaser_after(days: Int, number: Int) {
  since = checkpoint()
  skip(day * days - 1m)
  expect subjects(since).is_empty()
  expect becomes_true(2m, () => not subjects(since).is_empty())
  wait(1s)  // The job has to save how long it sleeps before the date moves again.
  expect subjects(since) == ["Reminder {number}: Permission request 1-1: Tides"]
}

// Expects no letter until that much time has nearly passed, and then just this one.
pub fn expect_letter_after(time: Duration, email: Str, subject: Str) {
  since = checkpoint()
  skip(time - 1m)
  expect subjects(since).is_empty()
  expect becomes_true(2m, () => not subjects(since).is_empty())
  wait(1s)
  expect subjects(since) == [some(subject)] and since.outgoing_calls("MAIL {email}").size == 1
}

// Expects just this letter to holder 1 after that time, and returns its text.
pub fn letter_after(time: Duration, subject: Str) -> Text {
  since = checkpoint()
  expect_letter_after(time, "faber@example.com", "{subject}: Tides")
  last_as_reply(since.outgoing_calls("MAIL")).body
}
