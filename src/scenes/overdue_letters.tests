// A letter that's over an hour late shows on its holder and their book.

import time
import server/db { Db }
import server/scenarios {
  becomes_true, checkpoint, day, kill, last_as_reply, set_peer, start, wait,
}
import server/test_db
import /src/main { with_server }
import ./helpers/actions { admin, answer, as_asked, post_passage, set_address }
import ./helpers/mailbox { skip, subjects }
import ./helpers/set_up { start_chase, start_with_passage }
import ./helpers/shown { parse_time, requests, standing }

with main

// Returns holder 1's `letter_overdue_since`, which their book has to show too.
fn overdue_since() -> Moment? {
  (holder, book) = (admin().get("/holders/1"), admin().get("/books/1"))
  expect book.contains("letter_overdue_since") == holder.contains("letter_overdue_since")
  if not holder.contains("letter_overdue_since") { return none }
  shown = holder.text_at("letter_overdue_since")
  expect book.text_at("blockers.0.letter_overdue_since") == shown
  parse_time(shown)
}

// The scenes begin just after 09:00 on their first day.
fn is_overdue_since(minute: Str) -> Bool {
  overdue_since() is some(due) and time.format(due).starts_with(minute)
}

// The scenes' relay has no login to refuse, so this one is down instead.
test "a first letter that can't go is overdue an hour after its delay, until it goes" {
  with_server(() => {
    set_peer("smtp", :down)
    (ann, since) = (start_with_passage(), checkpoint())
    skip(30m)
    _ = post_passage(ann, "gray stones")
    skip(39m)
    expect overdue_since() is none
    skip(2m)
    expect is_overdue_since("2027-03-01T09:10:") and standing() == "awaiting_answer"

    due = overdue_since()
    skip(day * 30)
    expect overdue_since() == due and standing() == "awaiting_answer"
    kill()
    start(["REQUEST_DELAY=1m"])
    expect overdue_since() == due

    set_peer("smtp", :ok)
    skip(1h)
    expect becomes_true(15m, () => overdue_since() is none)
    wait(1s)
    expect subjects(since) == ["Permission request 1-1: Tides"]
    letter = last_as_reply(since.outgoing_calls("MAIL"))
    expect letter.contains("(6 words):") and letter.contains("gray stones")
  })
}

test "a chaser that can't go is overdue until the holder answers" {
  with_server(() => {
    ann = start_chase()
    since = checkpoint()
    set_peer("smtp", :down)
    skip(day * 6)
    expect overdue_since() is none
    skip(day * 2)
    expect is_overdue_since("2027-03-08T09:10:")
    holder = ann.get("/holders/1")
    expect holder.text_at("letter_overdue_since") == holder.text_at("next_chaser_at")

    expect answer(ann, 1, as_asked) == 204
    expect overdue_since() is none
    set_peer("smtp", :ok)
    skip(day)
    wait(15m)
    expect subjects(since).is_empty()
  })
}

test "a new address moves the time that a first letter is due only if it reopens the request" {
  with_server(() => {
    set_peer("smtp", :status(451))
    ann = start_with_passage()
    skip(2h)
    set_address(ann, "new@faber.example")
    expect is_overdue_since("2027-03-01T09:10:")

    set_peer("smtp", :status(550))
    skip(1h)
    expect standing() == "undeliverable" and overdue_since() is none
    set_peer("smtp", :down)
    set_address(ann, "rights@faber.example")
    skip(69m)
    expect overdue_since() is none
    skip(2m)
    expect requests() == ["open [1]"] and is_overdue_since("2027-03-01T12:10:")
  })
}

// Stops the server, and leaves its data as the build before `letter_overdue_since` would have.
fn undo_upgrade() {
  kill()
  with db.Pool = db.new_pool(), Db = test_db.of_scene() {
    db.transaction(tx => {
      tx.execute("alter table request drop column delay_ends_at")
      tx.execute("delete from st_step where name = 'add_request_delay_ends_at'")
    })
  }
}

test "a letter that an older build queued is overdue too, and never early" {
  (upgraded_after, due) = each((5m, "2027-03-01T09:10:"), (2h, "2027-03-01T11:00:"))
  with_server(() => {
    set_peer("smtp", :down)
    _ = start_with_passage()
    skip(upgraded_after)
    undo_upgrade()
    start([])
    skip(2h)
    expect is_overdue_since(due) and not admin().get("/holders/1").contains("delay_ends_at")
  })
}
