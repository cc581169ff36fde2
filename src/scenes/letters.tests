// What a letter says, when chasers follow it, and what happens if it can't go.

import json
import server/scenarios {
  becomes_true, checkpoint, day, kill, last_as_reply, set_peer, start, wait,
}
import server/test_db
import /src/main { with_server }
import ./helpers/actions { answer, as_asked, copies, hire, holder_json, post_passage, quote }
import ./helpers/mailbox {
  expect_letter_after, letter_after, queued_jobs, race_letter, skip, subjects,
}
import ./helpers/set_up { start_book, start_chase, start_with_passage }
import ./helpers/shown { letters_on_record, requests, standing }

with main

// ## The first letter

test "one letter asks for the quotations that were entered together" {
  with_server(() => {
    (ann, since) = (start_book(), checkpoint())
    _ = ann.post("/books/1/holders", holder_json("picador", 10))
    _ = (quote(ann, 11), quote(ann, 10, holder: 2))
    skip(9m)
    _ = post_passage(ann, "Break, break, break,\nOn thy cold gray stones", "verse")
    _ = quote(ann, 300)
    expect subjects(since).is_empty()

    skip(1m)
    expect subjects(since) == ["Permission request 1-1: Tides"]
    letter = last_as_reply(since.outgoing_calls("MAIL faber@example.com"))
    expect letter.contains("From The Sea, p. 4 (11 words):")
    expect letter.contains("(2 lines of verse, 8 words):") and letter.contains("cold gray stones")
    expect letter.contains("(300 words):") and letter.contains("wave  […]")
  })
}

test "a letter has exactly this wording, and a chaser has the holder's new name" {
  with_server(() => {
    ann = start_with_passage(rights: copies(3_000), source: "The Sea")
    expect letter_after(10m, "Permission request 1-1").lines().join("\n") == """
      Dear Faber,

      We ask your permission to quote these passages in "Tides" by Anon.

      The rights that we ask for are:
      print run 3000; GB; print

      From The Sea (6 words):
      one two three four five six

      Please reply to say whether you grant it, and for what fee, giving the reference 1-1.
      """

    expect ann.patch("/holders/1", `{"name":"Penguin"}`).status() == 204
    expect requests() == ["open [1]"]
    expect letter_after(day * 7, "Reminder 1: Permission request 1-1").starts_with("Dear Penguin,")
  })
}

test "a letter has the first 1,000 characters of a passage, and the log its first 100" {
  with_server(() => {
    (ann, since) = (start_book(), checkpoint())
    _ = (post_passage(ann, "é ".repeat(500)), post_passage(ann, "ü ".repeat(500) + "x"))
    skip(10m)
    lines = last_as_reply(since.outgoing_calls("MAIL")).body.lines()
    expect lines.has("é ".repeat(500)) and lines.has("ü ".repeat(500) + " […]")
    expect ann.get("/books/1/permissions.csv").body.contains("\"{"é ".repeat(50)} […]\"")
  })
}

test "an awkward title, name or address neither stops a letter nor sends it elsewhere" {
  (title, name, email) = each(
    ("Tides\r\nBcc: eve@example.com", "Faber\r\nCc: eve@example.com", "faber@example.com"),
    ("Tides\u{7}", "Faber, \"& Co\" <eve@example.com>", "faber@example.com"),
    ("Приливы", "Zoë", "zoë@example.com"),
  )

  with_server(() => {
    (ann, since) = (hire("ann", :editor), checkpoint())
    _ = ann.post("/books", json.object().put("title", title).finish())
    terms = json.object().put("name", name).put("email", email).put("word_limit", 0)
    _ = ann.post("/books/1/holders", terms.finish())
    _ = post_passage(ann, "wave\r\n.\r\ngray stones")
    skip(10m)
    expect since.outgoing_calls("MAIL").size == 1
    letter = since.outgoing_calls("MAIL {email}")[0]
    expect letter.contains("gray stones")
    (headers, _) = letter.text.cut_text("\r\n\r\n")
    expect not headers.lines().any(line => line.starts_with("Bcc:") or line.starts_with("Cc:"))
  })
}

// Some of these quotations land while the first letter is being written or sent.
test "a quotation that races the first letter is granted only if the letter has it" {
  lag = 250ms * each(0..16)
  with_server(() => {
    (ann, since) = (start_book(), checkpoint())
    _ = quote(ann, 11)
    race_letter(10m, lag)
    _ = post_passage(ann, "gray stones")
    expect becomes_true(1m, () => not subjects(since).is_empty())
    wait(10s)
    expect subjects(since).size == 1

    was_asked = last_as_reply(since.outgoing_calls("MAIL")).contains("gray stones")
    expect answer(ann, 1, as_asked) == 204
    expect requests() == if was_asked { ["granted [1,2]"] } else { ["granted [1]", "open [2]"] }
  })
}

// ## Chasers

test "chasers follow at gaps that double, up to 56 days" {
  with_server(() => {
    (ann, since) = (start_chase(), checkpoint())
    expect ann.get("/holders/1").text_at("next_chaser_at").starts_with("2027-03-08T")
    for at, days in [7, 14, 28, 56, 56] {
      expect_letter_after(day * days, "Reminder {at + 1}: Permission request 1-1")
    }

    chaser = last_as_reply(since.outgoing_calls("MAIL faber@example.com"))
    expect chaser.contains("We wrote on 2027-03-01") and chaser.contains("(6 words):")
  })
}

test "an outage brings one late chaser, and the next gap is double the real one" {
  with_server(() => {
    (_, since) = (start_chase(), checkpoint())
    kill()
    wait(day * 25)
    start([])
    wait(30s)
    expect subjects(since).size == 1
    expect_letter_after(day * 50, "Reminder 2: Permission request 1-1")
  })
}

test "an answer cancels the chasers" {
  outcome = each("granted", "refused")
  with_server(() => {
    ann = start_chase()
    expect_letter_after(day * 7, "Reminder 1: Permission request 1-1")
    since = checkpoint()
    expect queued_jobs() == 1
    expect answer(ann, 1, json.object().put("outcome", outcome).finish()) == 204
    expect queued_jobs() == 0 and not ann.get("/holders/1").contains("next_chaser_at")
    skip(day * 100)
    expect subjects(since).is_empty()
  })
}

// With a slow database, some of these answers land while the chaser is being written or sent.
test "an answer that races a chaser is never followed by one" {
  lag = 250ms * each(0..16)
  with_server(() => {
    (ann, since) = (start_chase(), checkpoint())
    race_letter(day * 7, lag)
    expect answer(ann, 1, as_asked) == 204
    answered = checkpoint()
    wait(10s)
    expect subjects(answered).is_empty()
    expect letters_on_record() == 1 + subjects(since).size
  })
}

// ## Failures

test "a letter waits for the relay to come back" {
  with_server(() => {
    (ann, since) = (start_book(), checkpoint())
    set_peer("smtp", :down)
    _ = quote(ann, 11)
    skip(10m)
    set_peer("smtp", :status(451))
    skip(day * 5)
    expect letters_on_record() == 0
    set_peer("smtp", :ok)
    expect becomes_true(15m, () => letters_on_record() == 1)
    expect subjects(since).last() == "Permission request 1-1: Tides"
  })
}

test "a rejected letter is reported, and goes again once the address is corrected" {
  with_server(() => {
    (ann, since) = (start_book(), checkpoint())
    set_peer("smtp", :status(550))
    _ = quote(ann, 11)
    skip(10m)
    expect standing() == "undeliverable"
    expect letters_on_record() == 0

    set_peer("smtp", :ok)
    _ = ann.patch("/holders/1", `{"name":"Faber","email":"faber@example.com","word_limit":9}`)
    _ = quote(ann, 1)
    expect requests() == ["undeliverable [1,2]"] and queued_jobs() == 0

    _ = ann.patch("/holders/1", `{"email":"rights@faber.example"}`)
    skip(10m)
    expect since.outgoing_calls("MAIL rights@faber.example").size == 1
    expect standing() == "awaiting_answer"
  })
}

test "a letter that the relay keeps putting off is reported" {
  with_server(() => {
    ann = start_book()
    set_peer("smtp", :status(451))
    _ = quote(ann, 11)
    for _ in 0..23 { skip(2h) }
    expect standing() == "awaiting_answer"
    skip(2h)
    expect standing() == "undeliverable"
  })
}

// The queue pauses by the steady clock while the relay is down, so moving the date isn't enough.
fn skip_tries(count: Int) {
  for _ in 0..count {
    skip(2h)
    wait(25s)
  }
}

test "an outage doesn't use up the tries of a letter that the relay then puts off" {
  set_time_limit(2m)
  with_server(() => {
    ann = start_book()
    set_peer("smtp", :down)
    _ = quote(ann, 11)
    skip_tries(30)
    expect test_db.rows("select 1 from st_jobs where tries >= 24").size == 1

    set_peer("smtp", :status(451))
    skip_tries(11)
    expect standing() == "awaiting_answer"
    for _ in 0..15 { skip(2h) }
    expect standing() == "undeliverable"
  })
}

test "a kill before the relay confirms a chaser doesn't repeat it" {
  with_server(() => {
    (_, since) = (start_chase(), checkpoint())
    set_peer("smtp", :slow(15s))
    skip(day * 7)
    kill()
    set_peer("smtp", :ok)
    start([])
    wait(1m)
    expect subjects(since) == ["Reminder 1: Permission request 1-1: Tides"]
    expect queued_jobs() == 1
  })
}

test "whatever fails, the chase goes on" {
  set_time_limit(5m)
  with_server(() => {
    (ann, since) = (start_chase(), checkpoint())
    simulate(() => skip(day * 7))
    expect becomes_true(15m, () => letters_on_record() == 2)
    skip(1h)
    expect subjects(since).size <= 1  // A crash may lose the chaser, but mustn't repeat it.
    later = checkpoint()
    skip(day * 15)
    expect becomes_true(15m, () => subjects(later) == ["Reminder 2: Permission request 1-1: Tides"])
  })
}
