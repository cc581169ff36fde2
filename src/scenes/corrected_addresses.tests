// What becomes of a holder's request and its letters when their address changes.

import server/scenarios { becomes_true, checkpoint, day, last_as_reply, set_peer, wait }
import /src/main { with_server }
import ./helpers/actions { Move, answer, move_address, quote, set_address }
import ./helpers/logged { log_rows }
import ./helpers/mailbox { expect_letter_after, race_letter, skip, subjects }
import ./helpers/set_up { start_chase, start_with_passage }
import ./helpers/shown { letters_on_record, requests, standing }

with main

test "a corrected address gets a new request, whose chasers start again" {
  with_server(() => {
    ann = start_chase()
    for at, days in [7, 14, 28] {
      expect_letter_after(day * days, "Reminder {at + 1}: Permission request 1-1")
    }

    skip(day)
    since = checkpoint()
    set_address(ann, "new@faber.example")
    expect requests() == ["withdrawn [1]", "open [1]"]
    row = log_rows()[1]
    expect [row.entry, row.number, row.status] == ["request", "1", "withdrawn"]
    expect [row.quotations, row.sent_on, row.chasers] == ["#1", "2027-03-01", "3"]
    expect [row.source, row.passage, row.form, row.words, row.lines].all(cell => cell == "")
    expect row.rights_asked == "" and row.answer_cells() == "||||"

    expect_letter_after(10m, "Permission request 1-2", to: "new@faber.example")
    expect not last_as_reply(since.outgoing_calls("MAIL")).contains("We wrote")
    expect_letter_after(day * 7, "Reminder 1: Permission request 1-2", to: "new@faber.example")
    expect_letter_after(day * 14, "Reminder 2: Permission request 1-2", to: "new@faber.example")
    skip(day * 100)
    expect since.outgoing_calls("MAIL faber@example.com").is_empty()
  })
}

test "a corrected address is asked for all that's uncleared, and the old one can still answer" {
  with_server(() => {
    ann = start_chase()
    _ = quote(ann, 1)
    set_address(ann, "new@faber.example")
    expect requests() == ["withdrawn [1]", "open [1,2]"]
    expect_letter_after(10m, "Permission request 1-2", to: "new@faber.example")

    expect answer(ann, 1, `{"outcome":"granted","fee":150}`) == 204
    expect requests() == ["granted [1]", "withdrawn [1,2]", "open [2]"]
    expect ann.get("/holders/1").json_at("requests.0.fee") == "150.00"
  })
}

test "a corrected address replaces an undeliverable request only if it has a letter" {
  has_letter = each(true, false)
  with_server(() => {
    ann = start_with_passage()
    if has_letter { skip(10m) }
    set_peer("smtp", :status(550))
    skip(day * 7)
    expect becomes_true(1m, () => standing() == "undeliverable")

    set_peer("smtp", :ok)
    set_address(ann, "new@faber.example")
    expect requests() == if has_letter { ["withdrawn [1]", "open [1]"] } else { ["open [1]"] }
    expect letters_on_record() == if has_letter { 1 } else { 0 }
    expect_letter_after(10m, "Permission request 1-{requests().size}", to: "new@faber.example")
  })
}

test "no request opens for a change of case, or for a holder who is put within their limit" {
  with_server(() => {
    ann = start_chase()
    skip(day * 2)
    set_address(ann, "Faber@Example.com")
    expect requests() == ["open [1]"]
    expect_letter_after(day * 5, "Reminder 1: Permission request 1-1", to: "Faber@Example.com")

    skip(day)
    since = checkpoint()
    expect ann.patch("/holders/1", `{"email":"new@faber.example","word_limit":6}`).status() == 204
    expect requests() == ["withdrawn [1]"]
    skip(day * 100)
    expect subjects(since).is_empty()
  })
}

test "case is ignored in an address of any script, but an accent isn't" {
  with_server(() => {
    ann = start_with_passage()
    set_address(ann, "zoë@faber.example")
    skip(10m)
    set_address(ann, "ZOË@faber.example")
    expect requests() == ["open [1]"]
    set_address(ann, "ZOE@faber.example")
    expect requests() == ["withdrawn [1]", "open [1]"]
  })
}

// Some of these changes land while the first letter is being written or sent.
test "an address that's corrected as a letter goes still gets a first letter" {
  lag = 500ms * each(0..16)
  with_server(() => {
    (ann, since) = (start_with_passage(), checkpoint())
    race_letter(10m, lag)
    set_address(ann, "new@faber.example")
    wait(10s)
    skip(10m)
    wait(10s)
    number = 1 + since.outgoing_calls("MAIL faber@example.com").size
    expect since.outgoing_calls("MAIL new@faber.example").map(letter => letter.header("subject"))
      == ["Permission request 1-{number}: Tides"]
  })
}

test "an address that's corrected after 23 tries is tried again when it's put off" {
  with_server(() => {
    ann = start_with_passage()
    set_address(ann, "a@exmaple.com")
    set_peer("smtp", :status(450))
    for _ in 0..23 { skip(2h) }
    set_address(ann, "a@example.com")
    skip(2h)
    expect standing() == "awaiting_answer"

    set_peer("smtp", :ok)
    since = checkpoint()
    skip(2h)
    expect subjects(since) == ["Permission request 1-1: Tides"]
    expect since.outgoing_calls("MAIL a@example.com").size == 1
    expect requests() == ["open [1]"] and letters_on_record() == 1
  })
}

test "any change of address gets exactly 24 tries, and sending the same one again gets no more" {
  (how, (earlier_tries, is_chaser)) = (each(Move.all), each((1, false), (23, false), (12, true)))
  with_server(() => {
    ann = start_with_passage()
    if is_chaser { skip(10m) }
    set_peer("smtp", :status(450))
    for _ in 0..earlier_tries { skip(day * 7) }
    email = move_address(ann, how)
    for _ in 0..24 {
      expect standing() == "awaiting_answer"
      skip(2h)
      set_address(ann, email)
    }

    expect standing() == "undeliverable"
  })
}
