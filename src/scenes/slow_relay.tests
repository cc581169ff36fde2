// Things change while the relay is deciding on a letter. These scenes play the relay, line by line.

import server/scenarios {
  TestClient, close, day, listen_at, move_clock, send_sigterm, set_peer, wait, write,
}
import server/test_db
import /src/main { with_own_relay }
import ./helpers/actions {
  Move, answer, as_asked, correct, move_address, set_address, set_edition, seven_words, small,
}
import ./helpers/logged { logged_request }
import ./helpers/mailbox { queued_jobs }
import ./helpers/set_up { start_with_passage }
import ./helpers/shown { letters_on_record, request_field, requests, standing }

with main

// ## Playing the relay

const rejection: Str = "552 5.3.4 too big"
const deferral: Str = "451 4.7.1 later"

// Sends a reply on that connection, and returns what the server says next.
fn relay_says(connection: Str, reply: Str) -> Text {
  write(connection, "{reply}\r\n", 5s).map(heard => heard.body).join("")
}

// Takes a letter to that address up to its last line, and returns its text.
fn take_letter(connection: Str, email: Str = "faber@example.com") -> Text {
  listen_at(connection, 2525)
  expect relay_says(connection, "220 ready").starts_with("EHLO")
  expect relay_says(connection, "250 hello").starts_with("MAIL")
  expect relay_says(connection, "250 ok").starts_with("RCPT TO:<{email}>")
  expect relay_says(connection, "250 ok").starts_with("DATA")
  letter = relay_says(connection, "354 go on")
  expect letter.ends_with("\r\n.\r\n")
  letter
}

fn decide(connection: Str, verdict: Str) {
  _ = relay_says(connection, verdict)
  close(connection)
  wait(1s)
}

// The relay puts off that many tries after their last line, and the next is then due.
fn put_off_tries(count: Int, email: Str = "faber@example.com") {
  for _ in 0..count {
    move_clock(2h)
    _ = take_letter("earlier", email)
    decide("earlier", deferral)
  }

  move_clock(2h)
}

// ## A request that ends before the verdict

test "a letter whose request is withdrawn while the relay decides counts only if it's taken" {
  is_taken = each(false, true)
  with_own_relay(() => {
    ann = start_with_passage()
    move_clock(10m)
    _ = take_letter("first")
    expect ann.patch("/holders/1", `{"word_limit":100}`).status() == 204
    wait(25s)
    decide("first", if is_taken { "250 ok" } else { rejection })

    expect requests() == ["withdrawn [1]"]
    expect logged_request(1).sent_on == if is_taken { "2027-03-01" } else { "" }
    if is_taken {
      expect correct(ann, "text", seven_words).text_at("code") == "asked"
    } else {
      expect request_field(1, "sent_at") == "[]"
      expect ann.put("/holders/1/requests/1/answer", as_asked).text_at("code") == "not_sent"
      expect correct(ann, "text", seven_words).status() == 200
    }
  })
}

test "a letter that's put off after its address was corrected doesn't count" {
  with_own_relay(() => {
    ann = start_with_passage()
    move_clock(10m)
    _ = take_letter("first")
    set_address(ann, "new@faber.example")
    wait(25s)
    decide("first", deferral)
    expect requests() == ["withdrawn [1]", "open [1]"] and request_field(1, "sent_at") == "[]"

    move_clock(10m)
    expect take_letter("second", "new@faber.example").contains("Subject: Permission request 1-2")
    decide("second", "250 ok")
    listen_at("third", 2525)
    move_clock(day)
    expect relay_says("third", "220 ready") == ""
    expect ann.get("/holders/1").int_at("requests.1.sent_at.size") == 1
  })
}

type Ending = higher_limit | deletion | reissue | new_address | new_edition | grant | refusal

fn end_request(editor: TestClient, ending: Ending) {
  status = match ending {
    :higher_limit => editor.patch("/holders/1", `{"word_limit":100}`).status()
    :deletion => editor.delete("/quotations/1").status()
    :reissue => editor.post("/holders/1/requests/1/reissue", "").status()
    :new_address => editor.patch("/holders/1", `{"email":"new@faber.example"}`).status()
    :new_edition => set_edition(editor, small)
    :grant => answer(editor, 1, as_asked)
    :refusal => answer(editor, 1, `{"outcome":"refused"}`)
  }

  expect status == 204 and not requests()[0].starts_with("open")
}

// The relay takes that long over request 1's letter. With no verdict, it then hangs up.
fn expect_true_record(ending: Ending, lag: Duration, verdict: Str?) {
  with_own_relay(() => {
    ann = start_with_passage()
    move_clock(10m)
    _ = take_letter("first")
    end_request(ann, ending)
    wait(lag)
    if verdict is some(reply) { decide("first", reply) } else { close("first") }
    wait(1s)
    may_have_gone = verdict is none | some("250 ok")
    expect letters_on_record() == if may_have_gone { 1 } else { 0 }
    expect standing() != "undeliverable"
  })
}

test "however its request ends, a letter stays on record exactly when it may have gone" {
  verdicts: List<Str?> = [rejection, deferral, "421 4.3.2 closing", "250 ok", none]
  expect_true_record(each(Ending.all), 25s, verdicts[each(0..verdicts.size)])
}

test "a letter that the relay refuses doesn't count, however much of the try's time that took" {
  set_time_limit(2m)
  expect_true_record(:higher_limit, each(3s, 12s, 17s, 1m, 9m, 14m), rejection)
}

// ## A try that's overtaken or cut short

test "a letter that's put off goes again, though the queue gave up on that try in an outage" {
  with_own_relay(() => {
    _ = start_with_passage()
    move_clock(10m)
    _ = take_letter("first")
    set_peer("sql", :down)
    wait(30s)
    set_peer("sql", :ok)
    wait(1m)
    listen_at("second", 2525)
    decide("first", deferral)
    expect letters_on_record() == 0

    move_clock(10m)
    expect take_letter("second").contains("Subject: Permission request 1-1")
    decide("second", "250 ok")
    expect letters_on_record() == 1 and queued_jobs() == 1
  })
}

test "a shutdown doesn't wait for a stalled relay that hasn't had the letter" {
  with_own_relay(() => {
    _ = start_with_passage()
    move_clock(10m)
    listen_at("first", 2525)
    expect relay_says("first", "220 ready").starts_with("EHLO")
    send_sigterm()
    expect test_db.rows("select 1 where now() < '2027-03-01T09:10:10Z'").size == 1
  })
}

test "a verdict that comes after a change of address neither stops nor delays the next letter" {
  (how, (earlier_tries, verdict)) = (each(Move.all), each((0, rejection), (23, deferral)))
  with_own_relay(() => {
    ann = start_with_passage()
    put_off_tries(earlier_tries)
    _ = take_letter("first")
    email = move_address(ann, how)
    wait(each(3s, 25s))
    listen_at("second", 2525)
    decide("first", verdict)
    expect standing() == "awaiting_answer" and letters_on_record() == 0

    move_clock(10m)
    expect take_letter("second", email).contains("Subject: Permission request")
  })
}

test "a last try that's put off before its letter, but after a change of address, doesn't count" {
  with_own_relay(() => {
    ann = start_with_passage()
    put_off_tries(23)
    listen_at("last", 2525)
    for reply in ["220 ready", "250 hello"] { _ = relay_says("last", reply) }
    expect relay_says("last", "250 ok").starts_with("RCPT")
    _ = move_address(ann, each(Move.all))
    decide("last", "450 4.1.2 no such domain")
    expect standing() == "awaiting_answer" and queued_jobs() == 1
  })
}

test "a last try that we drop ourselves doesn't make the holder undeliverable" {
  with_own_relay(() => {
    ann = start_with_passage()
    put_off_tries(23)
    listen_at("dropped", 2525)
    expect relay_says("dropped", "220 ready").starts_with("EHLO")
    expect correct(ann, "source", "The Sea, p. 5").status() == 200
    for reply in ["250 hello", "250 ok", "250 ok", "354 go on"] { _ = relay_says("dropped", reply) }
    close("dropped")
    wait(1s)
    expect standing() == "awaiting_answer" and letters_on_record() == 0

    put_off_tries(1)
    expect standing() == "undeliverable"
  })
}
