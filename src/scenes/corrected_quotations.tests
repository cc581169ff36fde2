// Correcting a quotation's source, text or form.

import json
import tasks
import server/scenarios { becomes_true, checkpoint, day, last_as_reply, wait }
import /src/main { with_server }
import ./helpers/actions {
  admin, answer, as_asked, correct, hire, is_counted, post_passage, set_edition, set_press_date,
  seven_words, six_words, small,
}
import ./helpers/logged { log_rows, logged_quotation }
import ./helpers/mailbox { letter_after, queued_jobs, race_letter, skip, subjects }
import ./helpers/set_up { start_chase, start_with_passage }
import ./helpers/shown { all_shown, has_press_date, requests, standing }

with main

// ## A source

test "a corrected source keeps its grant and the press date" {
  with_server(() => {
    ann = start_with_passage()
    expect set_edition(ann, small) == 204
    skip(10m)
    expect answer(ann, 1, `{"outcome":"granted","fee":150}`) == 204
    expect set_press_date(admin()) == 204

    expect is_counted(correct(ann, "source", "The Sea, p. 5"), 6, 0)
    expect standing() == "cleared" and requests() == ["granted [1]"] and has_press_date()
    listed = ann.get("/holders/1/quotations")
    expect listed.text_at("items.0.source") == "The Sea, p. 5"
    expect listed.text_at("items.0.text") == six_words
    row = logged_quotation(1)
    expect [row.status, row.source, row.passage] == ["granted", "The Sea, p. 5", six_words]

    before = all_shown()
    same = json.object().put("source", "The Sea, p. 5").put("text", six_words).put("form", "prose")
    expect is_counted(ann.patch("/quotations/1", (copy same).finish()), 6, 0)
    expect all_shown() == before

    // A form that sends every field can still correct just the source.
    expect is_counted(ann.patch("/quotations/1", same.finish().replace("p. 5", "p. 6")), 6, 0)
    later = logged_quotation(1)
    expect [later.status, later.source] == ["granted", "The Sea, p. 6"] and has_press_date()
  })
}

test "a sent request carries on, and its chaser has the corrected source" {
  with_server(() => {
    ann = start_chase()
    skip(day * 2)
    expect correct(ann, "source", "The Sea, p. 5").status() == 200 and requests() == ["open [1]"]
    chaser = letter_after(day * 5, "Reminder 1: Permission request 1-1")
    expect chaser.contains("The Sea, p. 5") and not chaser.contains("The Sea, p. 4")
  })
}

// ## A text or a form

test "a corrected text lifts the press date only if it puts its holder over their limit" {
  with_server(() => {
    ann = start_with_passage("one two three")
    expect set_press_date(admin()) == 204
    expect is_counted(correct(ann, "text", "one two three four five"), 5, 0) and has_press_date()
    expect is_counted(correct(ann, "text", six_words), 6, 0)
    expect not has_press_date() and requests() == ["open [1]"]
  })
}

test "a text that's corrected during the delay goes in the letter, which isn't put off" {
  with_server(() => {
    ann = start_with_passage()
    skip(5m)
    expect correct(ann, "text", seven_words).status() == 200 and requests() == ["open [1]"]
    letter = letter_after(5m, "Permission request 1-1")
    expect letter.contains(seven_words) and letter.contains("7 words")
  })
}

test "a corrected form opens a request, and correcting it back withdraws that" {
  with_server(() => {
    (ann, since) = (start_with_passage("one two\nthree four\nfive six", 100), checkpoint())
    _ = ann.patch("/holders/1", `{"line_limit":2}`)
    expect is_counted(correct(ann, "form", "verse"), 6, 3) and requests() == ["open [1]"]
    expect is_counted(correct(ann, "form", "prose"), 6, 0) and requests() == ["withdrawn [1]"]
    expect standing() == "within_limit"
    skip(day)
    expect subjects(since).is_empty()
  })
}

test "a corrected quotation keeps its place, and its holder's total follows" {
  with_server(() => {
    ann = start_with_passage(word_limit: 100)
    _ = post_passage(ann, "seven eight")
    expect is_counted(correct(ann, "text", "one"), 1, 0)
    expect ann.get("/holders/1").int_at("words") == 3
    listed = ann.get("/holders/1/quotations")
    expect [0, 1].map(at => listed.text_at("items.{at}.text")) == ["one", "seven eight"]
    expect log_rows().map(row => "{row.number} {row.passage}") == ["1 one", "2 seven eight"]
  })
}

test "a quotation that no letter has listed can be corrected, though its holder has had one" {
  with_server(() => {
    ann = start_chase()
    _ = post_passage(ann, "gray stones")
    expect is_counted(correct(ann, "text", "cold gray stones", id: 2), 3, 0, id: 2)
    expect answer(ann, 1, as_asked) == 204 and requests() == ["granted [1]", "open [2]"]
    expect letter_after(10m, "Permission request 1-2").contains("cold gray stones")
  })
}

// ## Corrections that are refused

test "bad corrections are refused, and change nothing" {
  is_sent = each(false, true)
  with_server(() => {
    ann = start_with_passage()
    if is_sent { skip(10m) }
    before = all_shown()
    expect is_counted(ann.patch("/quotations/1", "\{}"), 6, 0)
    bodies: List<Text> = [
      `{"source":null}`,
      `{"text":null}`,
      `{"form":null}`,
      `{"form":"song"}`,
      `{"words":1}`,
      `{"words":null}`,
      `{"holder_id":1}`,
      `{"source":"The Sea, p. 5","text":" "}`,
      `{"source":" "}`,
      `{"source":"a\u0000b"}`,
      `{"text":"a\u0000b"}`,
      `{"text":{}}`,
      "null",
      "[]",
      "",
    ]

    for body in bodies {
      expect (body, ann.patch("/quotations/1", body).status()) == (body, 400)
    }

    expect correct(ann, "source", "é".repeat(501)).status() == 400
    expect correct(ann, "text", "a".repeat(200_001)).status() == 400
    expect correct(hire("max", :production_manager), "source", "The Sea, p. 5").status() == 403
    expect all_shown() == before

    expect correct(ann, "source", "é".repeat(500)).status() == 200
    expect ann.delete("/quotations/1").status() == 204
    expect correct(ann, "source", "The Sea, p. 5").status() == 404
  })
}

test "once a holder has been asked about a passage, only its source can be corrected" {
  (is_sent, then) = each(
    (true, "nothing"),
    (true, "granted"),
    (true, "refused"),
    (true, "a reissue"),
    (true, "a higher limit"),
    (false, "granted"),
    (false, "refused"),
  )

  with_server(() => {
    ann = start_with_passage()
    if is_sent { skip(10m) }
    match then {
      "nothing" => {}
      "a reissue" => expect ann.post("/holders/1/requests/1/reissue", "").status() == 204
      "a higher limit" => expect ann.patch("/holders/1", `{"word_limit":100}`).status() == 204
      else => {
        body = json.object().put("outcome", then).put("quotation_ids", [1])
        expect answer(ann, 1, body.finish()) == 204
      }
    }

    _ = set_press_date(admin())
    before = all_shown()
    for (field, value) in [("text", seven_words), ("text", "a b c d e f"), ("form", "verse")] {
      body = json.object().put("source", "The Sea, p. 5").put(field, value)
      reply = ann.patch("/quotations/1", body.finish())
      expect reply.status() == 409 and reply.text_at("code") == "asked"
    }

    expect all_shown() == before
    expect correct(ann, "source", "The Sea, p. 5").status() == 200
    expect all_shown() == before.map(shown => shown.replace("p. 4", "p. 5"))
  })
}

// ## Races

// Some of these corrections land while the first letter is being written or sent.
test "a text that races the first letter is corrected only if the letter has it" {
  lag = 250ms * each(0..24)
  with_server(() => {
    (ann, since) = (start_with_passage(), checkpoint())
    race_letter(10m, lag)
    status = correct(ann, "text", "a b c d e f").status()
    expect becomes_true(1m, () => not subjects(since).is_empty())
    wait(10s)
    expect subjects(since) == ["Permission request 1-1: Tides"] and requests() == ["open [1]"]

    lines = last_as_reply(since.outgoing_calls("MAIL")).body.lines()
    expect lines.has(ann.get("/holders/1/quotations").text_at("items.0.text"))
    expect status == if lines.has(six_words) { 409 } else { 200 }
  })
}

test "a source that races a chaser is never followed by one with the old source" {
  lag = 250ms * each(0..24)
  with_server(() => {
    (ann, since) = (start_chase(), checkpoint())
    race_letter(day * 7, lag)
    expect correct(ann, "source", "The Sea, p. 5").status() == 200
    corrected = checkpoint()
    expect becomes_true(1m, () => not subjects(since).is_empty())
    wait(10s)
    expect subjects(since) == ["Reminder 1: Permission request 1-1: Tides"]
    expect corrected.outgoing_calls("MAIL").all(letter => letter.contains("The Sea, p. 5"))
  })
}

test "three corrections and a press date at once all count, and leave the date lifted" {
  set_time_limit(5m)
  with_server(() => {
    ann = start_with_passage("one two three")
    statuses = simulate(only: [], () => tasks.map_index(4, i => match i {
      0 => correct(ann, "text", "one two\nthree four\nfive six").status()
      1 => set_press_date(admin())
      2 => correct(ann, "form", "verse").status()
      else => correct(ann, "source", "The Sea, p. 5").status()
    }))

    expect statuses == [200, 204, 200, 200] or statuses == [200, 409, 200, 200]
    row = logged_quotation(1)
    expect [row.source, row.passage, row.form, row.words, row.lines]
      == ["The Sea, p. 5", "one two\nthree four\nfive six", "verse", "6", "3"]
    expect not has_press_date() and requests() == ["open [1]"] and queued_jobs() == 1
  })
}

test "a text that races a grant is corrected first, or not at all" {
  set_time_limit(5m)
  with_server(() => {
    ann = start_with_passage()
    statuses = simulate(only: [], () => tasks.map_index(2, i => match i {
      0 => correct(ann, "text", "one").status()
      else => answer(ann, 1, `{"outcome":"granted","quotation_ids":[1]}`)
    }))

    expect statuses == [200, 204] or statuses == [409, 204]
    expect logged_quotation(1).passage == if statuses[0] == 200 { "one" } else { six_words }
    expect requests() == ["granted [1]"] and queued_jobs() == 0
  })
}
