// Recording grants and refusals, and what each clears.

import json
import server/scenarios { TestClient, checkpoint, day }
import /src/main { with_server }
import ./helpers/actions {
  admin, answer, as_asked, copies, grant_of, large, large_text, quote, set_edition, set_press_date,
  small, small_text,
}
import ./helpers/logged { log_rows, logged_quotation, logged_request }
import ./helpers/mailbox { expect_letter_after, letter_after, skip, subjects }
import ./helpers/set_up { start_book, start_chase, start_with_passage }
import ./helpers/shown { all_shown, has_press_date, request_field, requests, standing }

with main

// ## Grants and refusals

test "a grant is recorded with its fee, and doesn't cover a later quotation" {
  with_server(() => {
    ann = start_book()
    _ = quote(ann, 11)
    expect answer(ann, 1, `{"outcome":"granted","fee":150.5,"quotation_ids":[1]}`) == 204
    expect standing() == "cleared" and ann.get("/holders/1").json_at("requests.0.fee") == "150.50"
    _ = quote(ann, 1)
    expect requests() == ["granted [1]", "open [2]"] and standing() == "awaiting_answer"
  })
}

test "a grant outlasts a new name and address, and stays in the log once its quotation is cut" {
  with_server(() => {
    ann = start_chase(rights: copies(3_000))
    expect answer(ann, 1, `{"outcome":"granted","fee":90}`) == 204
    expect set_press_date(admin()) == 204
    expect ann.patch("/holders/1", `{"name":"Virago","email":"virago@example.com"}`).status() == 204
    expect standing() == "cleared" and requests() == ["granted [1]"] and has_press_date()

    expect ann.delete("/quotations/1").status() == 204 and standing() == "within_limit"
    expect log_rows().size == 1
    row = logged_request(1)
    expect [row.holder, row.status, row.quotations, row.fee] == ["Virago", "granted", "#1", "90.00"]
  })
}

test "after a refusal, nothing more is asked until the passage is cut" {
  with_server(() => {
    ann = start_book()
    refused = quote(ann, 11)
    expect answer(ann, 1, `{"outcome":"refused","quotation_ids":[1]}`) == 204
    _ = quote(ann, 20)
    expect requests() == ["refused [1]"] and standing() == "refused"
    _ = ann.delete("/quotations/{refused}")
    expect requests() == ["refused [1]", "open [2]"]
  })
}

test "a refusal stops blocking the press date once the holder is back within their limit" {
  with_server(() => {
    ann = start_chase()
    expect answer(ann, 1, `{"outcome":"refused"}`) == 204
    _ = ann.patch("/holders/1", `{"word_limit":6}`)
    expect set_press_date(admin()) == 204
    expect ann.get("/books/1/permissions.csv").contains(`"quotation","1","within_limit"`)
  })
}

test "if two answers cover one quotation, the refusal wins" {
  (granted, refused) = each((1, 2), (2, 1))
  with_server(() => {
    ann = start_book()
    _ = (quote(ann, 11), ann.post("/holders/1/requests/1/reissue", ""))
    expect answer(ann, refused, `{"outcome":"refused","quotation_ids":[1]}`) == 204
    expect answer(ann, granted, `{"outcome":"granted","quotation_ids":[1]}`) == 204
    expect standing() == "refused" and set_press_date(admin()) == 409
    expect ann.get("/books/1/permissions.csv").contains(`"quotation","1","refused"`)
  })
}

test "a refusal overrides a later grant of a larger edition" {
  with_server(() => {
    ann = start_chase(rights: copies(3_000))
    expect set_edition(ann, copies(5_000)) == 204
    expect_letter_after(10m, "Permission request 1-2")
    expect answer(ann, 1, `{"outcome":"refused"}`) == 204 and answer(ann, 2, as_asked) == 204
    expect standing() == "refused"
  })
}

test "bad answers are refused" {
  with_server(() => {
    ann = start_book()
    _ = (quote(ann, 11), quote(ann, 1))
    for number in [0, 2, Int.min_value()] {
      expect answer(ann, number, `{"outcome":"granted","quotation_ids":[1,2]}`) == 404
    }

    expect answer(ann, 1, as_asked) == 409
    expect answer(ann, 1, `{"outcome":"granted","quotation_ids":[1]}`) == 409
    expect answer(ann, 1, `{"outcome":"refused","fee":5,"quotation_ids":[1,2]}`) == 400
    expect answer(ann, 1, `{"outcome":"granted","fee":-5,"quotation_ids":[1,2]}`) == 400
    expect answer(ann, 1, `{"outcome":"granted","fee":0.001,"quotation_ids":[1,2]}`) == 400
    expect requests() == ["open [1,2]"]
  })
}

// Returns the status, any code and the message that this answer to request 1 is refused with.
fn complaint(editor: TestClient, body: Str) -> Text {
  reply = editor.put("/holders/1/requests/1/answer", body)
  code = if reply.body.contains(`"code"`) { " {reply.text_at("code")}" } else { "" }
  "{reply.status()}{code}: {reply.text_at("error")}"
}

test "an answer with several faults is refused for the first, and changes nothing" {
  with_server(() => {
    ann = start_with_passage(rights: copies(3_000))
    before = all_shown()
    expect answer(ann, 2, `{"outcome":"refused","fee":90}`) == 404
    expect complaint(ann, `{"outcome":"refused","fee":90,"credit_line":"Faber"}`)
      == "400: a refusal has no fee"
    expect complaint(ann, `{"outcome":"refused","credit_line":"Faber","quotation_ids":[9]}`)
      == "400: a refusal has no rights or credit_line"
    expect complaint(ann, `{"outcome":"granted","quotation_ids":[9]}`)
      == "409 other_quotations: quotation_ids must be the request's"
    expect complaint(ann, `{"outcome":"granted","quotation_ids":[1]}`)
      == "409 not_sent: the request hasn't been sent, so give the rights"
    expect complaint(ann, as_asked)
      == "409 not_sent: the request hasn't been sent, so give its quotation_ids"
    expect all_shown() == before
  })
}

// ## The rights that a grant gives

test "a grant without rights grants what was asked, and the log has both and the credit line" {
  with_server(() => {
    ann = start_with_passage(rights: small.replace(`"GB","IE"`, `"IE","GB","IE"`))
    first = letter_after(10m, "Permission request 1-1")
    chaser = letter_after(day * 7, "Reminder 1: Permission request 1-1")
    for letter in [first, chaser] {
      expect letter.contains("Anon") and letter.contains(small_text)
    }

    expect logged_request(1).rights_cells() == [small_text, "", ""]

    grant: Str = `{"outcome":"granted","fee":150,"credit_line":"By permission of Faber"}`
    expect answer(ann, 1, grant) == 204
    expect request_field(1, "rights_granted") == small and standing() == "cleared"
    expect request_field(1, "credit_line") == `"By permission of Faber"`
    expect logged_request(1).rights_cells() == [small_text, small_text, "By permission of Faber"]
    expect logged_quotation(1).rights_cells() == ["", "", ""]
  })
}

test "a grant may give other rights, and a refusal has neither rights nor a credit line" {
  with_server(() => {
    ann = start_chase(rights: small)
    expect answer(ann, 1, `{"outcome":"granted","credit_line":"Faber"}`) == 204
    expect answer(ann, 1, grant_of(large)) == 204
    expect logged_request(1).rights_cells() == [small_text, large_text, "Faber"]

    expect answer(ann, 1, grant_of(large).replace("granted", "refused")) == 400
    expect answer(ann, 1, `{"outcome":"refused","credit_line":""}`) == 400
    expect answer(ann, 1, grant_of(large.replace("10000", "0"))) == 400
    expect request_field(1, "rights_granted") == large

    expect answer(ann, 1, `{"outcome":"refused"}`) == 204
    holder = ann.get("/holders/1")
    expect not holder.contains("rights_granted") and not holder.contains("credit_line")
  })
}

test "a request that hasn't been sent can be refused, but a grant of it has to give its rights" {
  with_server(() => {
    ann = start_with_passage(rights: small)
    expect answer(ann, 1, `{"outcome":"granted","quotation_ids":[1]}`) == 409
    expect answer(ann, 1, `{"outcome":"refused","quotation_ids":[1]}`) == 204
    expect answer(ann, 1, `{"outcome":"granted","quotation_ids":[1]}`) == 409
    expect answer(ann, 1, grant_of(small)) == 204 and standing() == "cleared"
  })
}

test "after too small a grant, nothing more is asked until the edition fits it" {
  with_server(() => {
    ann = start_chase(rights: large)
    expect answer(ann, 1, grant_of(small)) == 204
    expect standing() == "insufficient" and logged_quotation(1).status == "insufficient"
    expect set_press_date(admin()) == 409

    since = checkpoint()
    _ = quote(ann, 1)
    skip(day * 60)
    expect requests() == ["granted [1]"] and subjects(since).is_empty()

    expect set_edition(ann, small) == 204
    expect logged_quotation(1).status == "granted" and requests() == ["granted [1]", "open [2]"]
    expect request_field(2, "rights_asked") == small
  })
}

test "too small a grant is within the limit if its holder is, and a refusal is shown before it" {
  with_server(() => {
    ann = start_chase(rights: large)
    _ = (answer(ann, 1, as_asked), quote(ann, 1))
    skip(10m)
    expect answer(ann, 1, grant_of(small)) == 204
    expect requests() == ["granted [1]", "withdrawn [2]"] and standing() == "insufficient"
    expect answer(ann, 2, `{"outcome":"refused"}`) == 204
    expect standing() == "refused" and logged_quotation(1).status == "insufficient"

    _ = ann.patch("/holders/1", `{"word_limit":7}`)
    expect logged_quotation(1).status == "within_limit" and set_press_date(admin()) == 204
  })
}

test "grants don't add up" {
  with_server(() => {
    ann = start_chase(rights: small.replace(`"GB","IE"`, `"GB"`))
    expect answer(ann, 1, as_asked) == 204 and set_edition(ann, small) == 204
    expect answer(ann, 2, `{"outcome":"granted","quotation_ids":[1]}`) == 409
    expect answer(ann, 2, grant_of(small.replace(`"GB","IE"`, `"IE"`))) == 204
    expect standing() == "insufficient"
    expect answer(ann, 2, grant_of(small)) == 204 and standing() == "cleared"
  })
}

// ## An answer that's recorded again

// The edition is 3,000 copies, and request 1 is granted for 1,000. Returns the editor.
fn start_with_small_grant() -> TestClient {
  ann = start_chase(rights: copies(3_000))
  grant = json.object()
    .put("outcome", "granted")
    .raw("rights", copies(1_000))
    .put("fee", 150)
    .put("note", "by letter")
    .put("credit_line", "By permission of Faber")
  expect answer(ann, 1, grant.finish()) == 204
  ann
}

test "a holder may change their mind, or answer a request that was withdrawn" {
  with_server(() => {
    ann = start_book()
    _ = quote(ann, 11)
    _ = (ann.patch("/holders/1", `{"word_limit":11}`), quote(ann, 1))
    expect answer(ann, 1, `{"outcome":"refused","quotation_ids":[1]}`) == 204
    expect requests() == ["refused [1]", "withdrawn [1,2]"]
    expect answer(ann, 1, `{"outcome":"granted","quotation_ids":[1]}`) == 204
    expect requests() == ["granted [1]", "withdrawn [1,2]", "open [2]"]
  })
}

test "an answer with the other outcome keeps nothing of the old one" {
  with_server(() => {
    ann = start_chase()
    expect answer(ann, 1, `{"outcome":"granted","fee":150,"note":"Print only"}`) == 204
    skip(day)
    expect answer(ann, 1, `{"outcome":"refused"}`) == 204
    holder = ann.get("/holders/1")
    expect holder.text_at("requests.0.answered_at").starts_with("2027-03-02T")
    expect not holder.contains("fee") and not holder.contains("Print only")
  })
}

test "mending a fee, a note or the rights changes nothing else of a grant" {
  with_server(() => {
    ann = start_with_small_grant()
    first = ann.get("/holders/1").body
    skip(day * 10)
    expect answer(ann, 1, `{"outcome":"granted","fee":200}`) == 204
    expect logged_request(1).answer_cells()
      == "2027-03-01|200.00|by letter|print run 1000; GB; print|By permission of Faber"
    expect ann.get("/holders/1").body == first.replace("150.00", "200.00")
    expect standing() == "insufficient" and set_press_date(admin()) == 409

    expect answer(ann, 1, `{"outcome":"granted","fee":null,"rights":null,"note":""}`) == 204
    expect logged_request(1).answer_cells()
      == "2027-03-01|200.00||print run 1000; GB; print|By permission of Faber"

    wider = json.object().put("outcome", "granted").raw("rights", copies(3_000))
    expect answer(ann, 1, wider.finish()) == 204 and standing() == "cleared"
    expect logged_request(1).answer_cells()
      == "2027-03-01|200.00||print run 3000; GB; print|By permission of Faber"
  })
}

test "the other outcome starts afresh, and a refusal that's recorded again changes nothing" {
  with_server(() => {
    ann = start_with_small_grant()
    skip(day * 10)
    for refusal in [`{"outcome":"refused","note":"changed their mind"}`, `{"outcome":"refused"}`] {
      expect answer(ann, 1, refusal) == 204
      expect logged_request(1).answer_cells() == "2027-03-11||changed their mind||"
      skip(day)
    }

    expect answer(ann, 1, as_asked) == 204
    expect logged_request(1).answer_cells() == "2027-03-13|||print run 3000; GB; print|"
  })
}

test "a grant of a request that was never sent keeps its rights too" {
  with_server(() => {
    ann = start_with_passage(rights: copies(3_000))
    expect answer(ann, 1, grant_of(copies(1_000))) == 204
    expect answer(ann, 1, `{"outcome":"granted","fee":200,"quotation_ids":[1]}`) == 204
    expect logged_request(1).answer_cells() == "2027-03-01|200.00||print run 1000; GB; print|"
    expect standing() == "insufficient"

    reply = ann.put("/holders/1/requests/1/answer", `{"outcome":"granted","fee":200}`)
    expect reply.status() == 409 and reply.text_at("code") == "not_sent"
  })
}
