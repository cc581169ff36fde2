// Entering holders and their quotations, and totaling those against the limits.

import json
import /src/main { with_server }
import ./helpers/actions { admin, answer, holder_json, post_passage, quote }
import ./helpers/set_up { start_book, start_chase, start_with_passage }
import ./helpers/shown { is_over_limit }

with main

test "a short quotation pushes a holder's total over their limit" {
  with_server(() => {
    ann = start_book()
    _ = ann.post("/books/1/holders", holder_json("picador", 100))
    _ = (quote(ann, 6), quote(ann, 4), quote(ann, 50, holder: 2))
    expect not is_over_limit()

    last = quote(ann, 1)
    expect is_over_limit()
    report = ann.get("/books/1")
    expect report.int_at("blockers.0.words") == 11 and report.int_at("other_holders.0.words") == 50
    expect ann.get("/holders/1/quotations").int_at("items.size") == 3
    expect ann.get("/holders/2/quotations").int_at("items.size") == 1

    expect ann.delete("/quotations/{last}").status() == 204
    expect ann.delete("/quotations/{last}").status() == 404
    expect not is_over_limit()
  })
}

test "verse counts toward both limits, and prose only toward words" {
  with_server(() => {
    ann = start_book()
    expect ann.patch("/holders/1", `{"line_limit":2}`).status() == 204
    expect post_passage(ann, "a\nb\nc").int_at("lines") == 0
    expect post_passage(ann, "a\n\nb", "verse").int_at("lines") == 2
    expect not is_over_limit()
    _ = post_passage(ann, "c", "verse")
    expect is_over_limit() and ann.get("/holders/1").int_at("words") == 6
  })
}

test "a repeated request doesn't count a quotation twice" {
  with_server(() => {
    ann = start_book().with_header("idempotency-key", "k1")
    expect quote(ann, 6) == quote(ann, 6) and not is_over_limit()
  })
}

test "bad holders and quotations are refused" {
  with_server(() => {
    ann = start_book()
    expect ann.post("/books/9/holders", holder_json("picador", 10)).status() == 404
    expect ann.post("/books/1/holders", holder_json("picador", -1)).status() == 400
    expect ann.patch("/holders/1", `{"email":"faber"}`).status() == 400
    expect ann.patch("/holders/1", `{"word_limit":null}`).status() == 400
    for text in [" ", "a\u{0}b"] { expect post_passage(ann, text).status() == 400 }
    expect post_passage(ann, "wave", holder: 9).status() == 404
    expect ann.get("/holders/9/quotations").status() == 404
  })
}

test "each field takes up to its limit, and no more" {
  (excess, created, changed) = each((0, 201, 204), (1, 400, 400))
  with_server(() => {
    ann = start_chase()
    title = json.object().put("title", "é".repeat(500 + excess))
    expect ann.post("/books", title.finish()).status() == created
    name = json.object().put("name", "é".repeat(200 + excess))
    expect ann.patch("/holders/1", name.finish()).status() == changed
    passage = json.object().put("source", "é".repeat(500 + excess)).put("form", "prose")
    expect ann.post("/holders/1/quotations", passage.put("text", "wave").finish()).status()
      == created

    note = json.object().put("outcome", "granted").put("note", "é".repeat(2_000 + excess))
    expect answer(ann, 1, note.finish()) == changed
    credit = json.object().put("outcome", "granted").put("credit_line", "é".repeat(500 + excess))
    expect answer(ann, 1, credit.finish()) == changed
    fee = json.object().put("outcome", "granted").raw("fee", "1000000000.0{excess}")
    expect answer(ann, 1, fee.finish()) == changed
  })
}

// Expects that list to have the ids 1 to 101.
fn expect_two_pages(path: Str) {
  first = admin().get(path)
  expect first.int_at("items.size") == 100
  for at in 0..100 { expect first.int_at("items.{at}.id") == at + 1 }

  second = admin().get("{path}?after={first.text_at("next")}")
  expect second.int_at("items.size") == 1 and second.int_at("items.0.id") == 101
  expect not second.body.contains("next")
}

test "books and quotations are listed a hundred at a time" {
  with_server(() => {
    ann = start_with_passage()
    for _ in 0..100 {
      _ = (ann.post("/books", `{"title":"Rivers"}`), quote(ann, 1))
    }

    expect_two_pages("/books")
    expect_two_pages("/holders/1/quotations")
  })
}

test "a listed quotation has its passage and its counts" {
  with_server(() => {
    ann = start_with_passage("wave", source: "The Sea")
    expect ann.get("/holders/1/quotations").body
      == `{"items":[{"id":1,"source":"The Sea","form":"prose","text":"wave","words":1,"lines":0}]}`
  })
}
