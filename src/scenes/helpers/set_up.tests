// The states that scenes start from.

import json
import server/scenarios { TestClient }
import ./actions { hire, holder_json, post_passage, quote, set_edition, six_words }
import ./mailbox { skip }

// Adds book 1 with holder 1, faber@example.com, who allows 10 words. Returns the editor.
pub fn start_book() -> TestClient {
  ann = hire("ann", :editor)
  expect ann.post("/books", `{"title":"Tides"}`).int_at("id") == 1
  expect ann.post("/books/1/holders", holder_json("faber", 10)).int_at("id") == 1
  ann
}

// Holder 1 has that word limit, and quotation 1 is that prose. Returns the editor.
pub fn start_with_passage(text: Str = six_words, word_limit: Int = 5) -> TestClient {
  ann = start_book()
  _ = ann.patch("/holders/1", json.object().put("word_limit", word_limit).finish())
  expect post_passage(ann, text).int_at("id") == 1
  ann
}

// Like `start_book`, and has request 1 sent.
pub fn start_chase() -> TestClient {
  ann = start_book()
  _ = quote(ann, 11)
  skip(10m)
  ann
}

// Holder 1, at old@faber.example, allows 5 words, and quotation 1 has 6. Returns the editor.
pub fn start_at_old_address() -> TestClient {
  ann = start_book()
  _ = ann.patch("/holders/1", `{"email":"old@faber.example","word_limit":5}`)
  _ = quote(ann, 6)
  ann
}

// Sets any edition. Each of that many holders allows 5 words, and has one quotation of 6, whose id
// is the same as theirs. Returns the editor.
pub fn start_edition(rights: Str?, holders: Int = 1) -> TestClient {
  ann = hire("ann", :editor)
  _ = ann.post("/books", `{"title":"Tides"}`)
  if rights is some(first) { expect set_edition(ann, first) == 204 }
  for name in ["faber", "picador"][..holders] {
    _ = quote(ann, 6, holder: ann.post("/books/1/holders", holder_json(name, 5)).int_at("id"))
  }

  ann
}
