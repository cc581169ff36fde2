// The states that scenes start from.

import server/scenarios { TestClient }
import ./actions { hire, holder_json, post_passage, quote, set_edition, six_words, usual_source }
import ./mailbox { skip }

// Adds book 1, "Tides", with holder 1, Faber, at faber@example.com. Returns the editor.
pub fn start_book(word_limit: Int = 10) -> TestClient {
  ann = hire("ann", :editor)
  expect ann.post("/books", `{"title":"Tides"}`).int_at("id") == 1
  expect ann.post("/books/1/holders", holder_json("Faber", word_limit)).int_at("id") == 1
  ann
}

// Like `start_book`, and adds that prose as quotation 1. By default it's over Faber's limit, so
// request 1 is open, and its letter is due in 10 minutes. Any `rights` are the edition's.
pub fn start_with_passage(
  text: Str = six_words,
  word_limit: Int = 5,
  rights: Str? = none,
  source: Str = usual_source,
) -> TestClient {
  ann = start_book(word_limit)
  if rights is some(needed) { expect set_edition(ann, needed) == 204 }
  expect post_passage(ann, text, source: source).int_at("id") == 1
  ann
}

// Like `start_with_passage`, and has request 1 sent.
pub fn start_chase(rights: Str? = none) -> TestClient {
  ann = start_with_passage(rights: rights)
  skip(10m)
  ann
}

// Adds holder 2, who is over their limit as Faber is, by quotation 2.
pub fn add_picador(editor: TestClient) {
  _ = editor.post("/books/1/holders", holder_json("picador", 5))
  expect quote(editor, 6, holder: 2) == 2
}
