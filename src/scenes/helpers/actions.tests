// What the staff do in a scene. Each call is about book 1 and holder 1, unless it names another.

import json
import server/scenarios { Reply, TestClient, as_user }
import /src/access { Role }
import /src/main { admin_token }

// ## Accounts

pub fn with_token(name: Str, token: Str) -> TestClient {
  as_user(name).with_header("authorization", "Bearer {token}")
}

pub fn admin() -> TestClient { with_token("admin", admin_token) }

pub fn hire(name: Str, role: Role) -> TestClient {
  body = json.object().text("name", name).text("role", role.name).finish()
  id = admin().post("/accounts", body).int_at("id")
  with_token(name, admin().post("/accounts/{id}/token", "").text_at("token"))
}

// ## Books

// Two sets of rights, as a body has them. The large covers the small.
pub const small: Str = `{"print_run":3000,"territories":["GB","IE"],"formats":["print"]}`
pub const large: Str = `{"print_run":10000,"territories":["world"],"formats":["ebook","print"]}`

// The same, as letters and the log have them.
pub const small_text: Str = "print run 3000; GB, IE; print"
pub const large_text: Str = "print run 10000; world; ebook, print"

// Rights for that many copies, in GB and in print.
pub fn copies(print_run: Int) -> Text {
  json.object()
    .put("print_run", print_run)
    .put("territories", ["GB"])
    .put("formats", ["print"])
    .finish()
}

pub fn edition_json(rights: Str, author: Str = "Anon") -> Text {
  json.object().put("author", author).raw("rights", rights).finish()
}

pub fn set_edition(editor: TestClient, rights: Str, author: Str = "Anon") -> Int {
  editor.put("/books/1/edition", edition_json(rights, author)).status()
}

pub fn set_press_date(client: TestClient) -> Int {
  client.put("/books/1/press-date", `{"date":"2027-09-01"}`).status()
}

// ## Holders

pub fn holder_json(name: Str, word_limit: Int) -> Text {
  json.object()
    .put("name", name)
    .put("email", "{name.lower_ascii()}@example.com")
    .put("word_limit", word_limit)
    .finish()
}

pub fn set_address(editor: TestClient, email: Str) {
  expect editor.patch("/holders/1", json.object().put("email", email).finish()).status() == 204
}

pub type Move = elsewhere | other_case | there_and_back

// Changes holder 1's address from faber@example.com, and returns the one that they end with.
pub fn move_address(editor: TestClient, how: Move) -> Text {
  email = if how is :other_case { "Faber@example.com" } else { "new@faber.example" }
  set_address(editor, email)
  if how is not :there_and_back { return email }
  set_address(editor, "faber@example.com")
  "faber@example.com"
}

// ## Quotations

pub const usual_source: Str = "The Sea, p. 4"
pub const six_words: Str = "one two three four five six"
pub const seven_words: Str = "one two three four five six seven"

pub fn post_passage(
  editor: TestClient,
  text: Str,
  form: Str = "prose",
  holder: Int = 1,
  source: Str = usual_source,
) -> Reply {
  body = json.object().put("source", source).put("form", form).put("text", text)
  editor.post("/holders/{holder}/quotations", body.finish())
}

// Returns the id of a new quotation of that many words.
pub fn quote(editor: TestClient, words: Int, holder: Int = 1) -> Int {
  post_passage(editor, "wave ".repeat(words), holder: holder).int_at("id")
}

pub fn correct(editor: TestClient, field: Str, value: Str, id: Int = 1) -> Reply {
  editor.patch("/quotations/{id}", json.object().put(field, value).finish())
}

pub fn is_counted(reply: Reply, words: Int, lines: Int, id: Int = 1) -> Bool {
  reply.status() == 200
    and reply.body == json.object().put("id", id).put("words", words).put("lines", lines).finish()
}

// ## Requests

// A grant of whatever the request asked for.
pub const as_asked: Str = `{"outcome":"granted"}`

// A grant of those rights to quotation 1.
pub fn grant_of(rights: Str) -> Text {
  json.object().put("outcome", "granted").raw("rights", rights).put("quotation_ids", [1]).finish()
}

pub fn answer(editor: TestClient, number: Int, body: Str) -> Int {
  editor.put("/holders/1/requests/{number}/answer", body).status()
}

// Reissues the holder's pending request until they have that many. The last is open and unsent.
pub fn use_up_requests(editor: TestClient, count: Int = 100, holder: Int = 1) {
  for number in editor.get("/holders/{holder}").int_at("requests.size")..count {
    expect editor.post("/holders/{holder}/requests/{number}/reissue", "").status() == 204
  }
}
