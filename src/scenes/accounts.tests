// Accounts, their tokens, and what each role may do.

import json
import sql
import server/access_test { Customer }
import server/scenarios { anonymous, checkpoint }
import /src/main { admin_token, with_server, with_upgrade }
import ./helpers/actions { admin, edition_json, hire, holder_json, quote, small, with_token }

with main

// ## Accounts and tokens

test "an account's name has 1 to 100 characters, which may be spaces" {
  with_server(() => {
    names: List<(Text, Int)> = [
      ("é".repeat(100), 201),
      (" ", 201),
      ("é".repeat(101), 400),
      ("", 400),
    ]
    for (name, status) in names {
      body = json.object().put("name", name).put("role", "editor")
      expect admin().post("/accounts", body.finish()).status() == status
    }
  })
}

test "there's no token for an account that doesn't exist" {
  with_server(() => {
    expect admin().post("/accounts/99/token", "").status() == 404
  })
}

test "only an admin hands out tokens, and a new token ends the last one" {
  with_server(() => {
    ann = hire("ann", :editor)
    expect ann.get("/books").status() == 200 and anonymous().get("/books").status() == 401
    expect ann.post("/accounts/2/token", "").status() == 403
    expect ann.post("/accounts", `{"name":"bo","role":"admin"}`).status() == 403
    expect admin().post("/accounts/2/token", "").status() == 201
    expect ann.get("/books").status() == 401
  })
}

test "the first admin isn't told that their token was replaced while it still works" {
  with_server(() => {
    expect admin().post("/accounts/1/token", "").status() == 409
    expect admin().get("/books").status() == 200
  })
}

test "a token that an older build gave the first admin stops working" {
  stored: Sql = "update account set token_hash = sha256('0123456789abcdef0123456789abcdef')"
  with_upgrade(:before_first_admin_has_no_stored_token, [stored], () => {
    expect with_token("eve", "0123456789abcdef0123456789abcdef").get("/books").status() == 401
  })
}

test "the production manager can't hand out tokens, and nor can a stranger" {
  with_server(() => {
    max = hire("max", :production_manager)
    for (client, status) in [(max, 403), (anonymous(), 401), (with_token("eve", "a guess"), 401)] {
      expect client.post("/accounts", `{"name":"bo","role":"admin"}`).status() == status
      expect client.post("/accounts/1/token", "").status() == status
    }
  })
}

test "a token is never stored or logged" {
  with_server(() => {
    since = checkpoint()
    _ = admin().post("/accounts", `{"name":"Ann Ward","role":"editor"}`)
    token =
      admin().with_header("idempotency-key", "k1").post("/accounts/2/token", "").text_at("token")
    expect with_token("ann", token).post("/books", `{"title":"Tides"}`).status() == 201
    expect since.places_reached("Ann Ward") == [:peer("sql")]
    expect since.places_reached(token).is_empty() and since.places_reached(admin_token).is_empty()
  })
}

// ## Roles

test "the health check needs no token" {
  with_server(() => { expect anonymous().get("/healthz").status() == 200 })
}

test "an editor adds a book, and the production manager sees it" {
  with_server(() => {
    (ann, max) = (hire("ann", :editor), hire("max", :production_manager))
    expect ann.post("/books", `{"title":"Tides"}`).status() == 201
    expect ann.post("/books", `{"title":" "}`).status() == 400
    expect max.post("/books", `{"title":"Mine"}`).status() == 403
    expect max.get("/books").json_at("items") == `[{"id":1,"title":"Tides"}]`
  })
}

fn set_up_staff(name: Str) -> Customer {
  (editor, manager) = (hire(name, :editor), hire("{name}'s manager", :production_manager))
  book = editor.post("/books", json.object().put("title", name).finish()).int_at("id")
  holder = editor.post("/books/{book}/holders", holder_json(name, 10)).int_at("id")
  _ = manager.put("/books/{book}/press-date", `{"date":"2027-09-01"}`)
  ids = [quote(editor, 11, holder), quote(editor, 1, holder)]
  passage = json.object().put("source", name).put("form", "verse").put("text", name)
  _ = editor.patch("/quotations/{ids[1]}", passage.finish())
  grant = json.object().put("outcome", "granted").put("quotation_ids", ids)
  refusal = json.object().put("outcome", "refused").put("quotation_ids", ids).put("note", name)
  _ = editor.post("/holders/{holder}/requests/1/reissue", "")
  _ = editor.put("/holders/{holder}/requests/2/answer", refusal.finish())
  _ = editor.put("/holders/{holder}/requests/2/answer", (copy grant).raw("rights", small).finish())
  wider = small.replace(`"print"`, `"ebook","print"`)
  in_full = grant.put("fee", 5).raw("rights", wider).put("credit_line", name)
  _ = editor.put("/holders/{holder}/requests/2/answer", in_full.finish())
  _ = editor.patch("/holders/{holder}", `{"line_limit":5}`)
  _ = editor.put("/books/{book}/edition", edition_json(small, name))

  Customer {
    people: [editor, manager],
    refused: [
      (editor, "PUT DELETE /books/:id/press-date"),
      (manager, "POST PUT PATCH DELETE /* except /books/:id/press-date"),
    ],
  }
}

// This finds each route by itself, including any that's added later.
test "each route refuses strangers and the wrong role" {
  set_time_limit(5m)
  access_test.run(with_server, set_up_staff, [:shared("/*"), :untested("/accounts/*")])
}
