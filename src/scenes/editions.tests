// A book's edition, and what a new one does to its requests and grants.

import json
import sql
import server/scenarios { becomes_true, checkpoint, day, set_peer, wait }
import /src/main { with_server, with_upgrade }
import ./helpers/actions {
  admin, answer, as_asked, copies, edition_json, grant_of, hire, large, large_text, quote,
  set_edition, set_press_date, small, small_text,
}
import ./helpers/logged { logged_quotation, logged_request }
import ./helpers/mailbox { letter_after, race_letter, skip, subjects }
import ./helpers/set_up { add_picador, start_book, start_chase, start_with_passage }
import ./helpers/shown { edition, has_press_date, request_field, requests, standing }

with main

// ## Setting it

test "an editor sets an edition, whose lists are shown in order and without repeats" {
  with_server(() => {
    ann = start_book()
    _ = ann.post("/books", `{"title":"Rivers"}`)
    expect edition() == "null"
    expect set_edition(ann, small.replace(`"GB","IE"`, `"IE","GB","IE"`)) == 204
    expect edition() == edition_json(small)

    repeated = large.replace(`"world"`, `"world","world"`).replace(`"ebook"`, `"print","ebook"`)
    expect set_edition(ann, repeated, "é".repeat(200)) == 204
    expect edition() == edition_json(large, "é".repeat(200))
    expect ann.get("/books/2").json_at("edition") == "null"
  })
}

test "bad editions are refused" {
  with_server(() => {
    ann = start_book()
    for run in ["0", "100000001", "1.5", "null"] {
      expect set_edition(ann, small.replace("3000", run)) == 400
    }

    for codes in ["", `"gb"`, `"world","GB"`, `"G"`, `"GBR"`, `"G1"`, `"É"`, `"WORLD"`, `"@["`] {
      expect set_edition(ann, small.replace(`"GB","IE"`, codes)) == 400
    }

    for formats in [`["film"]`, "[]", "null"] {
      expect set_edition(ann, small.replace(`["print"]`, formats)) == 400
    }

    for field in [`"print_run":3000,`, `"territories":["GB","IE"],`, `,"formats":["print"]`] {
      expect set_edition(ann, small.replace(field, "")) == 400
    }

    for author in ["", " ", "a\u{0}b", "é".repeat(201)] {
      expect set_edition(ann, small, author) == 400
    }

    expect set_edition(ann, "null") == 400
    expect ann.put("/books/1/edition", json.object().raw("rights", small).finish()).status() == 400
    expect set_edition(hire("max", :production_manager), small) == 403
    expect ann.put("/books/9/edition", edition_json(small)).status() == 404
    expect edition() == "null"
    for run in ["1", "100000000"] { expect set_edition(ann, small.replace("3000", run)) == 204 }
  })
}

// ## Pending requests

test "a request follows the edition until its letter goes, and each letter has the current author" {
  with_server(() => {
    ann = start_with_passage()
    expect not ann.get("/holders/1").contains("rights_asked")
    skip(4m)
    for rights in [small, large, small] {
      expect set_edition(ann, rights) == 204
      expect requests() == ["open [1]"] and request_field(1, "rights_asked") == rights
    }

    first = letter_after(6m, "Permission request 1-1")
    expect first.contains(`"Tides" by Anon.`) and first.lines().has(small_text)
    expect set_edition(ann, small, "Ann Ward") == 204
    chaser = letter_after(day * 7, "Reminder 1: Permission request 1-1")
    expect chaser.contains(`"Tides" by Ann Ward.`) and chaser.lines().has(small_text)
  })
}

test "a first edition reissues a request that was sent without one, even if it's undeliverable" {
  is_undeliverable = each(false, true)
  with_server(() => {
    ann = start_with_passage()
    first = letter_after(10m, "Permission request 1-1")
    expect first.contains(`in "Tides".`) and not first.contains("rights")
    if is_undeliverable {
      set_peer("smtp", :status(550))
      skip(day * 7)
      expect becomes_true(1m, () => standing() == "undeliverable")
      set_peer("smtp", :ok)
    }

    expect set_edition(ann, small) == 204
    expect requests() == ["withdrawn [1]", "open [1]"]
    expect not ann.get("/holders/1").json_at("requests.0").contains("rights_asked")
    expect letter_after(10m, "Permission request 1-2").contains(small_text)
  })
}

test "a sent request carries on while what it asked covers the edition" {
  with_server(() => {
    ann = start_chase(rights: large)
    skip(day * 2)
    expect set_edition(ann, small) == 204
    expect requests() == ["open [1]"]
    expect letter_after(day * 5, "Reminder 1: Permission request 1-1").contains(large_text)

    skip(day)
    expect set_edition(ann, small.replace(`"print"`, `"audio"`)) == 204
    expect requests() == ["withdrawn [1]", "open [1]"]
    expect letter_after(10m, "Permission request 1-2").contains("print run 3000; GB, IE; audio")

    expect answer(ann, 1, as_asked) == 204
    expect request_field(1, "rights_asked") == large and request_field(1, "rights_granted") == large
    expect requests() == ["granted [1]", "withdrawn [1]", "open [1]"]
    expect logged_quotation(1).status == "uncleared"
  })
}

// Some of these editions land while the first letter is being written or sent.
test "an edition that races the first letter leaves each request asking what its letter did" {
  lag = 500ms * each(0..16)
  with_server(() => {
    (ann, since) = (start_with_passage(rights: small), checkpoint())
    race_letter(10m, lag)
    expect set_edition(ann, large) == 204
    wait(10s)
    skip(10m)
    wait(10s)

    letters = since.outgoing_calls("MAIL")
    expect letters.size == requests().size and letters[letters.size - 1].contains(large_text)
    expect request_field(letters.size, "rights_asked") == large
    if letters.size > 1 {
      expect letters[0].contains(small_text) and request_field(1, "rights_asked") == small
    }
  })
}

// ## Earlier answers

test "one more copy lifts the press date and is asked for, and going back doesn't restore the date" {
  with_server(() => {
    ann = start_chase(rights: small)
    expect answer(ann, 1, `{"outcome":"granted","fee":150}`) == 204
    expect set_press_date(admin()) == 204
    expect set_edition(ann, small, "Ann Ward") == 204 and has_press_date()

    one_more = small.replace("3000", "3001")
    expect set_edition(ann, one_more) == 204
    expect not has_press_date() and requests() == ["granted [1]", "open [1]"]
    expect letter_after(10m, "Permission request 1-2").contains("print run 3001; GB, IE; print")
    expect request_field(1, "rights_asked") == small and request_field(1, "rights_granted") == small
    expect request_field(1, "fee") == "150.00"

    expect set_edition(ann, small) == 204
    expect requests() == ["granted [1]", "withdrawn [1]"] and standing() == "cleared"
    expect request_field(2, "rights_asked") == one_more and not has_press_date()
    expect ann.get("/books/1").text_at("lifted_press_date") == "2027-09-01"
  })
}

test "refusing a larger edition leaves the smaller one cleared" {
  with_server(() => {
    ann = start_chase(rights: small)
    expect answer(ann, 1, as_asked) == 204 and set_edition(ann, large) == 204
    skip(10m)
    expect answer(ann, 2, `{"outcome":"refused"}`) == 204
    expect standing() == "refused" and logged_quotation(1).status == "refused"

    expect set_edition(ann, small) == 204
    expect standing() == "cleared" and logged_quotation(1).status == "granted"
    expect set_press_date(admin()) == 204
    _ = quote(ann, 1)
    expect not has_press_date() and requests() == ["granted [1]", "refused [1]", "open [2]"]

    // This grant covers what was refused, so the refusal overrides all of it.
    expect answer(ann, 1, grant_of(large)) == 204 and standing() == "refused"
  })
}

test "a holder who has refused isn't asked about a smaller edition" {
  with_server(() => {
    (ann, since) = (start_chase(rights: copies(50_000)), checkpoint())
    expect answer(ann, 1, `{"outcome":"refused"}`) == 204 and set_edition(ann, copies(500)) == 204
    skip(day * 60)
    expect standing() == "refused" and requests() == ["refused [1]"] and subjects(since).is_empty()

    reply = ann.post("/holders/1/requests/1/reissue", "")
    expect reply.status() == 409 and reply.text_at("code") == "ended"
  })
}

test "a first edition asks again for what was granted with no rights" {
  with_server(() => {
    ann = start_with_passage()
    add_picador(ann)
    skip(10m)
    for id in [1, 2] {
      expect ann.put("/holders/{id}/requests/1/answer", as_asked).status() == 204
    }

    expect not ann.get("/books/1").contains("rights_granted") and set_press_date(admin()) == 204
    expect answer(ann, 1, grant_of(large)) == 204 and has_press_date()

    expect set_edition(ann, small) == 204
    expect standing() == "cleared" and requests() == ["granted [1]"] and not has_press_date()
    expect request_field(2, "quotation_ids", holder: 2) == "[2]"
    expect request_field(2, "rights_asked", holder: 2) == small
  })
}

test "a book that an older build cleared stays so, until it gets an edition" {
  rows: Sql = """
    insert into book (title) values ('Tides');
    insert into holder (book_id, name, name_key, email, word_limit)
    values (1, 'faber', 'faber', 'faber@example.com', 5);
    insert into quotation (holder_id, source, form, text, words, lines)
    values (1, 'The Sea', 'prose', 'a b c d e f', 6, 0);
    insert into request (holder_id, number, quotation_ids, status, answered_at, fee)
    values (1, 1, array[1], 'granted', now(), 150);
    update book set press_date = '2027-09-01'
    """

  with_upgrade(:before_add_edition, [rows], () => {
    expect edition() == "null" and standing() == "cleared" and has_press_date()
    expect set_edition(admin(), small) == 204
    expect requests() == ["granted [1]", "open [1]"] and not has_press_date()
    row = logged_request(1)
    expect row.fee == "150.00" and row.note == "" and row.rights_cells() == ["", "", ""]
  })
}
