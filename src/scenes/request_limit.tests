// A holder can have 100 requests. These scenes try each kind of change at that limit.

import server/scenarios { becomes_true, checkpoint, day, last_as_reply, set_peer }
import /src/main { with_server }
import ./helpers/actions {
  admin, answer, as_asked, correct, edition_json, grant_of, is_counted, large, post_passage, quote,
  set_address, set_edition, set_press_date, seven_words, six_words, small, use_up_requests,
}
import ./helpers/mailbox { expect_letter_after, queued_jobs, skip }
import ./helpers/set_up { add_picador, start_book, start_chase, start_with_passage }
import ./helpers/shown { all_shown, edition, requests, standing }

with main

test "a holder's hundredth request is their last, and can still be answered" {
  with_server(() => {
    ann = start_book()
    _ = quote(ann, 11)
    use_up_requests(ann, count: 99)
    skip(10m)
    _ = quote(ann, 1)
    expect answer(ann, 99, as_asked) == 204
    skip(10m)
    expect requests()[98..] == ["granted [1]", "open [2]"]

    expect ann.post("/holders/1/requests/100/reissue", "").text_at("code") == "quota"
    expect post_passage(ann, "wave").text_at("code") == "quota"
    expect ann.patch("/holders/1", `{"word_limit":12}`).status() == 204
    expect ann.patch("/holders/1", `{"word_limit":11}`).text_at("code") == "quota"
    expect answer(ann, 100, as_asked) == 204
    expect ann.patch("/holders/1", `{"word_limit":11}`).status() == 204
    expect standing() == "cleared" and set_press_date(admin()) == 204
  })
}

test "an answer that needs a 101st request changes nothing" {
  with_server(() => {
    ann = start_with_passage()
    use_up_requests(ann, count: 99)
    expect_letter_after(10m, "Permission request 1-99")
    _ = quote(ann, 1)
    expect ann.post("/holders/1/requests/99/reissue", "").status() == 204

    before = all_shown()
    reply = ann.put("/holders/1/requests/99/answer", as_asked)
    expect reply.status() == 409 and reply.text_at("code") == "quota" and all_shown() == before
    expect answer(ann, 100, `{"outcome":"granted","quotation_ids":[1,2]}`) == 204
    expect standing() == "cleared"
  })
}

test "a holder's hundredth request carries on at a corrected address" {
  is_undeliverable = each(false, true)
  with_server(() => {
    ann = start_with_passage()
    use_up_requests(ann)
    skip(10m)
    if is_undeliverable {
      set_peer("smtp", :status(550))
      skip(day * 7)
      expect becomes_true(1m, () => standing() == "undeliverable")
      set_peer("smtp", :ok)
    }

    set_address(ann, "new@faber.example")
    expect requests()[99..] == ["open [1]"]
    chaser: Str = "Reminder 1: Permission request 1-100"
    expect_letter_after(
      if is_undeliverable { 10m } else { day * 7 },
      chaser,
      to: "new@faber.example",
    )
  })
}

test "an edition that needs anyone's 101st request changes nothing" {
  with_server(() => {
    ann = start_with_passage(rights: small)
    add_picador(ann)
    skip(10m)
    expect answer(ann, 1, as_asked) == 204
    use_up_requests(ann, holder: 2)
    skip(10m)

    before = ann.get("/books/1").body
    expect ann.put("/books/1/edition", edition_json(large)).status() == 409
    expect ann.get("/books/1").body == before and edition() == edition_json(small)
    expect standing() == "cleared" and requests() == ["granted [1]"] and queued_jobs() == 1

    since = checkpoint()
    expect set_edition(ann, small, "Ann Ward") == 204
    expect_letter_after(day * 7, "Reminder 1: Permission request 2-100", to: "picador@example.com")
    expect last_as_reply(since.outgoing_calls("MAIL")).contains("Ann Ward")
  })
}

test "an edition can't leave a quotation waiting behind a holder's hundredth request" {
  with_server(() => {
    ann = start_with_passage(rights: small)
    _ = (answer(ann, 1, grant_of(large)), set_edition(ann, large), quote(ann, 1))
    use_up_requests(ann)
    skip(10m)
    expect set_edition(ann, small) == 204 and answer(ann, 1, grant_of(small)) == 204
    expect requests()[99..] == ["open [2]"]

    // Request 100 asked for enough, but doesn't list quotation 1.
    expect ann.put("/books/1/edition", edition_json(large)).text_at("code") == "quota"
    expect answer(ann, 100, as_asked) == 204 and standing() == "cleared"
  })
}

test "a source can be corrected for a holder with 100 requests" {
  with_server(() => {
    ann = start_with_passage()
    use_up_requests(ann)
    skip(10m)
    expect answer(ann, 100, as_asked) == 204
    expect correct(ann, "source", "The Sea, p. 5").status() == 200
    expect standing() == "cleared" and requests().size == 100
  })
}

test "a correction that needs a 101st request changes nothing" {
  with_server(() => {
    ann = start_with_passage()
    use_up_requests(ann)
    expect is_counted(correct(ann, "text", "one"), 1, 0) and set_press_date(admin()) == 204
    before = all_shown()
    expect correct(ann, "text", six_words).text_at("code") == "quota" and all_shown() == before
  })
}

test "a passage that can't be stored, or has been asked about, is refused for that first" {
  with_server(() => {
    ann = start_chase()
    use_up_requests(ann)
    expect ann.patch("/holders/1", `{"word_limit":6}`).status() == 204
    expect post_passage(ann, "a\u{0}b").status() == 400
    expect correct(ann, "text", seven_words).text_at("code") == "asked"
  })
}

test "a holder with 100 requests can't be given a quotation, even within their limit" {
  with_server(() => {
    ann = start_with_passage()
    use_up_requests(ann)
    expect ann.patch("/holders/1", `{"word_limit":100}`).status() == 204
    before = all_shown()
    expect post_passage(ann, "wave").text_at("code") == "quota" and all_shown() == before
  })
}
