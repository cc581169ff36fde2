// Setting the press date, and losing it.

import tasks
import /src/main { with_server }
import ./helpers/actions {
  admin, answer, as_asked, hire, holder_json, large, post_passage, quote, set_edition,
  set_press_date, small,
}
import ./helpers/mailbox { queued_jobs }
import ./helpers/set_up { start_book, start_chase, start_with_passage }
import ./helpers/shown { has_press_date, request_field, requests }

with main

test "the press date waits for every holder who is over their limit" {
  with_server(() => {
    (ann, max) = (start_chase(), hire("max", :production_manager))
    _ = ann.post("/books/1/holders", holder_json("picador", 10))
    _ = quote(ann, 10, holder: 2)
    expect set_press_date(max) == 409
    report = max.get("/books/1")
    expect report.int_at("blockers.size") == 1
    expect report.text_at("blockers.0.terms.name") == "Faber"
    expect report.json_at("blockers.0.uncleared_quotation_ids") == "[1]"

    _ = answer(ann, 1, `{"outcome":"refused"}`)
    expect set_press_date(max) == 409 and not has_press_date()
    _ = answer(ann, 1, as_asked)
    expect set_press_date(ann) == 403 and set_press_date(max) == 204
    expect max.get("/books").text_at("items.0.press_date") == "2027-09-01"
    expect max.delete("/books/1/press-date").status() == 204 and not has_press_date()
  })
}

test "a press date may be in the past, but has to be a real day for a real book" {
  with_server(() => {
    expect start_with_passage().delete("/quotations/1").status() == 204
    expect admin().put("/books/1/press-date", `{"date":"1999-01-01"}`).status() == 204
    expect admin().put("/books/1/press-date", `{"date":"2027-02-30"}`).status() == 400
    expect admin().put("/books/9/press-date", `{"date":"2027-09-01"}`).status() == 404
  })
}

test "the press date is lifted when a holder becomes uncleared" {
  cause = each("a quotation", "a lower limit", "a refusal")
  with_server(() => {
    ann = start_chase()
    _ = ann.post("/books/1/holders", holder_json("picador", 10))
    _ = answer(ann, 1, as_asked)
    expect set_press_date(admin()) == 204
    _ = quote(ann, 10, holder: 2)
    expect has_press_date()

    match cause {
      "a quotation" => _ = quote(ann, 1)
      "a lower limit" => _ = ann.patch("/holders/2", `{"word_limit":9}`)
      else => _ = answer(ann, 1, `{"outcome":"refused"}`)
    }

    expect not has_press_date()
    expect ann.get("/books/1").text_at("lifted_press_date") == "2027-09-01"
  })
}

test "a lifted date is shown until the production manager sets or clears the date" {
  is_set_again = each(true, false)
  with_server(() => {
    ann = start_book()
    expect set_press_date(admin()) == 204
    _ = ann.delete("/quotations/{quote(ann, 11)}")
    expect not has_press_date()
    expect ann.get("/books/1").text_at("lifted_press_date") == "2027-09-01"

    if is_set_again {
      expect set_press_date(admin()) == 204
    } else {
      expect admin().delete("/books/1/press-date").status() == 204
    }

    expect has_press_date() == is_set_again
    expect ann.get("/books/1").json_at("lifted_press_date") == "null"
  })
}

test "two editors and the production manager act at once" {
  set_time_limit(5m)
  with_server(() => {
    ann = start_book()
    statuses = simulate(only: [], () => tasks.map_index(3, i => {
      if i == 1 { set_press_date(admin()) } else { post_passage(ann, "wave ".repeat(6)).status() }
    }))

    expect statuses == [201, 204, 201] or statuses == [201, 409, 201]
    expect not has_press_date() and requests() == ["open [1,2]"] and queued_jobs() == 1
  })
}

test "a new edition, a grant and a press date at once never leave the date on too small a grant" {
  set_time_limit(5m)
  with_server(() => {
    ann = start_chase(rights: small)
    statuses = simulate(only: [], () => tasks.map_index(3, i => match i {
      0 => answer(ann, 1, as_asked)
      1 => set_press_date(admin())
      else => set_edition(ann, large)
    }))

    expect statuses == [204, 204, 204] or statuses == [204, 409, 204]
    expect not has_press_date() and queued_jobs() == 1
    expect request_field(1, "rights_granted") == small
    expect request_field(requests().size, "rights_asked") == large
  })
}
