// Random runs, which compare the server and its letters with the plain model in src/model.tests.

import json
import random
import time
import server/scenarios { Reply, TestClient, checkpoint, day, kill, last_as_reply, set_peer, start }
import /src/main { with_server }
import /src/model
import ./helpers/actions { admin, holder_json, is_counted, set_edition, set_press_date }
import ./helpers/logged { log_rows }
import ./helpers/mailbox { queued_jobs, skip }
import ./helpers/set_up { start_book }
import ./helpers/shown { parse_time }

with main

// ## The model's values, as the server writes them

fn rights_json(rights: model.Rights) -> Text {
  json.object()
    .put("print_run", rights.print_run)
    .put("territories", rights.territories)
    .put("formats", rights.formats)
    .finish()
}

fn rights_text(rights: model.Rights?) -> Text {
  given = rights else return ""
  "print run {given.print_run}; {given.territories.join(", ")}; {given.formats.join(", ")}"
}

fn heading_of(quotation: model.Quotation) -> Text {
  verse = if quotation.lines > 0 {
    "{quotation.lines.with_noun("line", "lines")} of verse, "
  } else {
    ""
  }

  "From {quotation.source} ({verse}{quotation.words.with_noun("word", "words")}):"
}

fn day_zero() -> Moment { parse_time("2027-03-01T00:00:00Z") }

fn answer_cells(request: model.Request) -> Text {
  model.Details { rights, fee, note, credit_line } = request.answer
  cells: List<Text> = [
    request.answered_on.map(days => "{time.date(day_zero() + day * days)}") else "",
    fee.map(amount => "{amount}.00") else "",
    note else "",
    rights_text(rights),
    credit_line else "",
  ]

  cells.join("|")
}

// ## Steps

// Each step is drawn as often as its weight says.
table Step       | weight: Int {
  quote          | 5
  correct        | 5
  cut            | 4
  set_limits     | 2
  set_edition    | 5
  change_address | 3
  answer         | 3
  reissue        | 1
  set_date       | 3
  clear_date     | 1
  pass_days      | 7
  reject_letters | 1
  delay_letters  | 3
  crash          | 1
}

// There are few enough that one often covers another.
fn draw_rights(edit rng: random.Rng) -> model.Rights {
  territories: List<List<Text>> = [["GB"], ["GB", "IE"], ["world"]]
  formats: List<List<Text>> = [["print"], ["ebook", "print"]]
  model.Rights {
    print_run: 3_000 + rng.below(2),
    territories: territories[rng.below(3)],
    formats: formats[rng.below(2)],
  }
}

// Each detail that the outcome allows is given or null, and a text may be empty.
fn draw_details(outcome: model.Status, edit rng: random.Rng) -> model.Details {
  texts: List<Text?> = [none, none, "", "a", "b"]
  note = texts[rng.below(5)]
  if outcome is :refused { return model.Details { note } }
  model.Details {
    rights: if rng.below(3) > 0 { some(draw_rights(edit rng)) } else { none },
    fee: [none, some(0), some(150)][rng.below(3)],
    note,
    credit_line: texts[rng.below(5)],
  }
}

fn answer_at_random(
  editor: TestClient,
  id: Int,
  edit holder: model.Holder,
  today: Int,
  edit rng: random.Rng,
) {
  if holder.requests.is_empty() { return }
  number = max(holder.requests.size - [0, 0, 1, 2][rng.below(4)], 1)
  outcome = [model.Status.granted, :granted, :refused][rng.below(3)]
  given = draw_details(outcome, edit rng)
  body = json.object()
    .put("outcome", outcome.name)
    .put("quotation_ids", holder.requests[number - 1].ids)
    .raw("rights", given.rights.map(rights => rights_json(rights)) else "null")
    .raw("fee", json.encode(given.fee))
    .raw("note", json.encode(given.note))
    .raw("credit_line", json.encode(given.credit_line))
  expect editor.put("/holders/{id}/requests/{number}/answer", body.finish()).status()
    == if holder.answer(number, outcome, given, today) { 204 } else { 409 }
}

// Each field is sent or left out, and may be sent as it already is.
fn correct_at_random(editor: TestClient, edit holder: model.Holder, edit rng: random.Rng) {
  if holder.quotations.is_empty() { return }
  at = rng.below(holder.quotations.size)
  var wanted = copy holder.quotations[at], is_verse = wanted.lines > 0, body = json.object()
  if rng.below(2) == 0 {
    wanted.source = "p. {wanted.id}, note {rng.below(3)}"
    body = body.put("source", wanted.source)
  }

  if rng.below(2) == 0 {
    wanted.words = [1, 4, 11][rng.below(3)]
    body = body.put("text", "wave\n".repeat(wanted.words))
  }

  if rng.below(2) == 0 {
    is_verse = rng.below(2) == 0
    body = body.put("form", if is_verse { "verse" } else { "prose" })
  }

  wanted.lines = if is_verse { wanted.words } else { 0 }
  reply = editor.patch("/quotations/{wanted.id}", body.finish())
  if holder.correct(at, wanted) {
    expect is_counted(reply, wanted.words, wanted.lines, wanted.id)
  } else {
    expect reply.status() == 409
  }
}

fn pass_days(edit book: model.Book, days: Int, relay: model.Relay) {
  (since, first_day) = (checkpoint(), book.today)
  expected = book.pass(days, relay)
  set_peer("smtp", match relay {
    :rejects if not expected.is_empty() => :status(550)
    :puts_off if not expected.is_empty() => :status(451)
    else => :ok
  })

  skip(day * (book.today - first_day))
  if relay is not :accepts { return }

  expect since.outgoing_calls("MAIL").size == expected.size
  for letter in expected {
    sent = last_as_reply(since.outgoing_calls("MAIL {letter.email}"))
    expect sent.header("subject") == letter.subject
    expect sent.body.lines().filter(line => line.starts_with("From p. ")).join("\n")
      == letter.quotations.map(heading_of).join("\n")
    expect (sent.body.lines().first_where(line => line.starts_with("print run")) else "")
      == rights_text(letter.asked)
    expect sent.contains(
      if book.author is some(author) { "\"Tides\" by {author}." } else { "\"Tides\"." }
    )
  }
}

// Takes one of the steps on both the server and the model.
fn take_step(editor: TestClient, steps: [Step], edit book: model.Book, edit rng: random.Rng) {
  id = 1 + rng.below(book.holders.size)
  edit holder = book.holders[id - 1]
  match steps[rng.below(steps.size)] {
    :quote => {
      (words, form) = ([1, 4, 11][rng.below(3)], ["prose", "verse"][rng.below(2)])
      book.last_quotation_id += 1
      source = "p. {book.last_quotation_id}"
      passage = json.object().put("source", source).put("form", form)
      body = passage.put("text", "wave\n".repeat(words)).finish()
      expect editor.post("/holders/{id}/quotations", body).int_at("id") == book.last_quotation_id
      lines = if form == "verse" { words } else { 0 }
      holder.quotations.push(model.Quotation { id: book.last_quotation_id, source, words, lines })
    }
    :correct => correct_at_random(editor, edit holder, edit rng)
    :cut => {
      cut = rng.choice(holder.quotations) else return
      expect editor.delete("/quotations/{cut.id}").status() == 204
      holder.quotations.retain(each => each != cut)
    }
    :set_limits => {
      holder.word_limit = [4, 12, 30][rng.below(3)]
      holder.line_limit = [none, some(4)][rng.below(2)]
      limits = json.object()
        .put("word_limit", holder.word_limit)
        .raw("line_limit", json.encode(holder.line_limit))
      expect editor.patch("/holders/{id}", limits.finish()).status() == 204
    }
    :set_edition => {
      (author, rights) = ("Author {rng.below(100)}", draw_rights(edit rng))
      expect set_edition(editor, rights_json(rights), author) == 204
      book.set_edition(author, rights)
    }
    :change_address => {
      is_lower = holder.email == holder.email.lower_ascii()
      recased = if is_lower { holder.email.upper_ascii() } else { holder.email.lower_ascii() }
      holder.move_to(if rng.below(3) == 0 { recased } else { "x{holder.email}" }, book.today)
      expect editor.patch("/holders/{id}", json.object().put("email", holder.email).finish())
          .status()
        == 204
    }
    :answer => answer_at_random(editor, id, edit holder, book.today, edit rng)
    :reissue => {
      is_pending = (holder.requests.last() else return).is_pending()
      reply = editor.post("/holders/{id}/requests/{holder.requests.size}/reissue", "")
      expect reply.status() == if is_pending { 204 } else { 409 }
      holder.withdraw()
    }
    :set_date => {
      expect set_press_date(admin()) == if book.is_blocked() { 409 } else { 204 }
      if not book.is_blocked() { book.date = :set }
    }
    :clear_date => {
      expect admin().delete("/books/1/press-date").status() == 204
      book.date = :unset
    }
    :pass_days => pass_days(edit book, [1, 5, 9, 30][rng.below(4)], :accepts)
    :reject_letters => pass_days(edit book, 9, :rejects)
    :delay_letters => pass_days(edit book, [1, 9][rng.below(2)], :puts_off)
    :crash => {
      kill()
      start([])
    }
  }
}

// ## Comparing

// Returns a holder's field as the model's day, or none if it's left out.
fn day_at(report: Reply, holder: Str, field: Str) -> Int? {
  if not report.json_at(holder).contains(field) { return none }
  (parse_time(report.text_at("{holder}.{field}")) - day_zero()).seconds() / day.seconds()
}

fn expect_to_match(book: model.Book) {
  report = admin().get("/books/1")
  expect (report.json_at("press_date") != "null") == (book.date is :set)
  expect (report.json_at("lifted_press_date") != "null") == (book.date is :lifted)

  var listed = Map<Text, Int>()
  for at, holder in book.holders {
    list = if holder.uncleared().is_empty() { "other_holders" } else { "blockers" }
    shown = "{list}.{listed.get(list) else 0}"
    listed.increment(list)
    expect report.int_at("{shown}.id") == at + 1
    expect report.text_at("{shown}.standing") == holder.standing()
    expect report.int_at("{shown}.words") == holder.quotations.sum(each => each.words)
    expect report.int_at("{shown}.lines") == holder.quotations.sum(each => each.lines)
    expect report.json_at("{shown}.uncleared_quotation_ids") == json.encode(holder.uncleared())
    expect day_at(report, shown, "letter_overdue_since") == holder.overdue_since(book.today)
    expect report.int_at("{shown}.requests.size") == holder.requests.size
    for index, asked in holder.requests {
      expect report.text_at("{shown}.requests.{index}.status") == asked.status.name
      expect report.json_at("{shown}.requests.{index}.quotation_ids") == json.encode(asked.ids)
      expect report.int_at("{shown}.requests.{index}.sent_at.size") == asked.sent_on.size
    }
  }

  expect queued_jobs()
    == book.holders.count(holder => holder.requests.any(each => each.status is :open))
}

// The log has each quotation's status and source, and each request's rights and answer.
fn expect_log_to_match(book: model.Book) {
  expected = book.holders.flat_map(holder => {
    holder.quotations.map(each => "{holder.status_of(each.id)}|{each.source}||||||")
      + holder.requests.map(
        each => "{each.status.name}||{rights_text(each.asked)}|{answer_cells(each)}"
      )
  })

  logged =
    log_rows().map(row => "{row.status}|{row.source}|{row.rights_asked}|{row.answer_cells()}")
  expect logged == expected
}

// Generated lists are too short to reach a second request or a third chaser, so this draws its own.
test "the server and its letters agree with a plain model" {
  set_time_limit(5m)
  var rng = random.new(each(0..12))
  has_editions = each(false, true)
  steps = Step.all
    .filter(step => has_editions or step is not :set_edition)
    .flat_map(step => List.filled(step.weight, step))

  with_server(() => {
    ann = start_book()
    _ = ann.post("/books/1/holders", holder_json("picador", 10))
    emails: List<Text> = ["faber@example.com", "picador@example.com"]
    var book = model.Book { holders: emails.map(email => model.Holder { email, word_limit: 10 }) }
    for _ in 0..90 {
      take_step(ann, steps, edit book, edit rng)
      book.update()
      expect_to_match(book)
      expect_log_to_match(book)
    }
  })
}
