// Postgres's own rule on the press date, tried by writes that go around the server.

import sql { Statement }
import server/db { Db }
import server/scenarios { write }
import server/test_db
import /src/main { with_server }
import /src/request { Status }
import ./helpers/actions {
  admin, answer, as_asked, edition_json, holder_json, large, post_passage, quote, set_edition,
  set_press_date, small,
}
import ./helpers/set_up { start_book, start_chase }

with main

// Has the database alone judge some writes, as it would a faulty build's or another program's.
fn commits(writes: [Statement]) -> Bool {
  with db.Pool = db.new_pool(), Db = test_db.of_scene() {
    db.transaction(tx => {
      for write in writes { tx.execute(write) }
    }) catch e {
      expect "{e.detail()}".contains("press_date_is_cleared")
      return false
    }
  }

  true
}

fn new_request(holder: Int, number: Int, status: Status, ids: [Int]) -> Statement {
  answered_at = if status is :granted | :refused { some(Moment.epoch()) } else { none }
  """
    insert into request (holder_id, number, status, quotation_ids, answered_at)
    values ({holder}, {number}, {status}, array[{ids}]::bigint[], {answered_at})
    """
}

// Holder 1's quotations, 1 and 2, come to 10 words and 4 lines. Neither another holder's grant of
// them nor an uncleared holder in another book should make any difference.
fn start_verse_book() {
  ann = start_book()
  _ = post_passage(ann, "a b\nc d\ne f", "verse")
  _ = post_passage(ann, "g h i j", "verse")
  _ = ann.post("/books/1/holders", holder_json("picador", 0))
  _ = ann.post("/books", `{"title":"Rivers"}`)
  _ = ann.post("/books/2/holders", holder_json("virago", 0))
  _ = post_passage(ann, "k", "verse", holder: 3)
  expect commits([new_request(2, 1, :granted, [1, 2])])
}

test "the database itself refuses a press date for an uncleared book" {
  with_server(() => {
    ann = start_book()
    _ = quote(ann, 10)
    with db.Pool = db.new_pool(), Db = test_db.of_scene() {
      db.transaction(tx => tx.execute("update book set press_date = '2027-09-01'"))
      expect db.transaction(tx => tx.execute("update holder set word_limit = 9")) fails _
      _ = quote(ann, 1)
      expect db.transaction(tx => tx.execute("update book set press_date = '2027-09-01'")) fails _
    }
  })
}

test "the database judges a press date by both limits, and by every grant and refusal" {
  limits: List<(Int, Int?, Bool)> = [(10, none, false), (10, 4, false), (9, 4, true), (10, 3, true)]
  (word_limit, line_limit, is_over) = limits[each(0..limits.size)]
  lists: List<List<Int>> = [[1], [2], [1, 2]]
  with_server(() => {
    start_verse_book()
    for first in [Status.withdrawn, :granted, :refused] {
      for second in Status.all {
        for (first_ids, second_ids) in lists.flat_map(a => lists.map(b => (copy a, copy b))) {
          is_cleared = [1, 2].all(id => {
            said = [(first, first_ids.has(id)), (second, second_ids.has(id))]
            said.has((:granted, true)) and not said.has((:refused, true))
          })

          is_accepted = commits([
            "delete from request where holder_id = 1",
            new_request(1, 1, first, first_ids),
            new_request(1, 2, second, second_ids),
            "update holder set word_limit = {word_limit}, line_limit = {line_limit} where id = 1",
            "update book set press_date = '2027-09-01' where id = 1",
          ])

          expect is_accepted == (is_cleared or not is_over)
        }
      }
    }
  })
}

test "once a book has a press date, the database refuses each write that would unclear it" {
  with_server(() => {
    start_verse_book()
    expect set_press_date(admin()) == 204
    expect not commits(["update holder set line_limit = 3 where id = 1"])
    expect not commits(["update quotation set words = 7 where id = 1"])
    expect not commits(["update holder set book_id = 1 where id = 3"])

    expect commits([new_request(1, 1, :granted, [1, 2])])
    expect commits(["update holder set line_limit = 3 where id = 1"])
    expect not commits([new_request(1, 2, :refused, [2])])
    expect not commits(["update request set status = 'refused' where holder_id = 1"])
    expect not commits(["update request set quotation_ids = array[1] where holder_id = 1"])
    expect not commits(["delete from request where holder_id = 1"])
    expect not commits([
      """
        insert into quotation (holder_id, source, form, text, words, lines)
        values (1, 'The Sea', 'prose', 'wave', 1, 0)
        """,
    ])
  })
}

// Each is listed with the positions of those that it covers.
fn sample_rights() -> List<(Text?, List<Int>)> {
  [
    (none, [0]),
    (small, [0, 1, 2]),
    (small.replace(`"GB","IE"`, `"IE"`), [0, 2]),
    (small.replace("3000", "20000"), [0, 1, 2, 3]),
    (small.replace(`"print"`, `"audio"`), [0, 4]),
    (large, [0, 1, 2, 5, 6]),
    (large.replace(`"world"`, `"GB","IE","US"`), [0, 1, 2, 6]),
  ]
}

test "the database judges a press date by the edition, and by what was granted and refused" {
  samples = sample_rights()
  edition_at = each(0..samples.size)
  stored = samples[edition_at].0.map(rights => edition_json(rights))
  with_server(() => {
    start_verse_book()
    for (granted, covered) in samples {
      for refused_at, (refused, _) in samples {
        for status in [Status.refused, :withdrawn] {
          is_accepted = commits([
            "delete from request where holder_id = 1",
            new_request(1, 1, :granted, [1, 2]),
            new_request(1, 2, status, [2]),
            "update request set rights_granted = {granted}::text::jsonb where holder_id = 1 and number = 1",
            "update request set rights_asked = {refused}::text::jsonb where holder_id = 1 and number = 2",
            "update holder set word_limit = 9 where id = 1",
            "update book set edition = {stored}::text::jsonb, press_date = '2027-09-01' where id = 1",
          ])

          is_overridden = status is :refused and covered.has(refused_at)
          expect is_accepted == (covered.has(edition_at) and not is_overridden)
        }
      }
    }
  })
}

test "once a book has a press date, the database refuses a larger edition or a smaller grant" {
  with_server(() => {
    ann = start_chase(rights: small)
    _ = (answer(ann, 1, as_asked), set_edition(ann, large))
    _ = (answer(ann, 2, `{"outcome":"refused","quotation_ids":[1]}`), set_edition(ann, small))
    expect set_press_date(admin()) == 204
    expect not commits(["update book set edition = {edition_json(large)}::text::jsonb"])
    expect not commits(["update request set rights_granted = null"])
    expect not commits(["update request set rights_asked = {small}::text::jsonb where number = 2"])
  })
}
