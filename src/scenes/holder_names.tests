// No two of a book's holders have the same name. src/names.tests tries each kind of character.

import json
import random
import sql
import tasks
import unicode
import server/scenarios { TestClient }
import /src/main { OlderBuild, with_server, with_upgrade }
import ./helpers/actions { admin, hire, holder_json }
import ./helpers/set_up { start_book }

with main

fn add_named(editor: TestClient, name: Str) -> Int {
  terms = json.object().put("name", name).put("email", "rights@example.com").put("word_limit", 10)
  editor.post("/books/1/holders", terms.finish()).status()
}

fn rename(editor: TestClient, id: Int, name: Str) -> Int {
  editor.patch("/holders/{id}", json.object().put("name", name).finish()).status()
}

// ## Adding and renaming

test "a holder can't be entered twice in one book" {
  with_server(() => {
    ann = start_book()
    expect ann.post("/books/1/holders", holder_json("FABER", 10)).status() == 409
    id = ann.post("/books/1/holders", holder_json("picador", 10)).int_at("id")
    expect ann.patch("/holders/{id}", `{"name":"Faber "}`).status() == 409
    _ = ann.post("/books", `{"title":"Rivers"}`)
    expect ann.post("/books/2/holders", holder_json("faber", 10)).status() == 201
  })
}

test "a name that can't be stored is refused for that, even if it's taken" {
  with_server(() => {
    ann = start_book()
    expect add_named(ann, "Picador") == 201
    expect add_named(ann, "Faber\u{0}") == 400 and rename(ann, 2, "Faber\u{0}") == 400
  })
}

test "a pasted name doesn't give a holder a second limit" {
  with_server(() => {
    ann = start_book()
    expect add_named(ann, "O'Reilly Media") == 201
    expect add_named(ann, "O’Reilly\u{a0}Media") == 409
  })
}

test "other quotation marks, capitals or widths don't give a holder a second limit" {
  (first, second) = each(
    (`Verlag "Volk und Welt"`, "Verlag „Volk und Welt“"),
    (`Éditions "Seuil"`, "EDITIONS « SEUIL »"),
    ("Yapı Kredi", "YAPI KREDİ"),
    ("Εκδόσεις Άγρα", "ΕΚΔΟΣΕΙΣ ΑΓΡΑ"),
    ("ＮＨＫ出版", "NHK出版"),
    ("O'Reilly", "O´Reilly"),
    ("O'Reilly", "O\u{2bc}Reilly"),
    ("WW Norton", "W. W. Norton"),
    ("W. W. Norton", "WW Norton"),
    ("Straße", "STRASSE"),
  )

  with_server(() => {
    ann = start_book()
    expect add_named(ann, first) == 201
    expect add_named(ann, second) == 409 and rename(ann, 1, second) == 409
    expect rename(ann, 2, second) == 204 and ann.get("/holders/2").text_at("terms.name") == second
  })
}

test "another letter, digit or mark makes another holder" {
  with_server(() => {
    ann = start_book()
    for (first, second) in [
      ("Müller", "Möller"),
      ("Studio 1", "Studio 2"),
      ("ガク", "カク"),
      ("कमल", "कमाल"),
      ("Faber & Faber", "Faber and Faber"),
    ] {
      expect add_named(ann, first) == 201 and add_named(ann, second) == 201
    }
  })
}

// Returns the first and last character of each range that Unicode gives this property.
fn samples_of(property: Str) -> List<Char> {
  ends = unicode.property_ranges(property) else panic("it's a property")
  ends.filter_map(code => Char.of(u32(code)))
}

test "two names are one holder's if they have the same letters, and not otherwise" {
  name: Str = "\"Zoë\" O'Neil-Roy"
  var same: List<Text> = ["“ZOE\u{308}” o’neil-roy", "\"Zoë\" O‘Neil-Roy", "\"Zoë\" OʼNeil-Roy"]
  for space in samples_of("White_Space") {
    same.push(name.replace(" ", "{space}"))
    same.push("{space}{name.replace(" ", " {space}")}{space}")
  }

  for hidden in samples_of("Default_Ignorable_Code_Point") {
    same.push("{hidden} {name.replace("ë", "e{hidden}\u{308}")} {hidden}")
  }

  for dash in samples_of("Dash_Punctuation") { same.push(name.replace("-", "{dash}")) }
  for (old_part, new_part) in [("ë", "e"), (" ", ""), ("'", ""), ("-", " ")] {
    same.push(name.replace(old_part, new_part))
  }

  with_server(() => {
    ann = start_book()
    expect add_named(ann, name) == 201
    for other in same {
      expect (other, add_named(ann, other)) == (other, 409)
      expect ann.patch("/holders/1", json.object().put("name", other).finish()).status() == 409
    }

    for (old_part, new_part) in [("ë", ""), ("Neil", "Niel"), ("-", "2"), ("Roy", "Ray")] {
      expect add_named(ann, name.replace(old_part, new_part)) == 201
    }
  })
}

test "of several editors who add or rename to one name at once, only one gets it" {
  set_time_limit(5m)
  with_server(() => {
    ann = start_book()
    statuses = simulate(only: [], () => tasks.map_index(3, i => match i {
      0 => add_named(ann, "Virago")
      1 => rename(ann, 1, "virago")
      else => add_named(ann, "VIRAGO")
    }))

    expect statuses == [201, 409, 409] or statuses == [409, 204, 409] or statuses == [409, 409, 201]
  })
}

// ## Names from older builds

// Upgrades a book that had these holders on that build. Each has a quotation and a grant.
fn with_older_holders(build: OlderBuild, rows: Sql, scene: fn()) {
  grants: Sql = """
    insert into quotation (holder_id, source, form, text, words, lines)
    select id, 'The Sea', 'prose', 'a b c d e f', 6, 0 from holder order by id;
    insert into request (holder_id, number, quotation_ids, status, answered_at)
    select id, 1, array[id], 'granted', now() from holder
    """

  with_upgrade(build, ["insert into book (title) values ('Tides')", rows, grants], scene)
}

// Holder 1 is Penguin, and holders 2 and 3 have these two names, which are now the same.
fn expect_older_names_to_work(twins: [Str]) {
  ann = hire("ann", :editor)
  for id in 1..=3 {
    expect ann.get("/holders/{id}").text_at("standing") == "cleared"
  }

  expect add_named(ann, "Penguin ― Viking") == 409 and add_named(ann, twins[0]) == 409
  expect rename(ann, 1, "Viking") == 204
  for at, name in twins {
    terms = json.object().put("name", name).put("email", "new@example.com")
    expect ann.patch("/holders/{at + 2}", terms.finish()).status() == 204
    expect rename(ann, at + 2, twins[1 - at]) == 409
  }

  (first, second) = each((2, 3), (3, 2))
  expect rename(ann, first, "Safari") == 204
  expect add_named(ann, twins[0]) == 409 and rename(ann, first, twins[first - 2]) == 409
  expect rename(ann, second, "Tim") == 204 and add_named(ann, twins[0]) == 201
}

test "a name that an older build stored is still found, even if it was stored twice" {
  rows: Sql = """
    insert into book (title) values ('Tides');
    insert into holder (book_id, name, name_key, email, word_limit)
    select 1, name, name, 'rights@example.com', 10 from unnest(array[
      '“o’reilly”\u{a0} me\u{ad}dia–x \u{200e}', 'faber  co', 'faber co', 'a  b', 'a\u{a0}b']) name
    """

  with_upgrade(:before_rekey_holder_names, [rows], () => {
    for name in ["\"O'Reilly\" Media-X", "Faber Co", "A B"] {
      expect add_named(admin(), name) == 409
    }

    for id in 1..=5 {
      expect admin().patch("/holders/{id}", `{"word_limit":9}`).status() == 204
    }
  })
}

test "holders whose names were only compared by case keep them, and can be renamed" {
  rows: Sql = """
    insert into holder (book_id, name, name_key, email, word_limit) values
      (1, 'Penguin ― Viking', 'penguin ― viking', 'rights@example.com', 5),
      (1, 'O’Reilly', 'o’reilly', 'rights@example.com', 5),
      (1, 'O''Reilly', 'o''reilly', 'rights@example.com', 5)
    """

  with_older_holders(:before_rekey_holder_names, rows, () => expect_older_names_to_work([
    "O’Reilly", "O'Reilly",
  ]))
}

test "holders whose names differ only by Turkish capitals both stay after an upgrade" {
  rows: Sql = """
    insert into holder (book_id, name, name_key, email, word_limit) values
      (1, 'Penguin ― Viking', 'penguin - viking', 'rights@example.com', 5),
      (1, 'Yapı Kredi', 'yapı kredi', 'rights@example.com', 5),
      (1, 'YAPI KREDİ', 'yapi kredi\u{307}', 'rights@example.com', 5)
    """

  with_older_holders(:before_retire_name_key, rows, () => expect_older_names_to_work([
    "Yapı Kredi", "YAPI KREDİ",
  ]))
}

// These names are the same just when they begin with the same letter. The stored keys are any that
// another rule might have given, including another holder's.
test "a name is taken exactly when another holder has it, whatever key an older build stored" {
  var rng = random.new(each(0..6))
  spellings: List<Text> = ["A-B", "a―b", "C'D", "c’d", "E", "e", "F", "f", "G", "g", "H", "h"]
  rows: Sql = """
    insert into holder (book_id, name, name_key, email, word_limit)
    select 1, name, key, 'rights@example.com', 5
    from unnest(array['A-B', 'a―b', 'c’d', 'E'], array['a-b', 'a―b', 'e', 'f']) stored (name, key)
    """

  build = each(OlderBuild.before_rekey_holder_names, OlderBuild.before_retire_name_key)
  with_older_holders(build, rows, () => {
    var held: List<Text> = ["A-B", "a―b", "c’d", "E"]
    for _ in 0..30 {
      (at, name) = (rng.below(held.size + 1), spellings[rng.below(spellings.size)])
      is_kept = held.get(at) == some(name)
      var others = copy held
      if at < held.size { _ = others.remove(at) }
      is_free = is_kept or others.all(other => other.lower_ascii()[0] != name.lower_ascii()[0])
      if at == held.size {
        expect add_named(admin(), name) == if is_free { 201 } else { 409 }
        if is_free { held.push(name) }
      } else {
        id = admin().get("/books/1").int_at("other_holders.{at}.id")
        expect rename(admin(), id, name) == if is_free { 204 } else { 409 }
        if is_free { held[at] = name }
      }

      report = admin().get("/books/1")
      expect held == List.filled_by(report.int_at("other_holders.size"), index => {
        report.text_at("other_holders.{index}.terms.name")
      })
    }
  })
}
