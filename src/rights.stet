// The rights that an edition needs, that a request asks for, and that a grant gives.

import json { Json }

type PrintRun = Int where 1 <= it <= 100_000_000
type Territory = Text where it == "world" or is_code(it), "must be two capitals, or world"

// These are in alphabetical order, which is how they're shown.
type Format = audio | ebook | print

fn is_code(text: Str) -> Bool { text.size == 2 and text.bytes.all(c => c is 'A'..='Z') }

type Territories = List<Territory>
  where not it.is_empty() and (it.all(each => each == "world") or it.all(each => each != "world")),
    "must be some codes, or world alone"

type Formats = List<Format> where not it.is_empty(), "can't be empty"

// Rights as JSON has them, in a body or in a column.
pub data WrittenRights { print_run: PrintRun, territories: Territories, formats: Formats }
pub WrittenRights is Json

// Each of a book's requests has rights, and they can list 676 codes. So the lists are kept as bits,
// which are small and quick to compare. `codes` has a row for each first letter, with a bit for
// each second letter.
pub type Rights { print_run: PrintRun, is_world: Bool, codes: [u32; 26], formats: [Bool; 3] }
pub Rights is Equal

pub Rights is StandIn {
  As = json.AsText<WrittenRights>
  is_lossless = true

  fn stand_in(self) -> json.AsText<WrittenRights> {
    json.AsText(WrittenRights {
      print_run: @print_run,
      territories: @territories(),
      formats: @format_list(),
    })
  }

  fn from_stand_in(take text: json.AsText<WrittenRights>) -> Rights? {
    written = text.value
    var rights = Rights {
      print_run: written.print_run,
      is_world: false,
      codes: [0; 26],
      formats: [false; 3],
    }

    for territory in written.territories {
      match territory.bytes {
        [first, second] => rights.codes[first - 'A'] |= u32(1) << (second - 'A')
        else => rights.is_world = true
      }
    }

    for format in written.formats { rights.formats[Int(format)] = true }
    rights
  }
}

fn Rights.has_code(self, first: Int, second: Int) -> Bool { ((@codes[first] >> second) & 1) == 1 }

fn Rights.territories(self) -> List<Territory> {
  if @is_world { return ["world"] }
  var codes = List<Territory>()
  for first, row in @codes {
    if row == 0 { continue }
    for second in 0..26 {
      if @has_code(first, second) {
        codes.push("{Char('A' + u8(first))}{Char('A' + u8(second))}")
      }
    }
  }

  codes
}

fn Rights.format_list(self) -> List<Format> { Format.all.filter(format => @formats[Int(format)]) }

pub Rights is Shown {
  fn text(self) -> Text {
    formats = @format_list().map(format => format.name)
    "print run {@print_run}; {@territories().join(", ")}; {formats.join(", ")}"
  }
}

spec fn Rights.includes(self, other: Rights) -> Bool {
  @print_run >= other.print_run
    and (@is_world or not other.is_world)
    and (@is_world or every first in 0..26, second in 0..32 {
      @has_code(first, second) or not other.has_code(first, second)
    })
    and every at in 0..3 { @formats[at] or not other.formats[at] }
}

// Whether `held` is enough for `needed`. Rights are absent where a book had no edition.
pub fn covers(held: Rights?, needed: Rights?) -> Bool {
  claim result == match (held, needed) {
    (_, none) => true
    (none, some(_)) => false
    (some(given), some(wanted)) => given.includes(wanted)
  }

  wanted = needed else return true
  given = held else return false
  given.print_run >= wanted.print_run
    and (given.is_world or (not wanted.is_world and given.has_codes_of(wanted)))
    and Format.all.all(format => given.formats[Int(format)] or not wanted.formats[Int(format)])
}

fn Rights.has_codes_of(self, other: Rights) -> Bool {
  for first, row in other.codes {
    if (@codes[first] & row) != row { return false }
  }

  true
}

type Author = Text where it.char_count() <= 200 and not it.is_blank(), "must be 1 to 200 characters"

pub data Edition { author: Author, rights: Rights }
pub Edition is Json
