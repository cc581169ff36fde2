fn chars_of(property: Str) -> List<Char> {
  ends = unicode.property_ranges(property) else panic("it's a property")
  var found = List<Char>()
  for at in 0..ends.size by 2 {
    for code in ends[at]..=ends[at + 1] {
      if Char.of(u32(code)) is some(c) { found.push(c) }
    }
  }

  found
}

fn expect_same(first: Str, second: Str) { expect (first, key(first)) == (first, key(second)) }

// A mark is treated by what it follows, so characters are tried after each of these.
const stems: List<Text> = ["a", "ω", "я", "カ", "7", "я-"]

test "no space, punctuation, symbol or invisible character counts" {
  stem = stems[each(0..stems.size)]
  for c in chars_of(each("White_Space", "P", "S", "Cc", "Cf", "Default_Ignorable_Code_Point")) {
    expect_same("{c}{stem}{c}b{c}", "{stem}b")
    expect_same(unicode.nfd("{stem}{c}b"), "{stem}b")
  }
}

test "neither case counts, nor whether a letter is typed with its mark or before it" {
  stem = stems[each(0..stems.size)]
  for c in chars_of(each("Cased", "Katakana", "Devanagari", "Hebrew", "Arabic")) {
    name = "{stem}{c}"
    for other in [unicode.upper(name), unicode.lower(name), unicode.nfd(name), unicode.nfc(name)] {
      expect_same(name, other)
    }
  }
}

test "full or half width doesn't count" {
  stem = stems[each(0..stems.size)]
  for code in 0xff01..=0xffee {
    name = "{stem}{Char.of(u32(code)) else panic("it's a character")}"
    expect_same(name, unicode.nfkc(name))
  }
}

test "no accent of a Latin or Greek letter counts" {
  for c in chars_of(each("Latin", "Greek")).filter(unicode.is_letter) {
    for accent in "\u{301}\u{308}\u{313}\u{327}".chars { expect_same("{c}{accent}", "{c}") }
  }

  // U+0345 is the Greek iota subscript, whose capital is a letter.
  for accent in chars_of("Inherited").filter(c => c != '\u{345}') {
    expect_same("e{accent}\u{301}α{accent}", "eα")
  }
}

test "every letter and number counts, and so does a mark of another script" {
  for c in chars_of(each("L", "N", "M")) {
    if unicode.is_default_ignorable(c) or c == '\u{2bc}' { continue }
    expect (c, key("क{c}")) != (c, key("क"))
  }
}

// The rule of older builds.
fn as_it_reads(name: Str) -> Text {
  var typed = ""
  for c in name.char_list().filter(each => not unicode.is_default_ignorable(each)) {
    typed.push_char(match c {
      '‘' | '’' | 'ʼ' => '\''
      '“' | '”' => '"'
      else => if unicode.category(c) is :dash_punctuation { '-' } else { c }
    })
  }

  unicode.name_key(unicode.words(typed).join(" "))
}

test "names that clashed in an older build still clash" {
  awkward = "aİıŉẞᾼΣЙｶﾞ1ʼ’´≠™― \u{200d}\u{3164}\u{301}\u{323}\u{345}\u{93e}".char_list()
  first = awkward[each(0..awkward.size)]
  for second in awkward {
    for third in awkward {
      name = "{first}{second}{third}"
      expect_same(name, as_it_reads(name))
    }
  }
}

// These are the limits that README.md gives.
expect key("Müller") == key("Muller") and key("Müller") != key("Mueller")
expect key("C++") == key("C") and key("!!!") == key("???")
expect key("Søren") != key("Soren") and key("Łukasz") != key("Lukasz")
expect key("Ёлка") != key("Елка") and key("Hawai\u{2bb}i") != key("Hawaii")
