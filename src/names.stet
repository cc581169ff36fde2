// Tells whether two names are the same holder's.

import unicode

// Names have the same key if they have the same letters and digits in the same order, ignoring
// case, width and the accents of Latin and Greek letters.
pub fn key(name: Str) -> Text {
  var kept = "", keeps_accents = false
  for c in folded(name).chars {
    category = unicode.category(c)
    if category is :nonspacing_mark | :spacing_mark | :enclosing_mark {
      // A mark with no script of its own belongs to the character before it.
      if keeps_accents or unicode.script(c) is not :inherited | :common { kept.push_char(c) }
      continue
    }

    // Unicode calls the apostrophe ʼ a letter.
    is_letter = unicode.is_letter(c) and c != 'ʼ'
    if is_letter or category is :decimal_number | :letter_number | :other_number {
      kept.push_char(if c == 'ı' { 'i' } else { c })
    }

    keeps_accents = is_letter and not is_latin_or_greek(c)
  }

  kept
}

// The range is that of modifier letters such as ʾ, which Unicode gives no script.
fn is_latin_or_greek(letter: Char) -> Bool {
  unicode.script(letter) is :latin | :greek or letter is '\u{2b0}'..='\u{2ff}'
}

// Returns the name in one case and width, with each mark apart from its letter, and a dot for each
// space, punctuation mark or symbol.
fn folded(name: Str) -> Text {
  // Symbols go first, since NFKD would turn one such as ™ into letters.
  var visible = ""
  for c in name.chars {
    if unicode.is_default_ignorable(c) { continue }
    visible.push_char(if c.is_space() or unicode.is_punctuation_or_symbol(c) { '.' } else { c })
  }

  // NFKD gives a capital for ℍ, and puts a space before some forms of the Arabic marks.
  unicode.fold_full(unicode.nfkd(unicode.name_key(visible))).replace(" ", "")
}
