// Measures a passage in words and lines.

import unicode

// A joiner is an apostrophe or a hyphen.
type Kind = letter | digit | joiner | other

// Returns none for a combining mark, such as an accent or a Devanagari vowel sign, which is part of
// the character before it.
fn kind_of(c: Char) -> Kind? {
  if unicode.is_letter(c) { return :letter }
  if unicode.is_digit(c) { return :digit }

  // The last three are the hyphen, the non-breaking hyphen and the soft hyphen. A dash isn't one.
  if c is '\'' | '’' | '-' | '\u{2010}' | '\u{2011}' | '\u{ad}' { return :joiner }
  if unicode.category(c) is :nonspacing_mark | :spacing_mark | :enclosing_mark { return none }
  :other
}

spec fn is_in_word(kinds: [Kind], at: Int) -> Bool {
  kinds.get(at) is some(:letter | :digit)
    or (kinds.get(at) is some(:joiner)
      and kinds.get(at - 1) is some(:letter)
      and kinds.get(at + 1) is some(:letter))
}

// How many maximal runs begin before `end`.
spec fn runs_before(kinds: [Kind], end: Int) -> Int {
  if end <= 0 { return 0 }
  begins_run = is_in_word(kinds, end - 1) and not is_in_word(kinds, end - 2)
  runs_before(kinds, end - 1) + if begins_run { 1 } else { 0 }
}

fn count_runs(kinds: [Kind]) -> Size {
  claim result == runs_before(kinds, kinds.size)

  var runs = 0, last = Kind.other, before_last = Kind.other
  for at, kind in kinds {
    // These two are all that's needed to tell whether a run begins here.
    invariant last == (kinds.get(at - 1) else :other)
    invariant before_last == (kinds.get(at - 2) else :other)

    is_joined = before_last is :letter and last is :joiner and kind is :letter
    if kind is :letter | :digit and last is :joiner | :other and not is_joined { runs += 1 }
    before_last = last
    last = kind
  }

  runs
}

pub fn words(text: Str) -> Size {
  spec kinds = text.char_list().filter_map(c => kind_of(c))
  claim result == runs_before(kinds, kinds.size)

  count_runs(text.char_list().filter_map(kind_of))
}

// Counts the lines that have a word, so not those that only part stanzas or mark an omission.
pub fn lines(text: Str) -> Size {
  unicode.split_where(text, is_line_break).count(line => words(line) > 0)
}

fn is_line_break(c: Char) -> Bool { c is '\n'..='\r' | '\u{85}' | '\u{2028}' | '\u{2029}' }
