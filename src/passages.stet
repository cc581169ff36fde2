// What's quoted, and how large it is.

import json { Json }
import sql { Row }
import ./counting

pub type Form = prose | verse
pub Form is Json
pub Form is Row

type Source = Text where it.char_count() <= 500 and not it.is_blank(), "must be 1 to 500 characters"
type Quoted = Text where it.size <= 200_000 and not it.is_blank(), "must be 1 to 200,000 bytes"

pub data Passage { source: Source, form: Form, text: Quoted }
pub Passage is Json
pub Passage is Row

// A quotation's size. Prose has no lines.
pub data Extent { words: Size, lines: Size }
pub Extent is Row

pub fn Passage.measure(self) -> Extent {
  lines = match @form {
    :prose => 0
    :verse => counting.lines(@text)
  }

  Extent { words: counting.words(@text), lines }
}

// A quotation with only the start of its text.
pub data Excerpt {
  id: Int,
  source: Text,
  form: Form,
  words: Int,
  lines: Int,
  opening: Text,
  has_more: Bool,
}

pub Excerpt is Row

pub fn Excerpt.shown(self) -> Text {
  if @has_more { "{@opening} […]" } else { @opening }
}
