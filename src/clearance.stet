// The rules for one rights holder in one book.

import json { Json }
import maps
import smtp
import sql { Row }

type Name = Text where it.char_count() <= 200 and not it.is_blank(), "must be 1 to 200 characters"
type Email = Text where smtp.Address.parse_international(it) is not none, "must be an email address"

// A limit is the most that may be quoted without permission.
pub data Terms { name: Name, email: Email, word_limit: Size, line_limit: Size? = none }
pub Terms is Json
pub Terms is Row

// A quotation's size. Prose has no lines.
pub data Extent { words: Size, lines: Size }
pub Extent is Row

pub data Holder { id: Int, terms: Terms, quotations: Map<Int, Extent> = Map() }

pub fn Holder.words(self) -> i128 { maps.sum(@quotations, quotation => quotation.words) }
pub fn Holder.lines(self) -> i128 { maps.sum(@quotations, quotation => quotation.lines) }

pub fn Holder.is_over_limit(self) -> Bool {
  claim result
    == (@quotations.values().sum(quotation => quotation.words) > @terms.word_limit
      or (@terms.line_limit is some(limit)
        and @quotations.values().sum(quotation => quotation.lines) > limit))

  @words() > @terms.word_limit or (@terms.line_limit is some(limit) and @lines() > limit)
}
