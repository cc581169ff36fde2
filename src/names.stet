// Tells whether two names are the same holder's.

import unicode

// Names have the same key if they read the same. Pasted text often differs from typed text in its
// quotes, dashes and spaces, or has characters that can't be seen.
pub fn key(name: Str) -> Text {
  var typed = ""
  for c in name.chars {
    if not unicode.is_default_ignorable(c) { typed.push_char(as_typed(c)) }
  }

  unicode.name_key(unicode.words(typed).join(" "))
}

fn as_typed(c: Char) -> Char {
  match c {
    '‘' | '’' | 'ʼ' => '\''
    '“' | '”' => '"'
    else => if unicode.category(c) is :dash_punctuation { '-' } else { c }
  }
}
