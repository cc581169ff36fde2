test "a word is a run of letters and digits" {
  expect words("") == 0 and words(" … -- ' ") == 0
  expect words("It was 1984, in room 101b.") == 6
  expect words("3.14 and/or snake_case") == 6
  expect words("Война и мир") == 3 and words("٣ كتب") == 2
}

test "an apostrophe or a hyphen between letters doesn't split a word" {
  joiner = each("'", "’", "-", "\u{2010}", "\u{2011}", "\u{ad}")
  expect words("rock{joiner}n{joiner}roll") == 1
  expect words("{joiner}tis the dogs{joiner} day") == 4
  expect words("well{joiner}{joiner}then") == 2
  expect words("COVID{joiner}19") == 2 and words("1990{joiner}s") == 2
}

expect words("yes—no–maybe") == 3

test "each ASCII character is part of a word, joins two, or parts them" {
  byte = u8(each(0..128))
  c = Char(byte)
  is_in_word = c is 'a'..='z' | 'A'..='Z' | '0'..='9'
  expect words("{c}") == if is_in_word { 1 } else { 0 }
  expect words("1{c}2") == if is_in_word { 1 } else { 2 }
  expect words("a{c}b") == if is_in_word or c is '\'' | '-' { 1 } else { 2 }
  expect lines("a{c}b") == if byte is 10..=13 { 2 } else { 1 }
}

test "an accent is part of its letter, however it's typed" {
  expect words("résumé") == 1 and words("re\u{301}sume\u{301}") == 1
  expect words("cafe\u{301}-bar") == 1
  expect words("हिन्दी भाषा") == 2
}

test "joining two passages with a space adds their words" (first: Text, second: Text) {
  expect words("{first} {second}") == words(first) + words(second)
}

test "only lines with a word count" {
  end = each("\n", "\r\n", "\r", "\u{b}", "\u{85}", "\u{2028}", "\u{2029}")
  expect lines("Tyger Tyger,{end}burning bright{end}{end}* * *{end}In the forests{end}") == 3
  expect lines("one line") == 1 and lines(end) == 0
}

test "joining two passages with a line break adds their lines" (first: Text, second: Text) {
  expect lines("{first}\n{second}") == lines(first) + lines(second)
}
