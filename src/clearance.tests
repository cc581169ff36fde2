const day = 24h
const start = Moment.epoch()

// Returns a holder whose first letter went at `start`.
fn asked_holder() -> Holder {
  var holder = Holder {
    id: 1,
    book_id: 1,
    terms: Terms { name: "Faber", email: "faber@example.com", word_limit: 10 },
    quotations: Map.of_pairs([(1, Extent { words: 11, lines: 0 })]),
  }

  holder.settle()
  holder.hand_over(holder.letter(), start)
  holder
}

fn Holder.letter(self) -> Letter { @next_letter() else panic("a request is open") }

test "a chaser can't go early, even if the clock is set back" {
  var holder = asked_holder()
  expect holder.hand_over(holder.letter(), start + each(-day, 0s, day * 7 - 1ms)) fails _
  holder.hand_over(holder.letter(), start + day * 7)
}

test "two servers can't both send one chaser" {
  var holder = asked_holder()
  letter = holder.letter()
  holder.hand_over(letter, start + day * 7)
  expect holder.hand_over(letter, start + day * 100) fails _
}

test "only the letter that the relay didn't take is taken back" {
  var holder = asked_holder()
  holder.hand_over(holder.letter(), start + day * 7)
  holder.take_back(start + day * 8)
  expect holder.requests[0].sent_at.size == 2
  holder.take_back(start + day * 7)
  expect holder == asked_holder()
}

test "a letter that the relay didn't take is taken back, even if its request has since ended" {
  var holder = asked_holder()
  holder.hand_over(holder.letter(), start + day * 7)
  if each(true, false) {
    holder.apply(stored => stored.reissue(1), unsent: none, delay_ends_at: start)
  } else {
    holder.apply(
      stored => stored.answer(1, Answer { outcome: :granted }, start),
      unsent: none,
      delay_ends_at: start,
    )
  }

  holder.apply(_ => {}, unsent: start + day * 7, delay_ends_at: start)
  expect holder.requests[0].sent_at == [start]
}

test "a bounce from an old address doesn't stop the letters to a new one" {
  var holder = asked_holder()
  letter = holder.letter()
  holder.set_terms(Terms { ..holder.terms, email: "rights@faber.example" })
  holder.bounce(letter)
  expect holder.standing() == :awaiting_answer
}

fn edition_by(author: Str, print_run: Int) -> Edition {
  wanted =
    json.object().put("print_run", print_run).put("territories", ["GB"]).put("formats", ["print"])
  json.decode<Edition>(json.object().put("author", author).object("rights", wanted).finish())
}

// The ledger loads the holder with the new edition, and applies an empty change.
fn Holder.move_to_edition(edit self, edition: Edition) {
  @edition = edition
  @apply(_ => {}, unsent: none, delay_ends_at: start)
}

test "a letter that was written before the edition changed doesn't go" {
  var holder = asked_holder()
  holder.move_to_edition(edition_by("Anon", 3_000))
  letter = holder.letter()
  holder.move_to_edition(each(edition_by("Ann Ward", 3_000), edition_by("Anon", 2_000)))
  expect holder.hand_over(letter, start) fails _
  holder.hand_over(holder.letter(), start)
}

test "a request follows the edition again if its only letter is taken back" {
  var holder = asked_holder()
  (larger, smaller) = (edition_by("Anon", 3_000), edition_by("Anon", 2_000))
  holder.move_to_edition(larger)
  holder.hand_over(holder.letter(), start + day)
  holder.move_to_edition(smaller)
  expect holder.requests[1].rights_asked == larger.rights
  holder.apply(_ => {}, unsent: start + day, delay_ends_at: start)
  expect holder.requests.size == 2 and holder.requests[1].rights_asked == smaller.rights
}

test "a letter is overdue after an hour, and again if the relay doesn't take it" {
  var holder = asked_holder()
  due = start + day
  holder.apply(stored => stored.reissue(1), unsent: none, delay_ends_at: due)
  expect holder.letter_overdue_since(due + each(-day, 0s, 1h)) is none
  expect holder.letter_overdue_since(due + 1h + 1ms) == due

  tried = due + 2h
  holder.hand_over(holder.letter(), tried)
  expect holder.letter_overdue_since(tried) is none
  holder.apply(_ => {}, unsent: tried, delay_ends_at: tried + 10m)
  expect holder.letter_overdue_since(tried) == due
}
