// Decides what becomes of one try at sending a letter. letters.stet acts on that.

import error { Verdict }

// A relay may put a letter off for ever, so after this many tries, which take about half a day,
// it counts as rejected.
const max_tries = 24

// A try records its letter as sent just before the relay gets the last line. This says how far that
// got, and the time that the letter was given.
pub type Recording =
  // The try ended sooner, as when the relay is down or refuses the address.
  | not_reached
  // The letter was out of date or the database failed, so we dropped it. It may be on record even
  // so, if only the reply to the commit was lost.
  | failed(Moment)
  // The letter is on record, and the relay was free to take it.
  | saved(Moment)

pub type Outcome =
  // The relay took the letter, or had all of it and didn't reply. Only this counts as sent.
  | may_have_gone
  // The request is undeliverable.
  | rejected
  // The letter is tried again, after a longer wait each time.
  | put_off(Verdict<Text>)
  // The queue also counts the tries that found the relay down. Starting afresh keeps an outage from
  // using up the later half, which are an hour apart.
  | long_outage

pub fn outcome(verdict: Verdict<Text>, recording: Recording, earlier_tries: Int) -> Outcome {
  match verdict {
    :done(_) | :outcome_unknown(_) => :may_have_gone

    // We dropped the letter ourselves, so the verdict says nothing of the address.
    _ if recording is :failed(_) => :put_off(verdict)
    :give_up(_, _) => :rejected
    :retry(_) => if earlier_tries >= max_tries - 1 { :rejected } else { :put_off(verdict) }
    :busy(_) => if earlier_tries >= max_tries / 2 { :long_outage } else { :put_off(verdict) }
  }
}
