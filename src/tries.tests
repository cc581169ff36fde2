fn why() -> error.Error { error.conflict("the relay's reason") }

const saved = Recording.saved(Moment.epoch())
const dropped = Recording.failed(Moment.epoch())

test "a letter that the relay took, or had and didn't answer, may have gone" {
  verdicts: List<Verdict<Text>> = [:done("ok"), :outcome_unknown(why())]
  for verdict in verdicts {
    expect outcome(verdict, saved, each(0, 23)) is :may_have_gone
  }
}

test "a letter is rejected by the relay's refusal, or when its 24th try is put off" {
  recording = each(Recording.not_reached, saved)
  expect outcome(:give_up(why(), none), recording, 0) is :rejected
  expect outcome(:retry(why()), recording, 22) is :put_off(:retry(_))
  expect outcome(:retry(why()), recording, 23) is :rejected
}

test "an outage never uses more than 12 tries" {
  expect outcome(:busy(why()), :not_reached, 11) is :put_off(:busy(_))
  expect outcome(:busy(why()), :not_reached, each(12, 23)) is :long_outage
}

test "a letter that we dropped ourselves is only put off" {
  verdicts: List<Verdict<Text>> = [:retry(why()), :busy(why()), :give_up(why(), none)]
  for verdict in verdicts { expect outcome(verdict, dropped, each(0, 23)) is :put_off(_) }
}
