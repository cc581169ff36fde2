import random

fn all_codes() -> List<Text> {
  letters = "ABCDEFGHIJKLMNOPQRSTUVWXYZ".char_list()
  letters.flat_map(first => letters.map(second => "{first}{second}"))
}

// Rights as a client would send them.
data Sent is Json { print_run: Int, territories: List<Text>, formats: List<Text> }

fn Sent.parsed(self) -> Rights { json.decode<Rights>(json.encode(self)) }

test "every code is kept, and they're shown in order" {
  sent = Sent { print_run: 1, territories: all_codes(), formats: ["audio", "ebook", "print"] }
  var shuffled = Sent { ..sent, territories: all_codes() + all_codes() }, rng = random.new(1)
  rng.shuffle(edit shuffled.territories)
  shuffled.formats.reverse()
  expect json.encode(shuffled.parsed()) == json.encode(sent)

  for code in all_codes() {
    alone = Sent { ..sent, territories: [code] }
    expect json.encode(alone.parsed()) == json.encode(alone)
  }
}
