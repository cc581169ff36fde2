import random

fn all_codes() -> List<Text> {
  letters = "ABCDEFGHIJKLMNOPQRSTUVWXYZ".char_list()
  letters.flat_map(first => letters.map(second => "{first}{second}"))
}

// Rights as a client would send them.
data Sent is Json { print_run: Int, territories: List<Text>, formats: List<Text> }

fn Sent.parsed(self) -> Rights { json.decode<Rights>(json.encode(self)) }

fn draw(edit rng: random.Rng) -> Sent {
  codes: List<Text> = ["AA", "AZ", "GB", "ZZ"]
  listed = List.filled_by(1 + rng.below(5), _ => copy codes[rng.below(4)])
  Sent {
    print_run: 1 + rng.below(2),
    territories: if rng.below(4) == 0 { ["world"] } else { listed },
    formats: List.filled_by(1 + rng.below(4), _ => Text(Format.all[rng.below(3)].name)),
  }
}

test "rights cover others as their lists say" {
  var rng = random.new(1)
  for _ in 0..2_000 {
    (held, needed) = (draw(edit rng), draw(edit rng))
    expect covers(held.parsed(), needed.parsed())
      == (held.print_run >= needed.print_run
        and needed.territories.all(
          each => held.territories.has(each) or held.territories.has("world")
        )
        and needed.formats.all(each => held.formats.has(each)))
  }
}

test "no list of codes covers the world, and absent rights cover only absent rights" {
  everywhere = Sent { print_run: 1, territories: all_codes(), formats: ["print"] }
  world = Sent { ..everywhere, territories: ["world"] }.parsed()
  expect covers(world, everywhere.parsed()) and not covers(everywhere.parsed(), world)
  expect covers(world, none) and covers(none, none) and not covers(none, world)
}

test "every code is kept, and they're shown in order" {
  sent = Sent { print_run: 1, territories: all_codes(), formats: ["audio", "ebook", "print"] }
  var shuffled = Sent { ..sent, territories: all_codes() + all_codes() }, rng = random.new(1)
  rng.shuffle(edit shuffled.territories)
  shuffled.formats.reverse()
  expect json.encode(shuffled.parsed()) == json.encode(sent)

  for code in all_codes() {
    alone = Sent { ..sent, territories: [code] }
    expect json.encode(alone.parsed()) == json.encode(alone)
  }
}
