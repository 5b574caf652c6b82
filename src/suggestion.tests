import ./helpers/samples { pattern_of }
import ./shorthand
import ./stacking

fn suggested(below: Str, makes: Count) -> Text {
  round_after([shorthand.parse(below).round], makes).shorthand()
}

test "a suggestion is written in groups" {
  expect first_round(6).shorthand() == "6 sc" and suggested("6 sc", 12) == "6 inc"
  expect suggested("18 sc", 18) == "18 sc" and suggested("18 sc", 9) == "9 dec"
  expect suggested("18 sc", 24) == "(2 sc, inc) x6" and suggested("24 sc", 18) == "(2 sc, dec) x6"
  expect suggested("37 sc", 43) == "6 sc, (inc, 5 sc) x5, inc"
  expect suggested("40 sc", 46) == "(6 sc, inc, 6 sc, inc, 5 sc, inc) x2"
}

test "shaping goes halfway between the shaping below" {
  expect suggested("(3 sc, inc) x6", 36) == "(sc, inc, 3 sc) x6"
  expect suggested("(5 sc, dec) x4", 20) == "(2 sc, dec, 2 sc) x4"
}

test "a suggested flat circle never stacks" {
  var pattern = pattern_of(["6 sc"])
  for number in 2..=20 {
    round = round_after(pattern.rounds, 6 * number)
    pattern.add(shorthand.Entry { round })
    expect stacking.flag(pattern.rounds) is none
  }
}

test "where every even round stacks, the suggestion stays even and stacks the fewest" {
  var pattern = pattern_of(["12 sc", "(sc, inc) x6"])
  pattern.add(shorthand.Entry { round: round_after(pattern.rounds, 23) })
  expect stacking.flag(pattern.rounds) == :stacked(3)
}

fn stacks(below: Round, above: Round) -> Int {
  stacking.heights([below, above]).count(height => height > 1)
}

test "no other starting point would stack fewer increases" (plan: List<Stitch>, extra: u8) {
  below = written([Stitch.sc] + plan.first_items(30))
  chosen = round_after([below], below.makes + 1 + extra % below.makes)
  for start in 0..chosen.stitches.size {
    turned = written(chosen.stitches[start..] + chosen.stitches[..start])
    expect stacks(below, chosen) <= stacks(below, turned)
  }
}

// How many decreases of `above` take in a stitch that a decrease of `below` made.
fn stacked_decreases(below: Round, above: [Stitch]) -> Int {
  makers = below.stitches.flat_map(stitch => [stitch].repeat(stitch.makes))
  var found = 0, used = 0
  for stitch in above {
    if stitch is :dec and makers[used..used + 2].has(:dec) { found += 1 }
    used += stitch.uses
  }

  found
}

test "no other starting point would stack fewer decreases" (plan: List<Stitch>, fewer: u8) {
  below = written([Stitch.sc, Stitch.sc] + plan.first_items(30))
  chosen = round_after([below], below.makes - 1 - fewer % (below.makes / 2)).stitches
  for start in 0..chosen.size {
    turned = chosen[start..] + chosen[..start]
    expect stacked_decreases(below, chosen) <= stacked_decreases(below, turned)
  }
}

test "every suggestion up to 60 stitches reads back from its shorthand" {
  for uses in 1..=60 {
    below = round_after([first_round(uses - uses / 7)], uses)
    for makes in uses.ceil_div(2)..=2 * uses {
      round = round_after([below], makes)
      expect shorthand.parse(round.shorthand()).round.stitches == round.stitches
    }
  }
}
