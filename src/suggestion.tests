import ./samples { pattern_of }
import ./shorthand
import ./stacking

fn suggested(below: Str, makes: Count) -> Text {
  round_after(shorthand.parse(below).round, makes).shorthand()
}

test "a suggestion is written in groups" {
  expect first_round(6).shorthand() == "6 sc" and suggested("6 sc", 12) == "6 inc"
  expect suggested("18 sc", 18) == "18 sc" and suggested("18 sc", 9) == "9 dec"
  expect suggested("18 sc", 24) == "(2 sc, inc) x6" and suggested("24 sc", 18) == "(2 sc, dec) x6"
  expect suggested("37 sc", 43) == "6 sc, (inc, 5 sc) x5, inc"
  expect suggested("40 sc", 46) == "(6 sc, inc, 6 sc, inc, 5 sc, inc) x2"
}

test "shaping goes halfway between the shaping below" {
  expect suggested("(3 sc, inc) x6", 36) == "(sc, inc, 3 sc) x6"
  expect suggested("(5 sc, dec) x4", 20) == "(2 sc, dec, 2 sc) x4"
}

test "a suggested flat circle never stacks" {
  var pattern = pattern_of(["6 sc"])
  for number in 2..=20 {
    round = round_after(pattern.rounds[number - 2], 6 * number)
    pattern.add(shorthand.Entry { round })
    expect stacking.flag(pattern.rounds) is none
  }
}

test "every suggestion up to 60 stitches reads back from its shorthand" {
  for uses in 1..=60 {
    below = round_after(first_round(uses - uses / 7), uses)
    for makes in uses.ceil_div(2)..=2 * uses {
      round = round_after(below, makes)
      expect shorthand.parse(round.shorthand()).round.stitches == round.stitches
    }
  }
}
