import ./round { Count, can_make }
import ./samples { pattern_of }
import ./suggestion

const small_pot = """
  Crochet a Jar by Numbers: Jam jar

  sc: one single crochet. inc: two in the same stitch. dec: two stitches joined into one.
  The number that ends a round is how many stitches it makes.

  Rnd 1: 6 sc in a magic ring (6)
  Rnd 2: 6 inc (12)
  Rnd 3: (sc, inc) x6 (18)
  Rnd 4: 2 sc, (dec, 3 sc) x3, sc (15)

  """

fn small_design() -> Design {
  rounds = ["sc 6", "inc x6", "[sc inc]*6", "2sc,(dec,3sc)x3,sc"]
  Design { jar: :jam_jar, pattern: pattern_of(rounds) }
}

test "each round is written with its count" { expect write(small_design()) == small_pot }

test "a pattern that reaches the rim is fastened off" {
  design = Design { pattern: pattern_of(List.filled(17, "30 sc")) }
  expect write(design).ends_with("Rnd 17: 30 sc (30)\n\nFasten off.\n")
  expect read(write(design)) == design
}

test "a round that's added by hand after the ending is kept, and other words there are refused" {
  finished = write(Design { pattern: pattern_of(List.filled(17, "30 sc")) })
  expect write(read("{finished}Rnd 18: dec x15\n"))
    .ends_with("Rnd 17: 30 sc (30)\nRnd 18: 15 dec (15)\n\nFasten off.\n")
  expect read("{finished}Weave in the ends.\n") fails BadLine { number: 25, .. }
}

test "a pattern reads back, even after an editor has changed its line ends" {
  text = each(small_pot, small_pot.replace("\n", " \r\n"), "\u{feff}{small_pot}\n\n")
  expect read(text) == small_design()
  expect read("\n") == Design {}
}

test "a file that's been changed for the worse is refused, with its line" {
  expect read("eggs\nflour") fails BadLine { number: 1, .. }
  expect read(small_pot.replace("(12)", "(13)")) fails BadLine {
    number: 7,
    reason: "You counted 13, but that round makes 12.",
  }

  expect read(small_pot.replace("6 inc (12)", "6 sc")) fails BadLine { number: 8, .. }
  expect read(small_pot.replace("6 inc", "6 dc")) fails BadLine { number: 7, .. }
  expect read("{small_pot}Use blue yarn.") fails BadLine {
    number: 10,
    reason: "It should begin with \"Rnd 5:\".",
  }
}

type Change = Int where -9 <= it <= 9

test "any pattern shows its counts and reads back" (jar: Jar, changes: List<Change>) {
  var pattern = pattern_of(["9 sc"]), counts: List<Int> = [9]
  for change in changes.first_items(25) {
    below = pattern.rounds[pattern.rounds.size - 1]
    if not can_make(below.makes, below.makes + change) { continue }
    pattern.add(shorthand.Entry {
      round: suggestion.round_after(pattern.rounds, below.makes + change),
    })

    counts.push(below.makes + change)
  }

  text = write(Design { jar, pattern })
  shown = text.lines()
    .filter(line => line.starts_with("Rnd"))
    .map(line => "{line.words().last() else ""}")
  expect shown == counts.map(count => "({count})")
  expect write(read(text)) == text
}
