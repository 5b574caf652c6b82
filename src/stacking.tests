import ./helpers/samples { following, pattern_of }
import ./shorthand

fn flags(texts: [Str]) -> List<Flag?> {
  rounds = pattern_of(texts).rounds
  List.filled_by(rounds.size, index => flag(rounds[..=index]))
}

test "the classic flat circle turns into a hexagon" {
  classic = ["6 sc", "6 inc", "(sc, inc) x6", "(2 sc, inc) x6", "(3 sc, inc) x6", "(4 sc, inc) x6"]
  expect flags(classic) == [none, none, none, :stacked(6), :corners(6), :corners(6)]
}

test "a staggered circle isn't flagged" {
  staggered = ["6 sc", "6 inc", "(sc, inc) x6", "(inc, 2 sc) x6", "(3 sc, inc) x6"]
  expect flags(staggered).all(found => found is none)
}

test "either stitch of an increase can be stacked on, and its neighbors can't" {
  expect flags(["4 sc", "sc, inc, 2 sc", each("sc, inc, 3 sc", "2 sc, inc, 2 sc")])[2]
    == :stacked(1)
  expect flags(["4 sc", "sc, inc, 2 sc", "inc, 2 sc, inc, sc"])[2] is none
}

test "a decrease moves the later stitches along" {
  expect flags(["4 sc", "2 sc, inc, sc", "dec, inc, 2 sc"])[2] == :stacked(1)
  expect flags(["5 sc", "dec, inc, 2 sc", "3 sc, inc, sc"])[2] is none
}

test "a plain round ends a stack" {
  expect flags(["2 sc", "sc, inc", "3 sc", "2 sc, inc"])[3] is none
}

test "one corner is flagged as a corner, and the stacks beside it aren't counted" {
  expect flags(["4 sc", "inc, 3 sc", "inc, 3 sc, inc", "inc, 5 sc, inc"])
    == [none, none, :stacked(1), :corners(1)]
}

// The model follows the yarn down from one stitch, by counting from the start of each round.
fn model_height(rounds: [Round], index: Size) -> Int {
  stitches = rounds[rounds.size - 1].stitches
  if stitches[index] != :inc { return 0 }

  below = rounds[rounds.size - 2].stitches
  if not below.has(:sc) and not below.has(:dec) { return 1 }

  hole = index + stitches[..index].count(stitch => stitch == :dec)
  var maker = 0
  while maker + below[..=maker].count(stitch => stitch == :inc) < hole { maker += 1 }
  1 + model_height(rounds[..rounds.size - 1], maker)
}

test "stacks are those that following the yarn finds" (plans: List<List<Stitch>>) {
  var pattern = pattern_of(["5 sc"])
  for plan in plans.first_items(6) {
    available = pattern.available() else panic("it has a ring")
    pattern.add(shorthand.parse(following(plan, available)))

    expected = List.filled_by(
      pattern.rounds[pattern.rounds.size - 1].stitches.size,
      index => min(model_height(pattern.rounds, index), 3),
    )
    expect heights(pattern.rounds).map(height => Int(height)) == expected

    (pairs, corners) =
      (expected.count(height => height == 2), expected.count(height => height == 3))
    match flag(pattern.rounds) {
      none => expect pairs == 0 and corners == 0
      some(:stacked(count)) => expect count == pairs and pairs > 0 and corners == 0
      some(:corners(count)) => expect count == corners and corners > 0
    }
  }
}
