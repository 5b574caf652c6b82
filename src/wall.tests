import ./helpers/samples { pattern_of }

fn heights(rounds: [Str]) -> List<Text> {
  edges(pattern_of(rounds).rounds).map(edge => edge.height.to_fixed(1))
}

test "six increases lie flat, none climb straight up, and three do some of each" {
  expect heights(["6 sc", "6 inc", "12 sc", "(3 sc, inc) x3"]) == ["0.0", "0.0", "6.0", "11.2"]
}

test "decreases climb as increases do" {
  expect heights(["18 sc", "(4 sc, dec) x3", "(dec) x6, 3 sc"]) == ["0.0", "5.2", "5.2"]
}

test "the slope follows the change in the count" {
  expect [7, 6, 5, 1, 0].map(slope) == [:ruffled, :flat_out, :outward, :outward, :upright]
  expect [-1, -5, -6, -7].map(slope) == [:inward, :inward, :flat_in, :puckered]
}
