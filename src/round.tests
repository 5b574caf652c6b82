fn run(count: Count, stitch: Stitch) -> Run { Run { stitch, count } }

test "a group is worked as many times as it says" {
  round = Round.new([
    Group { runs: [run(2, :sc), run(1, :inc)], times: 2 },
    Group { runs: [run(1, :dec)] },
  ])
  expect round.stitches == [:sc, :sc, :inc, :sc, :sc, :inc, :dec]
  expect round.uses == 8 and round.makes == 9
  expect round.shorthand() == "(2 sc, inc) x2, dec"
}

test "a round may make 9,999 stitches, and no more" {
  expect Round.new([Group { runs: [run(9_999, :dec)] }]).uses == 19_998
  expect Round.new([Group { runs: [run(5_000, :inc)] }]) fails TooLarge {}
  expect Round.new([Group { runs: [run(9_999, :sc)], times: 9_999 }]) fails TooLarge {}
}
