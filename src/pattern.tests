import ./helpers/samples { pattern_of }

test "rounds that use exactly the last round's stitches are accepted" {
  pattern = pattern_of(["6 sc in mr", "6 inc (12)", "(sc, inc) x6", "(4 sc, dec) x3", "15 sc"])
  expect pattern.rounds.map(round => round.makes) == [6, 12, 18, 15, 15]
}

test "one stitch too few or too many is refused" {
  expect pattern_of(["6 sc", "5 inc"]) fails Refusal.wrong_use(5, 6)
  expect pattern_of(["6 sc", "sc, 3 dec"]) fails Refusal.wrong_use(7, 6)
  expect pattern_of(["sc", "dec"]) fails Refusal.wrong_use(2, 1)
}

test "it's what a round uses that has to match, and not what it makes" {
  expect pattern_of(["6 sc", "3 inc"]) fails Refusal.wrong_use(3, 6)
}

test "only the first round goes into the ring, and it's plain" {
  expect pattern_of([each("6 inc", "5 sc, dec")]) fails Refusal.shaping_in_ring
  expect pattern_of(["6 sc", "6 sc in ring"]) fails Refusal.ring_after_start
}

test "a count that the learner gives has to be right" {
  expect pattern_of(["6 sc", "6 inc (6)"]) fails Refusal.wrong_count(6, 12)
}

test "a refusal says how far out the round is" {
  expect Refusal.wrong_use(1, 6).message()
    == "That uses 1 stitch, but the last round made 6: 5 left over."
  expect Refusal.wrong_use(8, 6).message()
    == "That uses 8 stitches, but the last round made 6: 2 too many."
}
