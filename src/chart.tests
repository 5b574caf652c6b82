import ./samples { pattern_of }

test "stacked increases line up, and decreases are marked" {
  rounds = pattern_of(["4 sc", "(sc, inc) x2", "(2 sc, inc) x2", "dec, 6 sc"]).rounds
  var frame = Frame.new((13, 3))
  draw(edit frame, rounds)
  expect frame.text().lines() == [" 4 ^·········", " 3 ···V····V·", " 2 ···v····v·"]
}
