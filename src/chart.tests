import ./helpers/samples { pattern_of }

test "stacked increases line up, and decreases are marked" {
  rounds = pattern_of(["4 sc", "(sc, inc) x2", "(2 sc, inc) x2", "dec, 6 sc"]).rounds
  var frame = Frame.new((13, 3))
  draw(edit frame, rounds)
  expect frame.text().lines() == [" 4 ^·········", " 3 ···V····V·", " 2 ···v····v·"]
}

// The marks of the newest round, in a chart that's this wide.
fn marks(rounds: [Str], width: Int) -> List<(Text, Style)> {
  var frame = Frame.new((3 + width, 1))
  draw(edit frame, pattern_of(rounds).rounds)
  frame.runs()[0]
    .filter(run => run.style != muted and not run.text.is_blank())
    .map(run => (run.text, run.style))
}

test "a corner has its own color, and no lower mark hides it" {
  rounds = ["4 sc", "inc, 3 sc", "inc, 3 sc, inc", "inc, 2 sc, dec, sc, inc"]
  expect marks(rounds, 16).filter(((glyph, _)) => glyph == "V")
    == [("V", corner_style), ("V", stacked_style)]
  expect marks(rounds, 1) == [("V", corner_style)]
}
