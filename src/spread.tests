fn chart(uses: Count, makes: Count, phase: Size = 0) -> Text {
  spread(uses, makes, phase)
    .map(stitch => if stitch is :sc { "." } else { "{stitch.name[..1]}" })
    .join("")
}

test "shaping that divides the round exactly repeats exactly" {
  expect chart(9, 12) == "..i..i..i" and chart(12, 9) == "..d..d..d"
  expect chart(3, 6) == "iii" and chart(6, 3) == "ddd" and chart(3, 3) == "..."
}

test "the longer gaps are spread out too" { expect chart(10, 14) == "..i.i..i.i" }

test "a phase starts the same arrangement elsewhere" {
  expect chart(9, 12, phase: 3) == ".i..i..i." and chart(9, 12, phase: 8) == "i..i..i.."
}

test "no stretch has two more shaping stitches than another as long, even across the join" {
  for uses in 1..=24 {
    for makes in uses.ceil_div(2)..=2 * uses {
      once = spread(uses, makes, (uses * 7) % size(uses, makes))
      twice = once + once
      for length in 1..=once.size {
        counts =
          List.filled_by(once.size, at => twice[at..at + length].count(stitch => stitch != :sc))
        expect counts.all(one => counts.all(other => one - other <= 1))
      }
    }
  }
}
