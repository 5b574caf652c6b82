// Helpers that the tests share.
import ./pattern { Pattern }
import ./round { Stitch }
import ./shorthand

pub fn pattern_of(rounds: [Str]) -> Pattern {
  var pattern = Pattern.new()
  for text in rounds { pattern.add(shorthand.parse(text)) }
  pattern
}

// The shorthand for a round that uses `available` stitches. It works the plan until that or the
// round runs out, and then finishes the round plain.
pub fn following(plan: [Stitch], available: Int) -> Text {
  var names = List<Text>(), left = available
  for stitch in plan {
    if stitch.uses > left { break }
    names.push("{stitch.name}")
    left -= stitch.uses
  }

  if left > 0 { names.push("{left} sc") }
  names.join(", ")
}

pub table Space | text: Str {
  plain         | " "
  no_break      | "\u{a0}"
  narrow        | "\u{202f}"
}

// The text with these spaces, in turn, in place of its own.
pub fn respaced(text: Str, spaces: [Space; 3]) -> Text {
  var changed = ""
  for index, part in text.split(' ').list() {
    if index > 0 { changed.add(spaces[index % spaces.size].text) }
    changed.add(part)
  }

  changed
}
