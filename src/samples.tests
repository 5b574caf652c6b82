// Helpers that the tests share.
import ./pattern { Pattern }
import ./shorthand

pub fn pattern_of(rounds: [Str]) -> Pattern {
  var pattern = Pattern.new()
  for text in rounds { pattern.add(shorthand.parse(text)) }
  pattern
}
