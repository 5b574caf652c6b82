// Patterns, jars and text that the tests share.
import ../measurements { Gauge, Measurement, Measurements, Number, Positive }
import ../pattern { Pattern }
import ../round { Stitch }
import ../shorthand
import ../target { Target }
import ../wall { Edge }

pub fn pattern_of(rounds: [Str]) -> Pattern {
  var pattern = Pattern.new()
  for text in rounds { pattern.add(shorthand.parse(text)) }
  pattern
}

// The shorthand for a round that uses `available` stitches. It works the plan until that or the
// round runs out, and then finishes the round plain.
pub fn following(plan: [Stitch], available: Int) -> Text {
  var names = List<Text>(), left = available
  for stitch in plan {
    if stitch.uses > left { break }
    names.push("{stitch.name}")
    left -= stitch.uses
  }

  if left > 0 { names.push("{left} sc") }
  names.join(", ")
}

// Whether each stitch is plain or an increase. With no decreases, stacks are common.
pub type Plan = List<Bool> where it.size <= 8

pub fn edge_at(count: Size, rounds: F64) -> Edge {
  Edge { count, height: rounds * wall.round_height }
}

pub table Space | text: Str {
  plain         | " "
  no_break      | "\u{a0}"
  narrow        | "\u{202f}"
}

// The text with these spaces, in turn, in place of its own.
pub fn respaced(text: Str, spaces: [Space; 3]) -> Text {
  var changed = ""
  for index, part in text.split(' ').list() {
    if index > 0 { changed.add(spaces[index % spaces.size].text) }
    changed.add(part)
  }

  changed
}

pub const tin_gauge = "20 sts, 24 rnds per 10 cm"
pub const tin_profile = "24 at 0, 24 at 10"

// The tin, with a mouth half as wide. Its shoulder is less than half a round high.
pub const flask_profile = "24 at 0, 24 at 10, 12 at 10.2"

pub fn tin() -> Measurements { measurements.parse(tin_gauge, tin_profile) }

pub const tin_file = """
  Crochet a Jar by Numbers: My jar

  sc: one single crochet. inc: two in the same stitch. dec: two stitches joined into one.
  The number that ends a round is how many stitches it makes.

  Gauge: 20 sts, 24 rnds per 10 cm
  Around at each height: 24 at 0, 24 at 10

  Rnd 1: 6 sc in a magic ring (6)

  """

pub const ring = "Rnd 1: 6 sc in a magic ring (6)"

pub const tin_base = tin_file + """
  Rnd 2: 6 inc (12)
  Rnd 3: (sc, inc) x6 (18)
  Rnd 4: (inc, 2 sc) x6 (24)
  Rnd 5: (3 sc, inc) x6 (30)
  Rnd 6: (sc, inc, 3 sc) x6 (36)
  Rnd 7: (5 sc, inc) x6 (42)
  Rnd 8: (2 sc, inc, 4 sc) x6 (48)

  """

pub const finished_tin = "{tin_base}Rnds 9-32: 48 sc (48)\n\nFasten off.\n"

pub const inch_gauge = "16 sts, 18 rnds per 4 in"
pub const inch_jar = "9 at 0, 10.5 at 0.5, 10.5 at 3.5, 8.25 at 4.25, 8.25 at 5"

// A stitch is half a centimeter wide, and a round is as tall.
pub const square_gauge = "20 sts, 20 rnds per 10 cm"

// In that gauge, its shoulder turns in from 60 stitches at 20 rounds to 18 stitches at 20.4.
pub const bottle = "30 at 0, 30 at 10, 9 at 10.2, 9 at 14"

pub fn measured_target(gauge: Str, profile: Str) -> Target {
  :mine(measurements.parse(gauge, profile))
}

type Percent = Int where 0 <= it <= 100
type Shares = List<(Percent, u16)> where 1 <= it.size <= 11

// Any jar that the form accepts, as shares of the ranges that its gauge allows. Each level has a
// width, and a height above the one below. Small heights are common, and make sharp shoulders.
pub data AnyJar { gauge: Gauge, base: Percent, levels: Shares }

// It's none if no jar can be measured in the gauge.
pub fn AnyJar.measurements(self) -> Measurements? {
  (narrowest, widest) = try lengths_within(@gauge.length, @gauge.stitches, 6, 300)
  (lowest, highest) = try lengths_within(@gauge.length, @gauge.rounds, 1, 200)

  var sizes: List<(Int, Int)> = [(@base, 0)], height = 0
  for index, (width, rise) in @levels {
    if height == highest { break }
    height = min(height + 1 + rise * highest / 2_000, highest)
    if index == @levels.size - 1 { height = max(height, lowest) }
    sizes.push((width, height))
  }

  profile = sizes.map(((width, level)) => Measurement {
    around: Number.units(narrowest + (widest - narrowest) * width / 100),
    height: Number.units(level),
  })

  Measurements.new(@gauge, profile)
}

// The shortest and longest lengths, in hundredths, that take this many stitches or rounds.
fn lengths_within(length: Positive, rate: Positive, fewest: Int, most: Int) -> (Int, Int)? {
  shortest = (100 * fewest * length.units).ceil_div(rate.units)
  longest = min(100 * most * length.units / rate.units, 99_999)
  if shortest <= longest { (shortest, longest) } else { none }
}
