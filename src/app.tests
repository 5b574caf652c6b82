// How `App.suggest` reads a count and chooses a round. Its key is in features/suggesting.tests.
import ./coach
import ./helpers/samples { Plan, following, pattern_of }
import ./round { Stitch }

type Leading = Int where 10 <= it <= 999
type Thousands = Int where 0 <= it <= 999

fn after_tab(draft: Str) -> App {
  var app = App { draft }
  app.suggest()
  app
}

// How many of the last round's increases are corners, and how many are stacked at all.
fn corners_and_stacks(rounds: [Round]) -> (Int, Int) {
  heights = stacking.heights(rounds)
  (heights.count(height => height >= 3), heights.count(height => height >= 2))
}

// Every way to put this many increases among `size` stitches, so that each stretch has its share.
// It tries both stitches in each place, and doesn't use src/spread.stet.
fn even_rounds(size: Int, increases: Int) -> List<List<Stitch>> {
  var starts: List<List<Stitch>> = [[]]
  for length in 1..=size {
    starts = starts.flat_map(start => [start + [Stitch.sc], start + [Stitch.inc]])
    for stretch in 1..=length {
      starts.retain(start => {
        found = start.last_items(stretch).count(stitch => stitch is :inc)
        stretch * increases / size <= found <= (stretch * increases).ceil_div(size)
      })
    }
  }

  starts
}

test "Tab makes every count that a round can have, with or without its comma" {
  for count in 1..=9_999 {
    for draft in ["{count}", count.with_commas()] {
      expect after_tab(draft).draft == if count == 1 { "sc" } else { "{count} sc" }
    }
  }
}

test "a count is a count however large it is" (
  first: Leading,
  last: Thousands,
  middle: List<Thousands>,
) {
  groups = ["{first}"] + (middle + [last]).map(group => group.zero_pad(3))
  draft = groups.join(each("", ","))
  expect coach.status(App { draft }).text.ends_with("a round that makes {draft}.")
  expect after_tab(draft)
    == App { draft, complaint: "This round can only make from 1 to 9,999 stitches." }
}

test "digits with a comma anywhere else aren't a count" {
  draft =
    each("8,", ",8", ",008", "1,0", "1,00", "1,0000", "1000,000", "1,,000", "1, 000", "+8", ",")
  expect after_tab(draft).draft == "6 sc"
}

test "no even round has fewer corners than Tab's, or as many with fewer stacks" (plans: [Plan; 3]) {
  var app = App { pattern: pattern_of(["5 sc"]) }
  for plan in plans {
    stitches = plan.map(is_plain => if is_plain { Stitch.sc } else { Stitch.inc })
    app.set_draft(following(stitches, app.pattern.available() else panic("it has a ring")))
    app.submit()
  }

  available = app.pattern.available() else panic("it has a ring")
  for count in available + 1..=2 * available {
    app.set_draft("{count}")
    app.suggest()
    choices = even_rounds(available, count - available)
    expect choices.has(shorthand.parse(app.draft).round.stitches)
    found = corners_and_stacks(app.rounds_with_draft())
    for stitches in choices {
      other = shorthand.parse(following(stitches, available)).round
      expect found <= corners_and_stacks(app.pattern.rounds + [other])
    }
  }
}
