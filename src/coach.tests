import ./helpers/samples { measured_target }
import ./jar
import ./pattern_file

// A round that Tab chooses, or one that changes the count by this much, if any round can.
type Change = Int where -9 <= it <= 9
type Step = follow | stray(Change)
type Steps = List<Step> where it.size <= 12

fn top_count(app: App) -> Int { app.pattern.available() else 0 }

// Returns whether a round was added.
fn work(edit app: App, step: Step) -> Bool {
  if step is :stray(change) { app.set_draft("{max(top_count(app) + change, 1)}") }
  app.suggest()
  is_offered = app.complaint is none
  if is_offered { app.submit() }
  app.set_draft("")
  is_offered
}

// A stitch is a centimeter wide, and a round is as tall.
const centimeter_gauge = "10 sts, 10 rnds per 10 cm"

type Stitches = Int where 6 <= it <= 40
type Quarters = Int where 24 <= it <= 160
type Tenths = Int where 1 <= it <= 20

test "My jar is finished once a round is high enough and fits the rim, and Tab gets it there" (
  body: Stitches,
  mouth: Quarters,
  shoulder: Tenths,
  earlier: Steps,
  later: Steps,
) {
  rim = F64(20 + shoulder) / 10.0
  var app = App {
    target: measured_target(
      centimeter_gauge,
      "{body} at 0, {body} at 2, {F64(mouth) / 4.0} at {rim}",
    ),
  }

  var is_finished = false
  for step in earlier + List.filled(40, Step.follow) + later {
    if not work(edit app, step) { continue }
    count = top_count(app)
    is_high_enough = wall.top(app.pattern.rounds).height >= F64(6 * (15 + shoulder)) / 10.0

    // Two and a half stitches would round to three.
    if is_high_enough and (4 * count - mouth).abs() < 10 { is_finished = true }
    expect pattern_file.write(app.design()).contains("Fasten off.") == is_finished
    expect on_shape(app).text.starts_with("To follow the outline") == not is_finished
    if is_high_enough and not is_finished {
      expect app.aim() == ((mouth + 2) / 4).clamp(count - 6, min(count + 6, 2 * count))
    }
  }

  expect is_finished
}

test "the verdict counts the rounds that lie smooth, and are near the outline or spread its base" (
  fixed: jar.Jar?,
  tube: Stitches,
  steps: Steps,
) {
  var app = App {
    target: if fixed is some(chosen) {
      :fixed(chosen, none)
    } else {
      measured_target(centimeter_gauge, "{tube} at 0, {tube} at 4")
    },
  }

  for step in steps + List.filled(60, Step.follow) { _ = work(edit app, step) }

  var fitting = 0, below = 0
  for edge in wall.edges(app.pattern.rounds) {
    needed = if fixed is some(chosen) { chosen.outline().count_at(edge.height) } else { F64(tube) }
    is_near = (F64(edge.count) - needed).abs() < 2.5
    spreads_base = edge.height == 0.0 and edge.count > below and F64(edge.count) < needed
    if (edge.count - below).abs() <= 6 and (is_near or spreads_base) { fitting += 1 }
    below = edge.count
  }

  said = on_shape(app)
  expect said.text.starts_with("It has {fitting} of {app.pattern.rounds.size} rounds")
  if fitting < app.pattern.rounds.size { expect said.tone == :warning }
}
