import ./measurements
import ./pattern_file

// A round that Tab chooses, or one that changes the count by this much, if any round can.
type Change = Int where -9 <= it <= 9
type Step = follow | stray(Change)
type Steps = List<Step> where it.size <= 12

fn top_count(app: App) -> Int { app.pattern.available() else 0 }

// Returns whether a round was added.
fn work(edit app: App, step: Step) -> Bool {
  if step is :stray(change) { app.set_draft("{max(top_count(app) + change, 1)}") }
  app.suggest()
  is_offered = app.complaint is none
  if is_offered { app.submit() }
  app.set_draft("")
  is_offered
}

// A stitch is a centimeter wide, and a round is as tall.
fn measured(profile: Str) -> Target {
  :mine(measurements.parse("10 sts, 10 rnds per 10 cm", profile))
}

type Stitches = Int where 6 <= it <= 40
type Quarters = Int where 24 <= it <= 160
type Tenths = Int where 1 <= it <= 20

test "My jar is finished once a round is high enough and fits the rim, and Tab gets it there" (
  body: Stitches,
  mouth: Quarters,
  shoulder: Tenths,
  earlier: Steps,
  later: Steps,
) {
  rim = F64(20 + shoulder) / 10.0
  var app = App { target: measured("{body} at 0, {body} at 2, {F64(mouth) / 4.0} at {rim}") }
  var is_finished = false
  for step in earlier + List.filled(40, Step.follow) + later {
    if not work(edit app, step) { continue }
    count = top_count(app)
    is_high_enough = wall.top(app.pattern.rounds).height >= F64(6 * (15 + shoulder)) / 10.0

    // Two and a half stitches would round to three.
    if is_high_enough and (4 * count - mouth).abs() < 10 { is_finished = true }
    expect pattern_file.write(app.design()).contains("Fasten off.") == is_finished
    expect on_shape(app).text.starts_with("To follow the outline") == not is_finished
    if is_high_enough and not is_finished {
      expect app.aim() == ((mouth + 2) / 4).clamp(count - 6, min(count + 6, 2 * count))
    }
  }

  expect is_finished
}
