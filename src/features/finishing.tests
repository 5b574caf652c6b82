// When a jar is finished, how Tab gets it there, and the verdict on it.
import extra/tui
import server/scenarios { write_file }
import ../app { App }
import ../coach
import ../helpers/keyboard { measure, next_target, take_back }
import ../helpers/machine {
  end_run, press_and_see, press_and_settle, saved_text, screen_of, start_run, wait_for,
}
import ../helpers/samples {
  bottle, finished_tin, flask_profile, inch_gauge, inch_jar, measured_target, square_gauge,
  tin_base, tin_gauge, tin_profile,
}
import ../helpers/session { frame_after, press, screen_after }
import ../jar { Jar }
import ../main { on_machine }
import ../pattern_file
import ../stacking
import ../wall { Edge }

// A stitch is a centimeter wide, and a round is as tall.
const centimeter_gauge = "10 sts, 10 rnds per 10 cm"

type Stitches = Int where 6 <= it <= 40
type Quarters = Int where 24 <= it <= 160
type Tenths = Int where 1 <= it <= 20

// A round that Tab chooses, or one that changes the count by this much, if any round can.
type Change = Int where -9 <= it <= 9

type Step = follow | stray(Change)
type Steps = List<Step> where it.size <= 12

fn top_count(app: App) -> Int { app.pattern.available() else 0 }

// Returns whether a round was added.
fn work(edit app: App, step: Step) -> Bool {
  if step is :stray(change) { app.set_draft("{max(top_count(app) + change, 1)}") }
  app.suggest()
  is_offered = app.complaint is none
  if is_offered { app.submit() }
  app.set_draft("")
  is_offered
}

fn yellow_text(frame: tui.Frame) -> Text {
  frame.runs()
    .flat_map(row => row.filter(run => run.style.color == :yellow))
    .map(run => run.text)
    .join("")
}

fn has_dots(text: Str) -> Bool { text.char_list().any(glyph => glyph is '⠁'..='⣿') }

test "a finished jar isn't called finished once the target is taller" {
  keys = "\t\r".repeat(23) + "\t"
  expect screen_after(keys).contains("The jar is finished.")
  screen = screen_after("{keys}{next_target}{next_target}")
  expect screen.contains("To follow the outline") and not screen.contains("The jar is finished.")
}

test "My jar is finished within half a round of its rim" {
  (rounds, is_reached) = each(("24", true), ("24.5", true), ("24.51", false))
  target = measured_target("20 sts, {rounds} rnds per 10 cm", tin_profile)
  expect target.outline().is_finished_by([Edge { count: 48, height: 24.0 * wall.round_height }])
    == is_reached
}

test "My jar is finished once a round is high enough and fits the rim, and Tab gets it there" (
  body: Stitches,
  mouth: Quarters,
  shoulder: Tenths,
  earlier: Steps,
  later: Steps,
) {
  rim = F64(20 + shoulder) / 10.0
  var app = App {
    target: measured_target(
      centimeter_gauge,
      "{body} at 0, {body} at 2, {F64(mouth) / 4.0} at {rim}",
    ),
  }

  var is_finished = false
  for step in earlier + List.filled(40, Step.follow) + later {
    if not work(edit app, step) { continue }
    count = top_count(app)
    is_high_enough = wall.top(app.pattern.rounds).height >= F64(6 * (15 + shoulder)) / 10.0

    // Two and a half stitches would round to three.
    if is_high_enough and (4 * count - mouth).abs() < 10 { is_finished = true }
    expect pattern_file.write(app.design()).contains("Fasten off.") == is_finished
    expect coach.on_shape(app).text.starts_with("To follow the outline") == not is_finished
    if is_high_enough and not is_finished {
      expect app.aim() == ((mouth + 2) / 4).clamp(count - 6, min(count + 6, 2 * count))
    }
  }

  expect is_finished
}

test "the flask is fastened off once its mouth fits, and stays so" with scenarios {
  on_machine(() => {
    app = start_run()
    press_and_settle(app, measure(tin_gauge, flask_profile) + "\t\r".repeat(32))
    expect saved_text() == "{tin_base}Rnds 9-32: 48 sc (48)\n".replace(tin_profile, flask_profile)
    expect screen_of(app).contains("To follow the outline, make 42, which is 6 fewer.")

    for ending in ["(42)\n", "(36)\n", "(30)\n", "(24)\n\nFasten off.\n"] {
      press_and_settle(app, "\t\r")
      expect saved_text().ends_with(ending)
    }

    expect screen_of(app).contains("12.0 cm around, 10.0 cm high")
    expect screen_of(app).contains("36 of 36 rounds on the outline")
    press_and_settle(app, "(3 sc, inc) x6\r")
    expect saved_text().ends_with("Rnd 37: (3 sc, inc) x6 (30)\n\nFasten off.\n")
    press_and_settle(app, take_back.repeat(2))
    expect not saved_text().contains("Fasten off.")
  })
}

test "a flask that was fastened off too wide opens unfinished" with scenarios {
  on_machine(() => {
    tube = finished_tin.replace(tin_profile, flask_profile)
    write_file("jar.txt", tube)
    first = start_run()
    wait_for(first, "Round 33")
    press_and_see(first, "\t", "Uses all 48 and makes 42.")
    expect end_run(first) == 0 and saved_text() == tube

    second = start_run()
    press_and_settle(second, "24 dec\r")
    expect saved_text().ends_with("Rnd 33: 24 dec (24)\n\nFasten off.\n")
    expect screen_of(second).contains("32 of 33 rounds on the outline")
  })
}

test "the same outline is judged and finished differently as My jar and as a fixed jar"
    with scenarios {
  on_machine(() => {
    jam_jar = "36 at 0, 41 at 8, 42 at 16, 42 at 64, 40 at 72, 34 at 80, 32 at 88, 32 at 96"
    app = start_run()
    press_and_settle(app, measure("60 sts, 10 rnds per 60 cm", jam_jar) + "42 sc\r".repeat(13))
    press_and_see(app, "42 sc", "is 4 stitches too wide")
    press_and_see(app, next_target.repeat(2), "is 7 stitches too wide")
    press_and_settle(app, "\r" + "42 sc\r".repeat(3))
    expect screen_of(app).contains("Jam jar") and saved_text().ends_with("\nFasten off.\n")

    press_and_settle(app, next_target.repeat(3))
    expect screen_of(app).contains("My jar") and not saved_text().contains("Fasten off.")
    expect screen_of(app).contains("To follow the outline, make 36, which is 6 fewer.")
  })
}

test "suggestions alone make each jar, on its outline and with nothing stacked" {
  var app = App { target: :fixed(each(Jar.all), none) }
  _ = press(edit app, "\t\r".repeat(30))
  rounds = app.pattern.rounds
  expect press(edit app, "\t").contains("has {rounds.size} of {rounds.size} rounds on the outline")
  expect app.complaint == "The jar is finished. To go on, type a count and press Tab."
  for end in 1..=rounds.size { expect stacking.flag(rounds[..end]) is none }
}

test "Tab and Enter alone finish each fixed jar with just these counts" {
  (jar, counts) = each(
    (Jar.honey_pot, "6 12 18 24 30 34 39 42 46 48 50 51 51 49 47 44 40 37 33 31 30 31 34"),
    (Jar.jam_jar, "6 12 18 24 30 36 39 41 42 42 42 42 42 42 42 42 42 40 37 34 32 32 32"),
    (Jar.ginger_jar, "6 12 18 24 25 27 29 32 35 38 40 43 45 48 49 50 50 48 45 41 36 31 27 23 22"),
    (Jar.bud_vase, "6 12 18 24 27 30 34 36 37 37 35 32 28 24 20 16 13 12 12 12 12 13 15 18 21"),
  )
  var app = App { target: :fixed(jar, none) }
  expect press(edit app, "\t\r".repeat(counts.words().count())).contains("has reached the rim!")
  expect app.pattern.rounds.map(round => "{round.makes}").join(" ") == counts
}

test "Tab and Enter alone make the tin, and new measurements judge its rounds afresh" {
  var app = App {}
  screen = press(edit app, measure(tin_gauge, tin_profile) + "\t\r".repeat(32))
  expect screen.contains("32 of 32 rounds on the outline, and no corners")
  expect app.pattern.rounds.map(round => Int(round.makes))
    == [6, 12, 18, 24, 30, 36, 42] + List.filled(25, 48)
  expect pattern_file.write(app.design()).ends_with("\nFasten off.\n")
  expect press(edit app, "\t").contains("The jar is finished.")

  pattern = copy app.pattern
  expect not press(edit app, measure("20 sts, 25 rnds per 10 cm", tin_profile)).contains("finished")
  expect app.pattern == pattern and not pattern_file.write(app.design()).contains("Fasten off.")
  _ = press(edit app, "48 sc\r")
  expect pattern_file.write(app.design()).ends_with("Rnds 9-33: 48 sc (48)\n\nFasten off.\n")
}

test "Tab and Enter alone finish a jar, a bottle and a dish, with every round on the outline" {
  (gauge, profile) = each(
    (inch_gauge, inch_jar),
    (square_gauge, bottle),
    (square_gauge, "16.5 at 0, 45 at 0.5, 50 at 6"),
  )
  var app = App {}
  screen = press(edit app, measure(gauge, profile) + "\t\r".repeat(50))
  count = app.pattern.rounds.size
  expect screen.contains("It has {count} of {count} rounds on the outline")
}

test "Tab and Enter go on until the mouth is within two stitches of the rim" {
  (rim, rounds, last_counts) = each(
    ("12 at 10.6", 36, "48, 42, 37, 32, 26"),
    ("32 at 10.2", 35, "48, 54, 60, 64"),
    ("23 at 10.2", 32, "48, 48"),
    ("22.75 at 10.2", 33, "48, 46"),
  )
  var app = App {}
  screen = press(edit app, measure(tin_gauge, "{tin_profile}, {rim}") + "\t\r".repeat(rounds + 1))
  expect screen.contains("It has {rounds} of {rounds} rounds on the outline")
  expect app.pattern.rounds.map(round => "{round.makes}").join(", ").ends_with(last_counts)
}

test "a wall that reaches the rim gets its score" {
  screen = screen_after(next_target + "42 sc\r".repeat(17))
  expect screen.contains("Your jar has reached the rim!")
  expect screen.contains("It has 12 of 17 rounds on the outline, and no corners.")

  hexagon = "6 sc\r6 inc\r(sc, inc) x6\r(2 sc, inc) x6\r(3 sc, inc) x6\r"
  expect screen_after(hexagon + "\t\r".repeat(20)).contains("on the outline, and corners in 1.")
}

test "a ruffle or a fold in the base spoils the verdict, and shows in the picture" {
  (third, said, score) = each(
    ("12 inc", "It ruffles, since only 6 increases can lie flat.", "21 of 22"),
    ("6 dec", "It turns in flat, and is 24 stitches too narrow.", "24 of 25"),
  )
  var app = App {}
  expect not has_dots(yellow_text(frame_after(edit app, "6 sc\r6 inc\r")))
  expect press(edit app, third).contains(said)

  yellow = yellow_text(frame_after(edit app, "\r" + "\t\r".repeat(22)))
  expect yellow.contains("It has {score} rounds on the outline, and no corners.")
  expect has_dots(yellow)
}

test "a ring of more than six ruffles, and is off the outline" {
  var app = App {}
  expect press(edit app, "8 sc").contains("It ruffles, since only 6 increases can lie flat.")
  expect press(edit app, "\r" + "\t\r".repeat(22))
    .contains("It has 22 of 23 rounds on the outline, and no corners.")
}

test "the verdict counts the rounds that lie smooth, and are near the outline or spread its base" (
  fixed: jar.Jar?,
  tube: Stitches,
  steps: Steps,
) {
  var app = App {
    target: if fixed is some(chosen) {
      :fixed(chosen, none)
    } else {
      measured_target(centimeter_gauge, "{tube} at 0, {tube} at 4")
    },
  }

  for step in steps + List.filled(60, Step.follow) { _ = work(edit app, step) }

  var fitting = 0, below = 0
  for edge in wall.edges(app.pattern.rounds) {
    needed = if fixed is some(chosen) { chosen.outline().count_at(edge.height) } else { F64(tube) }
    is_near = (F64(edge.count) - needed).abs() < 2.5
    spreads_base = edge.height == 0.0 and edge.count > below and F64(edge.count) < needed
    if (edge.count - below).abs() <= 6 and (is_near or spreads_base) { fitting += 1 }
    below = edge.count
  }

  said = coach.on_shape(app)
  expect said.text.starts_with("It has {fitting} of {app.pattern.rounds.size} rounds")
  if fitting < app.pattern.rounds.size { expect said.tone == :warning }
}
