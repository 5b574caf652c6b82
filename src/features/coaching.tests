// What's said of a round's shape and its stacked increases, and how long a complaint lasts.
import ../app { App }
import ../helpers/keyboard { clear_line, measure, take_back }
import ../helpers/samples { Plan, bottle, following, pattern_of, square_gauge }
import ../helpers/session { has_row, press, screen_after, some_keys }
import ../jar { Jar }
import ../round { Stitch }
import ../stacking

// What Enter, Tab and Ctrl-Z would each complain of now.
fn fresh_complaints(app: App) -> List<Text?> {
  ["\r", "\t", take_back].map(key => {
    var fresh = App { ..app, complaint: none }
    _ = press(edit fresh, key, (40, 16))
    fresh.complaint
  })
}

test "the learner is told what the outline needs, and what the draft would do" {
  expect screen_after("6 sc\r").contains("To follow the outline, make 12, which is 6 more.")
  expect screen_after("6 sc\r6 inc").contains("It spreads out flat, and is on the outline.")
  expect screen_after("6 sc\r6 sc")
    .contains("It climbs straight up, and is 31 stitches too narrow.")
  expect screen_after("8 sc\r8 inc").contains("It ruffles")
  expect screen_after("14 sc\r7 dec").contains("It puckers, since only 6 decreases can lie flat.")
}

test "a round may turn in flat along a bottle's shoulder, but not climb past it" {
  var app = App {}
  base = List.filled_by(10, index => "{6 * index + 6}\t\r").join("")
  _ = press(edit app, measure(square_gauge, bottle) + base + "60 sc\r".repeat(20))
  expect press(edit app, "(8 sc, dec) x6").contains("It turns in flat, and is on the outline.")
  expect press(edit app, "{clear_line}60 sc").contains("and is 42 stitches too wide.")
}

test "stacked increases are flagged before and after Enter, and are still accepted" {
  var app = App {}
  typed = press(edit app, "6 sc\r6 inc\r(sc, inc) x6\r(2 sc, inc) x6")
  expect typed.contains("Round 4 stacks 6 inc on inc.")

  screen = press(edit app, "\r(3 sc, inc) x6\r")
  expect screen.contains("Round 5 stacks inc three deep, for 6 corners.")
  expect has_row(screen, ["stacked (24)"]) and has_row(screen, ["corners (30)"])
  expect not press(edit app, "(inc, 4 sc) x6").contains("stacks")
}

test "a single corner is called one, whatever else is stacked in its round" {
  screen = screen_after("4 sc\rinc, 3 sc\rinc, 3 sc, inc\rinc, 5 sc, inc\r")
  expect screen.contains("Round 4 stacks inc three deep, for 1 corner. Stagger them.")
  expect has_row(screen, ["stacked (7)"]) and has_row(screen, ["corners (9)"])
}

test "the screen shows a round's flag, and no other" (plans: [Plan; 4]) {
  var app = App {}
  _ = press(edit app, "3 sc\r")
  for plan in plans {
    stitches = plan.map(is_plain => if is_plain { Stitch.sc } else { Stitch.inc })
    available = app.pattern.available() else panic("it has a ring")
    screens = [following(stitches, available), "\r"].map(keys => press(edit app, keys, (160, 24)))

    number = app.pattern.rounds.size
    (warning, label) = match stacking.flag(app.pattern.rounds) {
      none => ("", "")
      some(:stacked(count)) => ("Round {number} stacks {count} inc on inc.", "stacked")
      some(:corners(count)) =>
        ("Round {number} stacks inc three deep, for {count} corner", "corners")
    }

    for screen in screens {
      expect screen.contains(warning) and screen.contains(" stacks ") == (warning != "")
    }

    listed = " {number} {app.pattern.rounds[number - 1].shorthand()} "
    for word in ["stacked", "corners"] {
      expect has_row(screens[1], [listed, word]) == (word == label)
    }
  }
}

test "whatever is pressed, a complaint is only shown while it's true" (choices: List<u8>) {
  // Seventeen rounds reach the rim of the two shorter jars, and not of the others.
  var app = App {
    target: :fixed(each(Jar.all), none),
    pattern: pattern_of(List.filled(each(0, 17), "30 sc")),
  }

  for choice in choices.first_items(10) {
    _ = press(edit app, some_keys[choice % some_keys.size], (40, 16))
    if app.complaint is not none { expect fresh_complaints(app).has(app.complaint) }
  }
}
