// A Session runs the view with no terminal.
import ./design { Design }
import ./helpers/keyboard { escape, next_target, open_form, page_down, page_up }
import ./helpers/samples { pattern_of }
import ./helpers/session { has_row, press, screen_after, some_keys }
import ./pattern_file

// Everything comes back as it was, except that rounds on one line are spelled like the first.
fn expect_read_back_after(keys: Str) {
  var app = App {}
  _ = press(edit app, keys, (40, 16))

  var spellings = List<Text>()
  for index, round in app.pattern.rounds {
    shares_line = index > 1 and round.stitches == app.pattern.rounds[index - 1].stitches
    spellings.push(if shares_line { spellings[index - 1] } else { round.shorthand() })
  }

  expect pattern_file.read(pattern_file.write(app.design()))
    == Design { ..app.design(), pattern: pattern_of(spellings.map(text => text[..])) }
}

test "Ctrl-T changes the target, and keeps the rounds" {
  screen = screen_after("6 sc\r{next_target}")
  expect screen.contains("Jam jar") and screen.contains("Round 2")
  expect screen_after(next_target.repeat(4)).contains("Honey pot")
}

test "any size of screen can be drawn" {
  var app = App {}
  _ = press(edit app, "6 sc\r6 inc\r12 sc", (each(0, 1, 7, 9, 40, 300), each(0, 1, 8, 9, 100)))
  expect app.pattern.rounds.size == 2
}

test "whatever is pressed, the pattern can be saved and read back" (choices: List<u8>) {
  keys = choices.first_items(25).map(choice => some_keys[choice % some_keys.size])
  expect_read_back_after(keys.join(""))
}

test "a wall that's spelled in two ways can be saved and read back" {
  expect_read_back_after("2 sc\rsc, sc\r2 sc\r")
}

test "? shows the help, which leaves the draft alone" {
  var app = App {}
  expect press(edit app, "").contains("? help")
  expect press(edit app, "6 sc?").contains("Ctrl-T   changes the target jar")
  screen = press(edit app, each("?", "\r", escape))
  expect not screen.contains("How it works") and app.draft == "6 sc"
}

test "the whole help shows at 80 by 24, with nothing beside it" {
  lines = screen_after("6 sc\r{each("", open_form)}?").lines().map(line => "{line}")
  expect lines.size == 24 and lines[0].starts_with("╭ How it works") and lines[23].starts_with("╰")
  expect lines[1..23] == help.lines().map(line => "│ {line.pad_end(76)} │")
  expect help.contains("Ctrl-O   measures My jar")
}

test "on a smaller screen, the help scrolls" {
  var app = App {}
  expect not press(edit app, "?", (80, 16)).contains("along a shoulder")
  expect press(edit app, page_down, (80, 16)).contains("along a shoulder")
}

test "the list comes back to its end when a round is added" {
  keys = "6 sc\r".repeat(14) + page_up
  expect not has_row(screen_after(keys), ["14 6 sc"])
  expect has_row(screen_after("{keys}6 sc\r"), ["15 6 sc"])
}

test "? shows the help over the form, and closing it goes back there" {
  var app = App {}
  expect press(edit app, "{open_form}20?").contains("How it works")
  expect press(edit app, each("?", "\r", escape)).contains("Gauge: 20 ")
  expect app == App { form: Form { gauge: "20" } }
}
