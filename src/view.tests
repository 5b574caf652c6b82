// The screen's panels and its help. The tests of each rule are in features/.
import ./helpers/keyboard { escape, next_target, open_form, page_down, page_up }
import ./helpers/session { has_row, press, screen_after }

test "Ctrl-T changes the target, and keeps the rounds" {
  screen = screen_after("6 sc\r{next_target}")
  expect screen.contains("Jam jar") and screen.contains("Round 2")
  expect screen_after(next_target.repeat(4)).contains("Honey pot")
}

test "any size of screen can be drawn" {
  var app = App {}
  _ = press(edit app, "6 sc\r6 inc\r12 sc", (each(0, 1, 7, 9, 40, 300), each(0, 1, 8, 9, 100)))
  expect app.pattern.rounds.size == 2
}

test "? shows the help, which leaves the draft alone" {
  var app = App {}
  expect press(edit app, "").contains("? help")
  expect press(edit app, "6 sc?").contains("Ctrl-T   changes the target jar")
  screen = press(edit app, each("?", "\r", escape))
  expect not screen.contains("How it works") and app.draft == "6 sc"
}

test "the whole help shows at 80 by 24, with nothing beside it" {
  lines = screen_after("6 sc\r{each("", open_form)}?").lines().map(line => "{line}")
  expect lines.size == 24 and lines[0].starts_with("╭ How it works") and lines[23].starts_with("╰")
  expect lines[1..23] == help.lines().map(line => "│ {line.pad_end(76)} │")
  expect help.contains("Ctrl-O   measures My jar")
}

test "on a smaller screen, the help scrolls" {
  var app = App {}
  expect not press(edit app, "?", (80, 16)).contains("along a shoulder")
  expect press(edit app, page_down, (80, 16)).contains("along a shoulder")
}

test "the list comes back to its end when a round is added" {
  keys = "6 sc\r".repeat(14) + page_up
  expect not has_row(screen_after(keys), ["14 6 sc"])
  expect has_row(screen_after("{keys}6 sc\r"), ["15 6 sc"])
}

test "? shows the help over the form, and closing it goes back there" {
  var app = App {}
  expect press(edit app, "{open_form}20?").contains("How it works")
  expect press(edit app, each("?", "\r", escape)).contains("Gauge: 20 ")
  expect app == App { form: Form { gauge: "20" } }
}
