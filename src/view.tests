// A Session runs the view with no terminal.
import ./design { Design }
import ./helpers/keyboard {
  backspace, clear_line, click_on_draft, down_arrow, escape, measure, next_target, open_form,
  page_down, page_up, pasted, shift_tab, take_back,
}
import ./helpers/samples {
  inch_gauge, inch_jar, pattern_of, square_gauge, tin, tin_gauge, tin_profile,
}
import ./helpers/session { has_row, press, screen_after, some_keys }
import ./pattern_file
import ./target { Target }

// Everything comes back as it was, except that rounds on one line are spelled like the first.
fn expect_read_back_after(keys: Str) {
  var app = App {}
  _ = press(edit app, keys, (40, 16))

  var spellings = List<Text>()
  for index, round in app.pattern.rounds {
    shares_line = index > 1 and round.stitches == app.pattern.rounds[index - 1].stitches
    spellings.push(if shares_line { spellings[index - 1] } else { round.shorthand() })
  }

  expect pattern_file.read(pattern_file.write(app.design()))
    == Design { ..app.design(), pattern: pattern_of(spellings.map(text => text[..])) }
}

test "Ctrl-T changes the target, and keeps the rounds" {
  screen = screen_after("6 sc\r{next_target}")
  expect screen.contains("Jam jar") and screen.contains("Round 2")
  expect screen_after(next_target.repeat(4)).contains("Honey pot")
}

test "any size of screen can be drawn" {
  var app = App {}
  _ = press(edit app, "6 sc\r6 inc\r12 sc", (each(0, 1, 7, 9, 40, 300), each(0, 1, 8, 9, 100)))
  expect app.pattern.rounds.size == 2
}

test "whatever is pressed, the pattern can be saved and read back" (choices: List<u8>) {
  keys = choices.first_items(25).map(choice => some_keys[choice % some_keys.size])
  expect_read_back_after(keys.join(""))
}

test "a wall that's spelled in two ways can be saved and read back" {
  expect_read_back_after("2 sc\rsc, sc\r2 sc\r")
}

test "? shows the help, which leaves the draft alone" {
  var app = App {}
  expect press(edit app, "").contains("? help")
  expect press(edit app, "6 sc?").contains("Ctrl-T   changes the target jar")
  screen = press(edit app, each("?", "\r", escape))
  expect not screen.contains("How it works") and app.draft == "6 sc"
}

test "the whole help shows at 80 by 24, with nothing beside it" {
  lines = screen_after("6 sc\r{each("", open_form)}?").lines().map(line => "{line}")
  expect lines.size == 24 and lines[0].starts_with("╭ How it works") and lines[23].starts_with("╰")
  expect lines[1..23] == help.lines().map(line => "│ {line.pad_end(76)} │")
  expect help.contains("Ctrl-O   measures My jar")
}

test "on a smaller screen, the help scrolls" {
  var app = App {}
  expect not press(edit app, "?", (80, 16)).contains("along a shoulder")
  expect press(edit app, page_down, (80, 16)).contains("along a shoulder")
}

test "the list comes back to its end when a round is added" {
  keys = "6 sc\r".repeat(14) + page_up
  expect not has_row(screen_after(keys), ["14 6 sc"])
  expect has_row(screen_after("{keys}6 sc\r"), ["15 6 sc"])
}

test "Ctrl-O opens a form whose fields show their examples, even once they're typed in" {
  expect screen_after("").contains("ctrl+o measure")
  screen = screen_after(open_form)
  expect screen.contains("Gauge: 20 sts, 24 rnds per 10 cm")
  expect screen.contains("Around at each height: 24 at 0, 26 at 2, 26 at 9, 21 at 10.5")

  typed = screen_after("{open_form}1\t2\t6")
  expect typed.contains("Gauge: 16 ") and typed.contains("Around at each height: 2 ")
  for field in Field.all { expect typed.contains("like {field.example}") }
}

test "Enter in either field makes My jar the target, and the form then opens with it" {
  var app = App {}
  keys = "{open_form}20 STS,24 rnds per 10.0 cm\t24.00 at 0,  24 at 10{each("", "\t")}\r"
  expect press(edit app, keys).contains("My jar") and app == App { target: :mine(tin()) }

  screen = press(edit app, "{each("", next_target)}{open_form}")
  expect screen.contains("Gauge: {tin_gauge}") and screen.contains("height: {tin_profile} ")
}

test "a refusal keeps what was typed and names the field, until that's mended" {
  var app = App {}
  screen = press(edit app, measure("20 sts, 20 rnds per 10 mm", "24 AT 0"))
  expect screen.contains("Gauge: 20 sts, 20 rnds per 10 mm") and screen.contains("height: 24 AT 0")
  expect screen.contains("Not accepted. Gauge: It has to end with its unit, cm or in.")

  // Each `press` starts with the focus on the first field.
  expect not press(edit app, "{backspace}{backspace}cm").contains("Not accepted")
  expect press(edit app, "\r").contains("Not accepted. Around at each height: Give 2 to 12")
  expect press(edit app, "\t, 24 at 10\r").contains("My jar")
}

test "Esc closes the form with nothing changed, and forgets what was typed" {
  var app = App { target: each(Target.mine(tin()), Target.fixed(:jam_jar, tin()), target.first) }
  _ = press(edit app, "6 sc\r5 inc\r")
  (before, fresh) = (copy app, copy app)
  _ = press(
    edit app,
    "{open_form}{clear_line}{square_gauge}\t{clear_line}9 at 0{each("\r", ", 9 at 9")}{escape}",
  )
  expect app == before

  var reopened = fresh
  expect press(edit app, open_form) == press(edit reopened, open_form)
}

test "the longest measurements can be read whole, with their refusal, and typed over" {
  levels = List.filled_by(12, index => "999.99 at 999.{index + 11}")
  var app = App {}
  screen = press(edit app, measure("999.99 sts, 999.99 rnds per 999.99 cm", levels.join(", ")))
  for index in 0..12 { expect screen.contains("999.{index + 11}") }
  expect screen.contains("has to be 0")
    and screen.contains("Esc closes")
    and not screen.contains("…")

  _ = press(edit app, "{clear_line}{tin_gauge}\t{clear_line}{tin_profile}\r")
  expect app.target == :mine(tin())
}

test "no key in the form changes the rounds, the waiting rounds or the draft" (choices: List<u8>) {
  var app = App { target: :fixed(:jam_jar, tin()) }
  _ = press(edit app, "6 sc\r6 inc\r(sc, inc) x6\r{take_back}{clear_line}12 s")
  before = copy app
  keys = some_keys.filter(key => key.size < 9 and key != "\t\r")
    + [open_form, escape, "?", down_arrow, shift_tab, pasted("6 sc\r"), click_on_draft]
  for choice in choices.first_items(12) {
    opening = if app.form is none { open_form } else { "" }
    _ = press(edit app, "{opening}{keys[choice % keys.size]}")
    expect app.pattern == before.pattern and app.waiting == before.waiting and app.draft == "12 s"
    expect app.target == before.target or app.target == :mine(tin())
  }
}

test "a jar can be measured on any size of screen" {
  var app = App {}
  _ = press(
    edit app,
    "{measure(tin_gauge, tin_profile)}6 sc\r",
    (each(0, 1, 9, 40, 300), each(0, 1, 9, 100)),
  )
  expect app.target == :mine(tin()) and app.pattern.rounds.size == 1
}

test "? shows the help over the form, and closing it goes back there" {
  var app = App {}
  expect press(edit app, "{open_form}20?").contains("How it works")
  expect press(edit app, each("?", "\r", escape)).contains("Gauge: 20 ")
  expect app == App { form: Form { gauge: "20" } }
}

test "My jar shows the real size at the top round, or at a draft that would be accepted" {
  var app = App {}
  expect not press(edit app, measure(tin_gauge, tin_profile)).contains("around,")
  expect press(edit app, "6 sc").contains("3.0 cm around, 0.0 cm high")
  expect press(edit app, "\r" + "\t\r".repeat(15)).contains("24.0 cm around, 3.3 cm high")
  expect press(edit app, "47 sc").contains("24.0 cm around, 3.3 cm high")
  expect press(edit app, "\t\r".repeat(16)).contains("24.0 cm around, 10.0 cm high")

  remeasured = press(edit app, measure("20 sts, 25 rnds per 10 cm", tin_profile))
  expect remeasured.contains("24.0 cm around, 9.6 cm high")
  expect not press(edit app, next_target).contains("around,")
}

test "the real size is in the gauge's unit" {
  start = measure(inch_gauge, inch_jar)
  expect screen_after(start + "\t\r".repeat(50)).contains("8.3 in around, 5.0 in high")
  expect screen_after("{start}6\t\r12\t\r18\t\r24\t\r23 sc, inc")
    .contains("6.3 in around, 0.2 in high")
}

test "the largest real size can be read whole" {
  screen = screen_after(
    measure("6 sts, 1 rnds per 999.99 cm", "999.99 at 0, 999.99 at 999.99") + "9999 sc\r".repeat(12)
  )
  expect screen.contains("1666483.3 cm around, 10999.9 cm") and screen.contains("high")
}
