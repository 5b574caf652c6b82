// The form for measuring My jar, its real size, and how its measurements are kept.
import server/scenarios { read_file, remove_file, write_file }
import ../app { App }
import ../helpers/keyboard {
  backspace, clear_line, click_on_draft, down_arrow, drop_waiting, escape, measure, measure_tin,
  next_target, open_form, pasted, quit, shift_tab, take_back,
}
import ../helpers/machine {
  end_run, press_and_see, press_and_settle, saved_text, screen_of, start_run, wait_for,
}
import ../helpers/samples {
  inch_gauge, inch_jar, ring, square_gauge, tin, tin_file, tin_gauge, tin_profile,
}
import ../helpers/session { press, screen_after, some_keys }
import ../main { on_machine }
import ../measurements { Field }
import ../target { Target }

test "Ctrl-O opens a form whose fields show their examples, even once they're typed in" {
  expect screen_after("").contains("ctrl+o measure")
  screen = screen_after(open_form)
  expect screen.contains("Gauge: 20 sts, 24 rnds per 10 cm")
  expect screen.contains("Around at each height: 24 at 0, 26 at 2, 26 at 9, 21 at 10.5")

  typed = screen_after("{open_form}1\t2\t6")
  expect typed.contains("Gauge: 16 ") and typed.contains("Around at each height: 2 ")
  for field in Field.all { expect typed.contains("like {field.example}") }
}

test "Enter in either field makes My jar the target, and the form then opens with it" {
  var app = App {}
  keys = "{open_form}20 STS,24 rnds per 10.0 cm\t24.00 at 0,  24 at 10{each("", "\t")}\r"
  expect press(edit app, keys).contains("My jar") and app == App { target: :mine(tin()) }

  screen = press(edit app, "{each("", next_target)}{open_form}")
  expect screen.contains("Gauge: {tin_gauge}") and screen.contains("height: {tin_profile} ")
}

test "a refusal keeps what was typed and names the field, until that's mended" {
  var app = App {}
  screen = press(edit app, measure("20 sts, 20 rnds per 10 mm", "24 AT 0"))
  expect screen.contains("Gauge: 20 sts, 20 rnds per 10 mm") and screen.contains("height: 24 AT 0")
  expect screen.contains("Not accepted. Gauge: It has to end with its unit, cm or in.")

  // Each `press` starts with the focus on the first field.
  expect not press(edit app, "{backspace}{backspace}cm").contains("Not accepted")
  expect press(edit app, "\r").contains("Not accepted. Around at each height: Give 2 to 12")
  expect press(edit app, "\t, 24 at 10\r").contains("My jar")
}

test "Esc closes the form with nothing changed, and forgets what was typed" {
  var app = App { target: each(Target.mine(tin()), Target.fixed(:jam_jar, tin()), target.first) }
  _ = press(edit app, "6 sc\r5 inc\r")
  (before, fresh) = (copy app, copy app)
  _ = press(
    edit app,
    "{open_form}{clear_line}{square_gauge}\t{clear_line}9 at 0{each("\r", ", 9 at 9")}{escape}",
  )
  expect app == before

  var reopened = fresh
  expect press(edit app, open_form) == press(edit reopened, open_form)
}

test "after only refusals and Esc, the target is the same and there's no file" with scenarios {
  on_machine(() => {
    app = start_run()
    press_and_see(
      app,
      measure(square_gauge, "2.99 at 0, 24 at 10"),
      "Not accepted. Around at each height",
    )
    press_and_see(app, "\t{clear_line}0 sts, 20 rnds per 10 cm\r", "Not accepted. Gauge")
    if each(true, false) { press_and_see(app, escape, "Honey pot") }
    expect end_run(app) == 0 and read_file("jar.txt") is none
  })
}

test "the longest measurements can be read whole, with their refusal, and typed over" {
  levels = List.filled_by(12, index => "999.99 at 999.{index + 11}")
  var app = App {}
  screen = press(edit app, measure("999.99 sts, 999.99 rnds per 999.99 cm", levels.join(", ")))
  for index in 0..12 { expect screen.contains("999.{index + 11}") }
  expect screen.contains("has to be 0")
    and screen.contains("Esc closes")
    and not screen.contains("…")

  _ = press(edit app, "{clear_line}{tin_gauge}\t{clear_line}{tin_profile}\r")
  expect app.target == :mine(tin())
}

test "a jar can be measured on any size of screen" {
  var app = App {}
  _ = press(
    edit app,
    "{measure(tin_gauge, tin_profile)}6 sc\r",
    (each(0, 1, 9, 40, 300), each(0, 1, 9, 100)),
  )
  expect app.target == :mine(tin()) and app.pattern.rounds.size == 1
}

test "no key in the form changes the rounds, the waiting rounds or the draft" (choices: List<u8>) {
  var app = App { target: :fixed(:jam_jar, tin()) }
  _ = press(edit app, "6 sc\r6 inc\r(sc, inc) x6\r{take_back}{clear_line}12 s")
  before = copy app
  keys = some_keys.filter(key => key.size < 9 and key != "\t\r")
    + [open_form, escape, "?", down_arrow, shift_tab, pasted("6 sc\r"), click_on_draft]
  for choice in choices.first_items(12) {
    opening = if app.form is none { open_form } else { "" }
    _ = press(edit app, "{opening}{keys[choice % keys.size]}")
    expect app.pattern == before.pattern and app.waiting == before.waiting and app.draft == "12 s"
    expect app.target == before.target or app.target == :mine(tin())
  }
}

test "measuring leaves the rounds and the draft, and is kept under another target" with scenarios {
  on_machine(() => {
    first = start_run()
    press_and_see(first, "6 sc\r6 inc\r(sc, inc) x6\r{take_back}{clear_line}12 s", "1 waiting")
    press_and_see(first, "{open_form}{take_back}{drop_waiting}{measure_tin}", "6.0 cm around")
    expect screen_of(first).contains("Round 3 (1 waiting)") and screen_of(first).contains("│ 12 s ")
    press_and_see(first, next_target, "Honey pot")
    expect not screen_of(first).contains("cm around") and end_run(first) == 0
    expect saved_text()
      == tin_file.replace("My jar", "Honey pot")
        + "Rnd 2: 6 inc (12)\n\nTaken back, to work again:\n- (sc, inc) x6\n"

    second = start_run()
    press_and_see(second, next_target.repeat(4), "My jar")
    press_and_see(second, open_form, "height: {tin_profile}")
  })
}

test "My jar shows the real size at the top round, or at a draft that would be accepted" {
  var app = App {}
  expect not press(edit app, measure(tin_gauge, tin_profile)).contains("around,")
  expect press(edit app, "6 sc").contains("3.0 cm around, 0.0 cm high")
  expect press(edit app, "\r" + "\t\r".repeat(15)).contains("24.0 cm around, 3.3 cm high")
  expect press(edit app, "47 sc").contains("24.0 cm around, 3.3 cm high")
  expect press(edit app, "\t\r".repeat(16)).contains("24.0 cm around, 10.0 cm high")

  remeasured = press(edit app, measure("20 sts, 25 rnds per 10 cm", tin_profile))
  expect remeasured.contains("24.0 cm around, 9.6 cm high")
  expect not press(edit app, next_target).contains("around,")
}

test "the real size is in the gauge's unit" {
  start = measure(inch_gauge, inch_jar)
  expect screen_after(start + "\t\r".repeat(50)).contains("8.3 in around, 5.0 in high")
  expect screen_after("{start}6\t\r12\t\r18\t\r24\t\r23 sc, inc")
    .contains("6.3 in around, 0.2 in high")
}

test "the largest real size can be read whole" {
  screen = screen_after(
    measure("6 sts, 1 rnds per 999.99 cm", "999.99 at 0, 999.99 at 999.99") + "9999 sc\r".repeat(12)
  )
  expect screen.contains("1666483.3 cm around, 10999.9 cm") and screen.contains("high")
}

test "measurements are saved in one spelling, and the next run carries on" with scenarios {
  on_machine(() => {
    typed = measure("20 STS,24 rnds per 10.0 cm", "24.00 at 0,  24 at 10")
    expect end_run(start_run(), "{typed}6 sc\r{quit}") == 0 and saved_text() == tin_file

    app = start_run()
    wait_for(app, "3.0 cm around, 0.0 cm high")
    expect screen_of(app).contains("My jar")
  })
}

test "measurements alone are put back on quitting, or else printed" with scenarios {
  on_machine(() => {
    app = start_run()
    press_and_settle(app, measure_tin)
    saved = saved_text()
    expect saved == tin_file.replace("{ring}\n", "")

    remove_file("jar.txt")
    if each(true, false) {
      expect end_run(app) == 0 and saved_text() == saved
    } else {
      write_file("jar.txt", "hello")
      expect end_run(app) == 1 and saved_text() == "hello"
      expect app.terminal_output().replace("\r", "").contains(saved)
    }
  })
}

test "measurements that were edited by hand are checked at the start" with scenarios {
  on_machine(() => {
    (gauge, profile) = ("Gauge: {tin_gauge}\n", "Around at each height: {tin_profile}\n")
    (edited, number) = each(
      (tin_file.replace("24 at 10", "24 at 0"), 7),
      (tin_file.replace(gauge, ""), 6),
      (tin_file.replace(profile, ""), 6),
      (tin_file.replace(gauge + profile, ""), 1),
    )
    write_file("jar.txt", edited)
    refused = start_run()
    expect refused.wait_for_exit(5s) == 1 and saved_text() == edited
    expect screen_of(refused).contains("jar.txt, line {number}: ")

    write_file("jar.txt", tin_file.replace("24 at 10", "24 at 12"))
    press_and_see(start_run(), open_form, "24 at 0, 24 at 12")
  })
}
