// Taking rounds back, working them again, and dropping them with Ctrl-X.
import server/scenarios { becomes_true, write_file }
import ../app { App }
import ../helpers/keyboard {
  clear_line, down_arrow, drop_waiting, escape, left_arrow, measure_tin, open_form, page_up, pasted,
  quit, redraw, shift_tab, take_back,
}
import ../helpers/machine {
  end_run, press_and_see, press_and_settle, saved_rounds, saved_text, screen_of, start_run,
  wait_for,
}
import ../helpers/samples { finished_tin, pattern_of, ring, tin_base }
import ../helpers/session { has_row, press, screen_after, shorthands, some_keys }
import ../main { on_machine }

const four_rounds = "6 sc\r6 inc\r(sc, inc) x6\r(inc, 2 sc) x6\r"

const two_waiting = """
  Rnd 1: 6 sc in a magic ring (6)
  Rnd 2: 6 inc (12)

  Taken back, to work again:
  - (sc, inc) x6
  - (inc, 2 sc) x6

  """

// None of these changes a round or the draft's text, so they're easy to overlook as keys.
const idle_keys: List<Text> = [
  "?",
  open_form,
  escape,
  left_arrow,
  down_arrow,
  page_up,
  shift_tab,
  "\x1bOP",  // F1
  "\x01",    // Ctrl-A
  "\x07",    // Ctrl-G
  redraw,
  "\x1bx",  // Alt-X
]

fn app_with_two_waiting() -> App {
  var app = App {}
  _ = press(edit app, "6 sc\r6 inc\r12 sc\r{take_back.repeat(2)}")
  app
}

test "a round can be taken back and mended, and Enter works the later ones again" {
  var app = App {}
  _ = press(edit app, "6 sc\r(sc, inc) x3\r(2 sc, inc) x3\r12 sc\r{take_back.repeat(2)}")
  expect shorthands(app) == ["6 sc", "(sc, inc) x3"] and app.draft == "(2 sc, inc) x3"
  _ = press(edit app, "\t\r\r")
  expect shorthands(app) == ["6 sc", "(sc, inc) x3", "(inc, 2 sc) x3", "12 sc"] and app.draft == ""
}

test "a round that was taken back is checked again" {
  screen = screen_after("6 sc\r6 inc\r{take_back.repeat(2)}{clear_line}8 sc\r\r")
  expect screen.contains("Not accepted. That uses 6 stitches, but the last round made 8")
  expect screen_after(take_back).contains("There's no round to take back.")
}

test "a refused round leaves the rounds that were taken back waiting" {
  var app = App {}
  _ = press(
    edit app,
    "6 sc\r6 inc\r6 dec\r{take_back.repeat(2)}{clear_line}{each("5 sc", "6 dc")}\r",
  )
  expect app.complaint is not none
  _ = press(edit app, "{clear_line}6 inc\r\r")
  expect shorthands(app) == ["6 sc", "6 inc", "6 dec"]
}

test "the screen says how many rounds are waiting, while any are" {
  var app = App {}
  screen = press(edit app, "\t\r".repeat(23) + take_back.repeat(20))
  expect screen.contains("Round 4 (20 waiting)") and has_row(screen, ["ctrl+x drop", "ctrl+q quit"])
  expect press(edit app, "\r".repeat(19)).contains("Round 23 (1 waiting)")
  expect not press(edit app, "\r").contains("waiting")
}

test "rounds that were taken back are saved, and the next run offers them" with scenarios {
  on_machine(() => {
    first = start_run()
    press_and_settle(first, four_rounds)
    whole = saved_text()
    expect end_run(first, "{take_back}{take_back}{quit}") == 0
    expect saved_text().ends_with(two_waiting)

    second = start_run()
    wait_for(second, "Round 3")
    expect screen_of(second).contains("(sc, inc) x6") and screen_of(second).contains("2 waiting")
    press_and_settle(second, "\r\r")
    expect saved_text() == whole and not screen_of(second).contains("waiting")
  })
}

test "a waiting round that no longer fits still waits, until it's dropped" with scenarios {
  on_machine(() => {
    expect end_run(start_run(), "{four_rounds}{take_back}{take_back}{quit}") == 0
    expect end_run(start_run(), "{clear_line}12 sc\r{quit}") == 0
    saved = saved_text()
    expect saved.ends_with("Rnd 3: 12 sc (12)\n\nTaken back, to work again:\n- (inc, 2 sc) x6\n")

    app = start_run()
    press_and_settle(app, "\r")
    expect screen_of(app)
      .contains("Not accepted. That uses 18 stitches, but the last round made 12")
    expect screen_of(app).contains("1 waiting") and saved_text() == saved
    press_and_settle(app, drop_waiting.repeat(2))
    expect not screen_of(app).contains("(inc, 2 sc) x6")
      and saved_text().ends_with("Rnd 3: 12 sc (12)\n")
  })
}

test "round 1 can wait too, and its line is checked when it's read" with scenarios {
  on_machine(() => {
    first = start_run()
    expect end_run(first, "6 sc\r{take_back}{quit}") == 0
    expect screen_of(first).contains("Your pattern is in jar.txt")
    saved = saved_text()
    expect saved_rounds() == [] and saved.ends_with("\n- 6 sc\n")
    expect end_run(start_run(), "\r{quit}") == 0 and saved_text().ends_with("{ring}\n")

    edited = saved.replace("- 6 sc", "- 6 dc")
    write_file("jar.txt", edited)
    refused = start_run()
    expect refused.wait_for_exit(5s) == 1 and saved_text() == edited
    expect screen_of(refused).contains("jar.txt, line 8: \"dc\" isn't a stitch.")
  })
}

test "Ctrl-Z takes one round from a shared line, and each waits on its own" with scenarios {
  on_machine(() => {
    write_file("jar.txt", finished_tin)
    app = start_run()
    press_and_settle(app, take_back.repeat(2))
    expect saved_text()
      == "{tin_base}Rnds 9-30: 48 sc (48)\n\nTaken back, to work again:\n- 48 sc\n- 48 sc\n"
    press_and_settle(app, "\r\r")
    expect saved_text() == finished_tin
  })
}

test "Ctrl-X twice drops the waiting rounds and the draft, and with none waiting does nothing" {
  var app = App {}
  _ = press(edit app, "6 sc\r6 inc\r6 dec\r{take_back.repeat(2)}, sc\r{drop_waiting.repeat(2)}")
  expect app == App { pattern: pattern_of(["6 sc"]) }

  screen = press(edit app, "5 inc\r")
  expect press(edit app, drop_waiting) == screen and app.draft == "5 inc"
  expect screen_after("?").contains("Ctrl-X   drops")
}

test "Ctrl-X asks before it drops the waiting rounds" with scenarios {
  on_machine(() => {
    first = start_run()
    press_and_settle(first, measure_tin + "\t\r".repeat(32) + take_back.repeat(26))
    saved = saved_text()
    press_and_settle(first, drop_waiting)
    expect saved_text() == saved and screen_of(first).contains("│ (5 sc, inc) x6 ")
    expect screen_of(first).contains("Press Ctrl-X again to drop 26 waiting rounds.")
    press_and_see(first, take_back, "(27 waiting)")
    press_and_see(first, drop_waiting, "Press Ctrl-X again to drop 27 waiting rounds.")
    expect end_run(first) == 0

    second = start_run()
    wait_for(second, "(27 waiting)")
    press_and_see(second, drop_waiting, "Press Ctrl-X again to drop 27 waiting rounds.")
    press_and_settle(second, drop_waiting)
    expect screen_of(second).contains("│ shorthand, like")
    expect saved_text().ends_with("Rnd 5: (3 sc, inc) x6 (30)\n")

    // The save that follows Ctrl-Z doesn't call it off.
    press_and_settle(second, "{take_back}{drop_waiting}")
    expect screen_of(second).contains("Press Ctrl-X again to drop 1 waiting round.")
  })
}

test "Ctrl-X's question hides a refusal until it's called off, and outlasts a resize"
    with scenarios {
  on_machine(() => {
    (refusal, question) =
      ("Not accepted. That uses 5", "Press Ctrl-X again to drop 1 waiting round.")
    app = start_run()
    press_and_see(app, "6 sc\r6 inc\r{take_back}{clear_line}5 inc\r", refusal)
    press_and_see(app, drop_waiting, question)
    expect not screen_of(app).contains(refusal)
    press_and_see(app, left_arrow, refusal)
    press_and_see(app, drop_waiting, question)

    drawn = app.terminal_output().size
    app.resize(70, 24)
    expect becomes_true(5s, () => app.terminal_output()[drawn..].contains(question))
    press_and_settle(app, drop_waiting)
    expect saved_text().ends_with("{ring}\n")
  })
}

test "Ctrl-L, which only redraws, calls off a drop too" with scenarios {
  on_machine(() => {
    expect end_run(start_run(), "6 sc\r{take_back}{drop_waiting}{redraw}{drop_waiting}{quit}") == 0
    expect saved_text().ends_with("\n- 6 sc\n")
  })
}

test "after one Ctrl-X, any other key does just what it would have done without it" {
  key = each((some_keys + idle_keys + [pasted("sc")]).filter(other => other != drop_waiting))
  var slipped = app_with_two_waiting(), steady = app_with_two_waiting()
  expect press(edit slipped, "{drop_waiting}{key}") == press(edit steady, key)
  expect slipped == steady
}

test "whatever is pressed, only two Ctrl-X in a row leave fewer rounds" (choices: List<u8?>) {
  keys = some_keys + idle_keys
  var app = app_with_two_waiting(), previous = ""
  for choice in choices.first_items(12) {
    key = if choice is some(index) { keys[index % keys.size] } else { drop_waiting }
    total = app.pattern.rounds.size + app.waiting.size
    _ = press(edit app, key, (40, 16))
    expect app.pattern.rounds.size + app.waiting.size >= total
      or (key == drop_waiting and previous == drop_waiting)
    previous = key
  }
}
