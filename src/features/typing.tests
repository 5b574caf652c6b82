// Typing a round, and whether Enter accepts it.
import server/scenarios { write_file }
import ../app { App }
import ../helpers/keyboard { backspace, pasted, quit, up_arrow }
import ../helpers/machine { end_run, saved_rounds, saved_text, start_run, wait_for }
import ../helpers/samples { Space, respaced, ring }
import ../helpers/session { draft_after, has_row, press, screen_after, shorthands }
import ../main { on_machine }

test "accepted rounds are listed with their counts" {
  screen = screen_after("6 sc\rinc x6\r(sc inc)x6\r")
  expect has_row(screen, [" 2 6 inc", "(12)"]) and has_row(screen, [" 3 (sc, inc) x6", "(18)"])
  expect screen.contains("Round 4") and screen.contains("Use exactly 18 stitches.")
}

test "the arithmetic follows the typing" {
  expect screen_after("6 sc\r(sc, inc").contains("Close the bracket")
  expect screen_after("6 sc\r(sc, inc) x2").contains("but the last round made 6: 2 left over.")
  expect screen_after("6 sc\r(sc, inc) x3").contains("Uses all 6 and makes 9.")
  expect screen_after("6 sc\r(sc, inc) x3 (8)").contains("You counted 8, but that round makes 9.")
}

test "a refused round stays to be mended" {
  var app = App {}
  expect press(edit app, "6 sc\rinc x5\r").contains("Not accepted. That uses 5 stitches")
  expect app.pattern.rounds.size == 1 and app.draft == "inc x5"
  expect not press(edit app, "{backspace}6").contains("Not accepted")
  _ = press(edit app, "\r")
  expect app.pattern.available() == 12 and app.draft == ""
}

test "Up brings back an earlier round" {
  expect draft_after("6 sc\r3 dec\r{up_arrow}") == "3 dec"
    and draft_after("6 sc\r3 dec\r{up_arrow}{up_arrow}") == "6 sc"
}

test "Enter checks the count and the ring that were typed with a round" {
  (typed, reason) = each(
    ("6 inc (13)", "You counted 13, but that round makes 12."),
    ("6 inc in mr", "Only round 1 goes into the ring."),
  )
  var app = App {}
  expect press(edit app, "6 sc\r{typed}\r").contains("Not accepted. {reason}")
  expect shorthands(app) == ["6 sc"] and app.draft == typed
}

test "a closing count may say sc, unless it's the whole round or follows a comma" {
  (typed, said) = each(
    ("(sc, inc) x6 (18 sc)", "Uses all 12 and makes 18."),
    ("(sc, inc) x6 [18 SC]", "Uses all 12 and makes 18."),
    ("(sc, inc) x6 (17 sc)", "You counted 17, but that round makes 18."),
    ("(12 sc)", "Uses all 12 and makes 12."),
    ("6 sc, (6 sc)", "Uses all 12 and makes 12."),
    ("6 sc (3 sc) x2", "Uses all 12 and makes 12."),
  )
  expect screen_after("6 sc\r6 inc\r{typed}").contains(said)
}

test "a closing (6 sc) is round 1's count, whether it's typed or in the file" with scenarios {
  on_machine(() => {
    typed = each("6 sc (6 sc)", "6 sc in a magic ring (6 sc)")
    expect end_run(start_run(), "{typed}\r{quit}") == 0 and saved_rounds() == [ring]

    write_file("jar.txt", saved_text().replace(ring, "Rnd 1: {typed}"))
    wait_for(start_run(), "Use exactly 6 stitches.")
  })
}

test "a misplaced repeat is told how to write one" {
  typed = each(
    "2 sc x6",
    "6 x (sc, inc)",
    "6 (sc, inc)",
    "*sc, inc* x6",
    "6 (2 sc)",
    "6 x (2 sc)",
    "(sc, inc)* x6",
  )
  expect screen_after("6 sc\r6 inc\r{typed}\r")
    .contains("Not accepted. Write a repeat as in (sc, inc) x6.")
}

test "a count with a thousands comma is refused for its comma" {
  typed = each("1,000 sc", "1,200 sc", "sc x1,000", "1000 sc (1,000)", "1,000,000 sc")
  expect screen_after("{typed}\r").contains("Not accepted. Write the count without a comma.")
}

test "no other round is blamed for a repeat or a comma" {
  (typed, said) = each(
    ("sc, 12", "A stitch is missing: sc, inc or dec."),
    ("sc 1,100 sc, 12 (113 sc)", "A stitch is missing: sc, inc or dec."),
    ("1, 200 sc", "A stitch is missing: sc, inc or dec."),
    ("1,20 sc", "A stitch is missing: sc, inc or dec."),
    ("0 sc", "A count has to be from 1 to 9,999."),
    ("sc 1,100 sc, 0 sc", "A count has to be from 1 to 9,999."),
    ("sc 1,100 dc", "\"dc\" isn't a stitch."),
    ("sc 1,100 sc", "Use exactly 101 stitches."),
  )
  expect screen_after("{typed}\r").contains(said)
}

test "Enter and Tab treat a draft the same with any kind of space" (spaces: [Space; 3]) {
  draft = each(" 15 ", " 3 inc, 9 sc ( 15 sts ) ")
  keys = "12 sc\r{draft}{each("\r", "\t")}"
  screen = screen_after(respaced(keys, spaces))

  // A draft that's refused stays as it was typed.
  expect screen.replace("\u{a0}", " ").replace("\u{202f}", " ") == screen_after(keys)
}

test "a round that's pasted with a no-break space is saved with a plain one" with scenarios {
  on_machine(() => {
    expect end_run(start_run(), pasted("6\u{a0}sc") + "\r{quit}") == 0 and saved_rounds() == [ring]
  })
}
