// What Tab puts in the draft. app.tests tries every count, and every even round.
import ../app { App }
import ../helpers/keyboard { next_target }
import ../helpers/session { draft_after, press, screen_after }

test "Tab suggests what the outline needs, and waits for Enter" {
  expect draft_after("\t") == "6 sc" and draft_after("\t\r\t") == "6 inc"
  expect draft_after("\t\r(sc, \t") == "6 inc"
}

test "Tab works out a round for a count, or evens out the learner's own" {
  expect draft_after("8\t") == "8 sc"
  expect draft_after("12 sc\r15\t") == "(3 sc, inc) x3"
  expect draft_after("12 sc\r3 inc, 9 sc\t\t") == "(3 sc, inc) x3"
}

test "Tab says so if no round can make the count" {
  expect screen_after("7 sc\r{each(0, 3, 15)}\t").contains("can only make from 4 to 14 stitches.")
  expect screen_after("{each(0, 10_000)}\t").contains("can only make from 1 to 9,999 stitches.")
}

test "a count for Tab may have commas, or be huge" {
  expect draft_after("600 sc\r1,000\t") == draft_after("600 sc\r1000\t")

  count = each("1,000", "9".repeat(25))
  var app = App {}
  screen = press(edit app, "6 sc\r{count}\t")
  expect screen.contains("This round can only make from 3 to 12 stitches.") and app.draft == count
}

test "Tab doesn't make a corner that the same round would miss from another start" {
  keys = each("{next_target}{next_target}5 sc\r" + "\t\r".repeat(4), "6\t\r10\t\r14\t\r20\t\r")
  screen = screen_after(keys)
  expect screen.contains("stacks 2 inc on inc.") and not screen.contains("corners")
}

test "Tab takes two stacks over one corner" {
  screen = screen_after("6 sc\r(sc, inc) x3\r(sc, inc) x2, 2 sc, inc, sc, inc\r16\t")
  expect screen.contains("Uses all 13 and makes 16.")
  expect screen.contains("Round 4 stacks 2 inc on inc. One more layer would make a corner.")
}
