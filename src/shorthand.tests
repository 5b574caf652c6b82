fn tidied(text: Str) -> Text { parse(text).round.shorthand() }

test "the usual ways to write a round all mean the same" {
  text =
    each("(2 sc, inc) x6", "(2sc inc)x6", "[SC 2, INC] * 6", "  (sc x2, 1 inc,) × 6 ", "(sc2,inc)6")
  expect tidied(text) == "(2 sc, inc) x6"
}

test "groups and single stitches can be mixed" {
  expect tidied("sc, (inc, 2 sc) x5, inc, sc") == "sc, (inc, 2 sc) x5, inc, sc"
  expect tidied("inc x6") == "6 inc"
  expect tidied("3 sc 2 dec (sc, inc)") == "3 sc, 2 dec, sc, inc"
}

test "a round can end with the ring and with its count" {
  entry = parse(each("6 sc in a magic ring (6)", "6sc in MR [6]", "sc 6 in ring (6 sts)"))
  expect entry.round.makes == 6 and entry.names_ring and entry.stated_count == 6
  expect parse("(6 sc)").stated_count is none and not parse("6 sc").names_ring
}

test "only closing brackets with just a number and then sc are a count" {
  counted = parse(each("6 sc( 6sc )", "(6 sc) (6 sc)", "6 sc (6 sc]", "6 sc, in mr [6 sc)"))
  expect counted.round.makes == 6 and counted.stated_count == 6

  ending = each("(sc 6)", "(6 sc,)", "(3 sc 3 sc)", "(3 inc)", "(6 sc) (12)", "(6 sc) in mr")
  expect parse("6 sc {ending}").round.makes == 12
}

test "a bare closing count may follow a comma, but needs brackets of one kind" {
  counted = parse(each("6 sc, (6)", "6 sc, (6 sts)", "6 sc (06)", "6 sc [6 sc)"))
  expect counted.round.makes == 6 and counted.stated_count == 6
  expect parse("6 sc (sc)").round.makes == 7 and parse("6 sc (6 sc) (12 sc)").round.makes == 12
  expect parse("6 sc (6]") fails Mistake.no_stitch
}

test "each mistake is named" {
  expect parse("6 dc") fails Mistake.unknown("dc")
  expect parse("-6 sc") fails Mistake.unknown("-")
  expect parse("6 sç") fails Mistake.unknown("s")
  expect parse(each("0 sc", "10000 sc", "(sc) x99999999999999999999")) fails Mistake.bad_count
  expect parse(each("", "6", "() x6", "sc,, inc", "sc)", "(6)")) fails Mistake.no_stitch
  expect parse("(sc, inc) x") fails Mistake.no_repeat_count
  expect parse("(sc, inc") fails Mistake.unclosed
  expect parse("((sc, inc) x2, sc) x3") fails Mistake.nested
  expect parse(each("sc 2 inc", "(sc, inc) 6 sc")) fails Mistake.needs_comma
  expect parse("(9999 sc) x9999") fails Mistake.too_large
}

test "a comma between two counts ends a run, whatever comes later" {
  expect tidied("dec x2,050 sc 1 inc") == "2 dec, 50 sc, inc"
  expect parse(each("sc 1,100 sc x6", "(dec x2,050 sc x1)")) fails Mistake.misplaced_repeat
}

test "a comma among digits is refused only if it can't be anything but a thousands comma" {
  accepted = ["(sc) x2,100 sc", "(sc 1,200 sc) x2", "sc 1000,200 sc"]
  expect accepted.map(text => Int(parse(text).round.makes)) == [102, 402, 1200]
  expect parse(
    each("sc 1,000 sc", "sc 1,200 (sc)", "6 sc (1,000 sts)")
  ) fails Mistake.comma_in_count
  expect parse("sc 1,0000 sc") fails Mistake.bad_count
}

type Few = Int where 1 <= it <= 12

test "a round's shorthand reads back as the same stitches" (
  shapes: List<(List<(Stitch, Few)>, Few)>,
) {
  var groups = List<Group>()
  for (pairs, times) in shapes.first_items(8) {
    runs = pairs.first_items(4).map(((stitch, count)) => Run { stitch, count })
    if runs.size > 0 { groups.push(Group { runs, times }) }
  }

  if groups.is_empty() { return }
  round = Round.new(groups)
  expect parse(round.shorthand()).round.stitches == round.stitches
}

const pieces = [
  "sc", "inc", "dec", "(", ")", "[", "]", ",", " ", "x", "0", "6", "9999", "in mr", "é",
]

test "any typing is either read or refused" (choices: List<u8>, tail: Text) {
  text = choices.map(choice => pieces[choice % pieces.size]).join("")
  entry = parse(each(text, text + tail)) catch _ { return }
  expect entry.round.makes > 0
}
