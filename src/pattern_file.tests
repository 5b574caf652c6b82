import ./design { Design }
import ./round { Count, can_make }
import ./helpers/samples { AnyJar, Space, pattern_of, respaced, tin, tin_file }
import ./suggestion

const small_pot = """
  Crochet a Jar by Numbers: Jam jar

  sc: one single crochet. inc: two in the same stitch. dec: two stitches joined into one.
  The number that ends a round is how many stitches it makes.

  Rnd 1: 6 sc in a magic ring (6)
  Rnd 2: 6 inc (12)
  Rnd 3: (sc, inc) x6 (18)
  Rnd 4: 2 sc, (dec, 3 sc) x3, sc (15)

  """

fn small_design() -> Design {
  rounds = ["sc 6", "inc x6", "[sc inc]*6", "2sc,(dec,3sc)x3,sc"]
  Design { target: :fixed(:jam_jar, none), pattern: pattern_of(rounds) }
}

test "each round is written with its count" { expect write(small_design()) == small_pot }

test "a pattern that reaches the rim is fastened off" {
  design = Design { pattern: pattern_of(List.filled(17, "30 sc")) }
  expect write(design).ends_with("Rnds 2-17: 30 sc (30)\n\nFasten off.\n")
  expect read(write(design)) == design
}

test "a round that's added by hand after the ending is kept, and other words there are refused" {
  finished = write(Design { pattern: pattern_of(List.filled(17, "30 sc")) })
  expect write(read("{finished}Rnd 18: dec x15\n"))
    .ends_with("Rnds 2-17: 30 sc (30)\nRnd 18: 15 dec (15)\n\nFasten off.\n")
  expect read("{finished}Weave in the ends.\n") fails BadLine { line_number: 10, .. }
}

test "a pattern reads back, even after an editor has changed its line ends" {
  text = each(small_pot, small_pot.replace("\n", " \r\n"), "\u{feff}{small_pot}\n\n")
  expect read(text) == small_design()
  expect read("\n") == Design {}
}

test "a file that's been changed for the worse is refused, with its line" {
  expect read("eggs\nflour") fails BadLine { line_number: 1, .. }
  expect read(small_pot.replace("(12)", "(13)")) fails BadLine {
    line_number: 7,
    reason: "You counted 13, but that round makes 12.",
  }

  expect read(small_pot.replace("6 inc (12)", "6 sc")) fails BadLine { line_number: 8, .. }
  expect read(small_pot.replace("6 inc", "6 dc")) fails BadLine { line_number: 7, .. }
  expect read("{small_pot}Use blue yarn.") fails BadLine {
    line_number: 10,
    reason: "It should begin with \"Rnd 5:\".",
  }
}

// What's saved of the rounds after a ring of six.
fn saved_after_ring(rounds: [Str]) -> Text {
  write(Design { pattern: pattern_of(["6 sc"] + rounds) })
    .lines()[6..]
    .filter(line => line.starts_with("Rnd"))
    .join("\n")
}

test "straight rounds share a line if their stitches are the same, and keep the first's spelling" {
  expect saved_after_ring(["6 sc"]) == "Rnd 2: 6 sc (6)"
  expect saved_after_ring(["(2 sc) x3", "6 sc"]) == "Rnds 2-3: (2 sc) x3 (6)"
  expect saved_after_ring(["(inc, dec) x2", "inc dec inc dec"]) == "Rnds 2-3: (inc, dec) x2 (6)"
}

test "straight rounds with different stitches keep their own lines" {
  expect saved_after_ring(["6 sc", "(inc, dec) x2", "(dec, inc) x2", "6 sc", "6 sc"]) == """
    Rnd 2: 6 sc (6)
    Rnd 3: (inc, dec) x2 (6)
    Rnd 4: (dec, inc) x2 (6)
    Rnds 5-6: 6 sc (6)
    """
}

test "a wall of more than 200 rounds takes several lines, and reads back" {
  (straight, saved) = each(
    (200, "Rnds 2-201: 6 sc (6)"),
    (201, "Rnds 2-201: 6 sc (6)\nRnd 202: 6 sc (6)"),
    (402, "Rnds 2-201: 6 sc (6)\nRnds 202-401: 6 sc (6)\nRnds 402-403: 6 sc (6)"),
  )
  expect saved_after_ring(List.filled(straight, "6 sc")) == saved

  design = Design { pattern: pattern_of(List.filled(straight + 1, "6 sc")) }
  expect read(write(design)) == design
}

test "a Rnds line is read as if it were typed for each of its rounds" {
  (last, typed) = (each(6, 7, 204), each("15 sc (15)", "SC x15", "inc, dec, 12 sc [15 sts]"))
  var spelled_out = copy small_pot
  for number in 5..=last { spelled_out.add("Rnd {number}: {typed}\n") }
  next = "Rnd {last + 1}: 15 inc\n"
  expect read("{small_pot}Rnds 5-{last}: {typed}\n{next}") == read(spelled_out + next)
}

test "a Rnds line with bad numbers is refused, with its line" {
  (labels, reason) = each(
    ("6-9|4-9|05-9| 5-9|5|5 -9|5–9|5‑9|5 to 9", "It should begin with \"Rnds 5-\"."),
    ("5-|5- 9|5--9|5-+9|5-9 |5-7-9|5-9.0", "A number and a colon should follow the hyphen."),
    ("5-5|5-4|5-0", "Its last round has to come after round 5."),
    (
      "5-205|5-9223372036854775807|5-99999999999999999999",
      "A line can't cover more than 200 rounds.",
    ),
    ("5-09", "It should begin with \"Rnds 5-9:\"."),
  )
  for numbers in labels.split('|') {
    expect read("{small_pot}Rnds {numbers}: 15 sc\n") fails BadLine { line_number: 10, reason }
  }
}

test "a Rnds line is refused unless each of its rounds would be accepted" {
  (typed, reason) = each(
    ("15 sc (16)", "You counted 16, but that round makes 15."),
    ("14 sc", "That uses 14 stitches, but the last round made 15: 1 left over."),
    ("15 inc (30)", "That uses 15 stitches, but the last round made 30: 15 left over."),
    ("15 dc", "\"dc\" isn't a stitch. The stitches are sc, inc and dec."),
    ("", "A stitch is missing: sc, inc or dec."),
  )
  expect read("{small_pot}Rnds 5-6: {typed}\n") fails BadLine { line_number: 10, reason }
}

test "the line after a Rnds line can't skip a round, or cover one again" {
  expect read("{small_pot}Rnds 5-8: 15 sc\nRnd {each(6, 8, 10)}: 15 sc\n") fails BadLine {
    line_number: 11,
    reason: "It should begin with \"Rnd 9:\".",
  }
}

test "a Rnds line may begin at round 1, unless it names the ring" {
  empty = write(Design {})
  expect read("{empty}Rnds 1-3: 6 sc").pattern == pattern_of(["6 sc", "6 sc", "6 sc"])
  expect read("{empty}Rnds 1-3: 6 sc in a magic ring") fails BadLine {
    line_number: 6,
    reason: "Only round 1 goes into the ring.",
  }
}

const heading = "\nTaken back, to work again:\n"

fn rounds_of(texts: [Str]) -> List<Round> { texts.map(text => shorthand.parse(text).round) }

test "waiting rounds follow the ending, and needn't fit" {
  pattern = pattern_of(List.filled(17, "30 sc"))
  design = Design { pattern, waiting: rounds_of(["sc 6 in mr (6)", "[sc dec]*4"]) }
  expect write(design).ends_with("(30)\n\nFasten off.\n{heading}- 6 sc\n- (sc, dec) x4\n")
  expect read(write(design)) == design
}

test "waiting rounds that were edited by hand are tidied" {
  edited = "{small_pot}{heading}\r\n  -  INC x6 (12) \r\n\n- 6 sc in mr\nFasten off."
  expect write(read(edited)) == "{small_pot}{heading}- 6 inc\n- 6 sc\n"
  expect read("{small_pot}{heading}") == small_design()
}

test "a closing count in sc is read on a shared line and on a waiting one" {
  expect write(read("{small_pot}Rnds 5-6: 15 sc (15 sc)\n{heading}- 6 inc (12 sc)\n- sc, (2 sc)\n"))
    == "{small_pot}Rnds 5-6: 15 sc (15)\n{heading}- 6 inc\n- sc, 2 sc\n"
}

test "a bad waiting line is refused, with its line" {
  (line, reason) = each(
    ("- 6 dc", "\"dc\" isn't a stitch. The stitches are sc, inc and dec."),
    ("- 5000 inc", "A round can't make more than 9,999 stitches."),
    ("- 6 inc (13)", "You counted 13, but that round makes 12."),
    ("Rnd 5: 15 sc (15)", "It should begin with \"- \"."),
    ("Rnds 5-6: 15 sc (15)", "It should begin with \"- \"."),
  )
  expect read("{small_pot}{heading}- 15 sc\n{line}\n") fails BadLine { line_number: 13, reason }
}

test "a waiting line without its heading is refused" {
  expect read("{small_pot}- 15 sc\n") fails BadLine { line_number: 10, .. }
}

test "a file is read the same with any kind of space" (spaces: [Space; 3]) {
  tidy = "{small_pot}{heading}- (2 sc, inc) x5\n"
  expect write(read(respaced(tidy.replace("\n", " \n "), spaces))) == tidy
}

const gauge_line = "Gauge: 20 sts, 24 rnds per 10 cm\n"
const profile_line = "Around at each height: 24 at 0, 24 at 10\n"

test "measurements follow the legend, whichever jar is the target" {
  (target, name) =
    each((Target.mine(tin()), "My jar"), (Target.fixed(:bud_vase, tin()), "Bud vase"))
  design = Design { target, pattern: pattern_of(["6 sc"]) }
  expect write(design) == tin_file.replace("My jar", name) and read(write(design)) == design
  expect write(Design { target }).ends_with("makes.\n\n{gauge_line}{profile_line}\n")
}

test "measurements that were edited by hand are tidied" (spaces: [Space; 3]) {
  without = tin_file.replace(gauge_line, "")
  edited = each(
    tin_file.replace(gauge_line, "  GAUGE :20 STS,24 rnds  per 10.0 CM \r\n"),
    tin_file.replace(profile_line, "around  at each  Height:  24.00 at 0,24 AT 10\n"),
    "{without}{gauge_line}",
  )
  expect write(read(respaced(edited, spaces))) == tin_file
}

test "a bad, repeated or lone line of measurements is refused, with its line" {
  (from, to, line_number, reason) = each(
    ("24 at 10", "24 at 0", 7, "Around at each height: Heights have to rise, but 0 follows 0."),
    ("10 cm", "10 mm", 6, "Gauge: It has to end with its unit, cm or in."),
    ("Gauge", "Guage", 6, "It should begin with \"Rnd 1:\"."),
    (gauge_line, "", 6, "The \"Gauge:\" line that goes with it is missing."),
    (profile_line, "", 6, "The \"Around at each height:\" line that goes with it is missing."),
    ("(6)\n", "(6)\n{gauge_line}"[..], 10, "Line 6 is already \"Gauge:\"."),
    ("Rnd 1", "{profile_line}Rnd 1"[..], 9, "Line 7 is already \"Around at each height:\"."),
    ("(6)\n", "(6)\n{heading}{gauge_line}"[..], 12, "It should begin with \"- \"."),
  )
  text = tin_file.replace("My jar", each("My jar", "Jam jar")).replace(from, to)
  expect read(text) fails BadLine { line_number, reason }
}

test "only My jar can't do without measurements" {
  bare = tin_file.replace(gauge_line, "").replace(profile_line, "")
  expect read(bare) fails BadLine { line_number: 1, reason: "My jar's measurements are missing." }
  expect read(bare.replace("My jar", "Honey pot")) == Design { pattern: pattern_of(["6 sc"]) }
}

type Few = Int where 0 <= it <= 3

test "any measurements read back exactly" (mine: AnyJar, jar: Jar?, worked: Few, waiting: Few) {
  measured = mine.measurements() else return
  design = Design {
    target: if jar is some(fixed) { :fixed(fixed, measured) } else { :mine(measured) },
    pattern: pattern_of(List.filled(worked, "6 sc")),
    waiting: rounds_of(List.filled(waiting, "6 inc")),
  }

  expect read(write(design)) == design
}

// Each round's number and count, as someone who crochets from the text would find them.
fn counts_shown(text: Str) -> List<Text> {
  var shown = List<Text>()
  for line in text.lines().filter(line => line.starts_with("Rnd")) {
    words = line.words().list()
    ends = words[1].trim_suffix(":").split('-').map(end => end.to_int() else panic("not a number"))
    for number in ends[0]..=ends[ends.size - 1] { shown.push("{number} {words[words.size - 1]}") }
  }

  shown
}

// Each of these uses six stitches, and makes six.
table Straight | typed: Str {
  plain        | "6 sc"
  grouped      | "(2 sc) x3"
  wavy         | "(inc, dec) x2"
  mirrored     | "(dec, inc) x2"
}

type Wall = List<(Straight, u8)> where it.size <= 5

test "any wall opens from a line for each round, and keeps its numbers and stitches when it's saved" (
  bands: Wall,
) {
  var old_text = "{write(Design {})}Rnd 1: 6 sc in a magic ring (6)\n"
  var typed: List<Str> = ["6 sc"]
  for (round, height) in bands {
    for _ in 0..height {
      typed.push(round.typed)
      old_text.add("Rnd {typed.size}: {round.typed} (6)\n")
    }
  }

  design = read(old_text)
  expect design.pattern == pattern_of(typed)
  expect counts_shown(write(design)) == counts_shown(old_text)
  expect read(write(design)).pattern.rounds.map(round => round.stitches)
    == design.pattern.rounds.map(round => round.stitches)
}

type Change = Int where -9 <= it <= 9

test "any pattern shows its counts and reads back" (jar: Jar, changes: List<Change>) {
  var pattern = pattern_of(["9 sc"]), counts: List<Int> = [9]
  for change in changes.first_items(25) {
    below = pattern.rounds[pattern.rounds.size - 1]
    if not can_make(below.makes, below.makes + change) { continue }
    pattern.add(shorthand.Entry {
      round: suggestion.round_after(pattern.rounds, below.makes + change),
    })

    counts.push(below.makes + change)
  }

  text = write(Design { target: :fixed(jar, none), pattern })
  expect counts_shown(text) == List.filled_by(counts.size, index => "{index + 1} ({counts[index]})")
  expect write(read(text)) == text
}
