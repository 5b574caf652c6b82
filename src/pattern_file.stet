// The saved pattern, which is plain text to crochet from, and is read back to carry on.
part proofs/pattern_file

import ./jar { Jar }
import ./pattern { Pattern, may_follow }
import ./round { Round, made_by }
import ./shorthand { Entry, after_label }
import ./wall

pub data Design { jar: Jar = :honey_pot, pattern: Pattern = Pattern.new() }

const legend = [
  "sc: one single crochet. inc: two in the same stitch. dec: two stitches joined into one.",
  "The number that ends a round is how many stitches it makes.",
]

const ending = "Fasten off."

fn title(jar: Jar) -> Text { "Crochet a Jar by Numbers: {jar.title}" }

pub fn write(design: Design) -> Text {
  claim shows(result.lines(), design)

  all_lines = lines(design)
  proof joined_lines_split(all_lines, design)
  "{all_lines.join("\n")}\n"
}

// The title and the legend come before the rounds, each with a blank line.
const lines_before_rounds = 5

// Whether these are the lines of the design's file. Each round has one, in order, which ends with
// the number of stitches that working it makes.
pub spec fn shows(lines: [List<u8>], design: Design) -> Bool {
  rounds = design.pattern.rounds
  end = lines_before_rounds + rounds.size
  (lines.size == end or (lines.size == end + 2 and lines[end] == "" and lines[end + 1] == ending))
    and lines[0] == title(design.jar)
    and lines[1] == ""
    and lines[2] == legend[0]
    and lines[3] == legend[1]
    and lines[4] == ""
    and every index, round in rounds {
      lines[lines_before_rounds + index] == round_line(index + 1, round)
    }
}

spec fn round_line(number: Int, round: Round) -> List<u8> {
  "Rnd " + signed_decimal(number) + ":" + after_label(round, number == 1)
}

fn lines(design: Design) -> List<Text> {
  claim shows(result, design)

  rounds = design.pattern.rounds
  var lines: List<Text> = [title(design.jar), "", legend[0], legend[1], ""]
  for index, round in rounds {
    invariant lines.size == lines_before_rounds + index

    lines.push(line_for(index + 1, round))
  }

  if design.jar.is_reached_by(wall.top(rounds)) { lines.append(["", ending]) }
  lines
}

fn line_for(number: Int, round: Round) -> Text {
  claim result == round_line(number, round)

  place = if number == 1 { " in a magic ring" } else { "" }
  "{label(number)} {round.shorthand()}{place} ({round.makes})"
}

fn label(number: Int) -> Text { "Rnd {number}:" }

pub data BadLine { number: Int, reason: Text }

// Any line after the title is taken for a round, unless it's blank, the legend or the ending.
spec fn is_round_line(line: [u8]) -> Bool {
  words = line.trim()
  words != "" and words != ending and words != legend[0] and words != legend[1]
}

// Whether the line has this round, under this number.
spec fn has_round(line: Str, number: Int, round: Round) -> Bool {
  line.strip_prefix(label(number)) is some(text)
    and shorthand.parse(text) returns entry
    and entry.round == round
}

// Whether these rounds are those on the lines after the title, with none left out or added.
spec fn are_rounds_of(lines: [Str], rounds: [Round]) -> Bool {
  require lines.size > 0

  rounds.size == lines[1..].count(line => is_round_line(line)) and every index in 1..lines.size {
    earlier = lines[1..index].count(line => is_round_line(line))
    if is_round_line(lines[index]) {
      earlier < rounds.size and has_round(lines[index].trim(), earlier + 1, rounds[earlier])
    }
  }
}

// Whether two designs have the same jar and the same stitches, however those are grouped.
spec fn is_worked_like(one: Design, other: Design) -> Bool {
  one.jar == other.jar
    and one.pattern.rounds.size == other.pattern.rounds.size
    and every index, round in one.pattern.rounds {
      round.stitches == other.pattern.rounds[index].stitches
    }
}

// The next run carries on from just what was saved.
pub proof fn reads_back(design: Design) { claim is_worked_like(read(write(design)), design) }

// Checks each round as if it were typed. A line that `write` wouldn't put back is refused, since
// the next save would lose it.
pub fn read(text: Str) -> Design {
  claim if succeeds and not text.is_blank() { are_rounds_of(text.lines(), result.pattern.rounds) }

  claim every design: Design {
    if shows(text.lines(), design) { succeeds and is_worked_like(result, design) }
  }

  all_lines = text.lines()
  if text.is_blank() { return Design {} }
  jar = Jar.all.first_where(jar => title(jar) == all_lines[0].trim())
    else fail BadLine { number: 1, reason: "That isn't the title of a jar pattern." }

  var pattern = Pattern.new()
  for index in 1..all_lines.size {
    invariant are_rounds_of(all_lines[..index], pattern.rounds)
    invariant every design: Design {
      if shows(all_lines, design) {
        rounds = design.pattern.rounds
        pattern.rounds.size == min(max(index - lines_before_rounds, 0), rounds.size)
          and every i, round in pattern.rounds { round.stitches == rounds[i].stitches }
      }
    }

    prove every design: Design {
      if shows(all_lines, design) { is_read_as(all_lines[index].trim(), index, design) }
    } by {
      line_is_read(all_lines, index, design)
    }

    line = all_lines[index].trim()
    if line.is_empty() or line == ending or legend.has(line) { continue }
    add_round(edit pattern, line, index + 1)
  }

  Design { jar, pattern }
}

fn add_round(edit pattern: Pattern, line: Str, number: Int) {
  claim if succeeds {
    pattern.rounds.last() is some(round)
      and pattern.rounds == old pattern.rounds + [round]
      and has_round(line, pattern.rounds.size, round)
  }

  claim every round: Round {
    if line == round_line((old pattern.rounds).size + 1, round)
        and may_follow(old pattern.rounds, Entry { round }) {
      succeeds and pattern.rounds.last() is some(last) and last.stitches == round.stitches
    }
  }

  expected = label(pattern.rounds.size + 1)
  text = line.strip_prefix(expected)
    else fail BadLine { number, reason: "It should begin with \"{expected}\"." }
  entry = shorthand.parse(text) catch mistake { fail BadLine { number, reason: mistake.message() } }
  pattern.add(entry) catch refusal { fail BadLine { number, reason: refusal.message() } }
}
