// The saved pattern, which is plain text to crochet from, and is read back to carry on.
import ./jar { Jar }
import ./pattern { Pattern }
import ./round { Round, made_by }
import ./shorthand
import ./wall

pub data Design { jar: Jar = :honey_pot, pattern: Pattern = Pattern.new() }

const legend = [
  "sc: one single crochet. inc: two in the same stitch. dec: two stitches joined into one.",
  "The number that ends a round is how many stitches it makes.",
]

const ending = "Fasten off."

fn title(jar: Jar) -> Text { "Crochet a Jar by Numbers: {jar.title}" }

pub fn write(design: Design) -> Text { "{lines(design).join("\n")}\n" }

// The title and the legend come before the rounds, each with a blank line.
const lines_before_rounds = 5

fn lines(design: Design) -> List<Text> {
  // Each round has its line, in order, which ends with the stitches that working it makes.
  claim every i, round in design.pattern.rounds {
    result.get(lines_before_rounds + i) is some(line)
      and line == "{instruction(i + 1, round)} ({made_by(round.stitches)})"
  }

  rounds = design.pattern.rounds
  var lines: List<Text> = [title(design.jar), "", legend[0], legend[1], ""]
  for index, round in rounds {
    lines.push("{instruction(index + 1, round)} ({round.makes})")
  }

  if design.jar.is_reached_by(wall.top(rounds)) { lines.append(["", ending]) }
  lines
}

fn instruction(number: Int, round: Round) -> Text {
  place = if number == 1 { " in a magic ring" } else { "" }
  "{label(number)} {round.shorthand()}{place}"
}

fn label(number: Int) -> Text { "Rnd {number}:" }

pub data BadLine { number: Int, reason: Text }

// Any line after the title is taken for a round, unless it's blank, the legend or the ending.
spec fn is_round_line(line: [u8]) -> Bool {
  words = line.trim()
  words != "" and words != ending and words != legend[0] and words != legend[1]
}

// Whether the line has this round, under this number.
spec fn has_round(line: Str, number: Int, round: Round) -> Bool {
  line.strip_prefix(label(number)) is some(text)
    and shorthand.parse(text) returns entry
    and entry.round == round
}

// Whether these rounds are those on the lines after the title, with none left out or added.
spec fn are_rounds_of(lines: [Str], rounds: [Round]) -> Bool {
  require lines.size > 0

  rounds.size == lines[1..].count(line => is_round_line(line)) and every index in 1..lines.size {
    earlier = lines[1..index].count(line => is_round_line(line))
    if is_round_line(lines[index]) {
      earlier < rounds.size and has_round(lines[index].trim(), earlier + 1, rounds[earlier])
    }
  }
}

// Checks each round as if it were typed. A line that `write` wouldn't put back is refused, since
// the next save would lose it.
pub fn read(text: Str) -> Design {
  claim if succeeds and not text.is_blank() { are_rounds_of(text.lines(), result.pattern.rounds) }

  all_lines = text.lines()
  if text.is_blank() { return Design {} }
  jar = Jar.all.first_where(jar => title(jar) == all_lines[0].trim())
    else fail BadLine { number: 1, reason: "That isn't the title of a jar pattern." }

  var pattern = Pattern.new()
  for index in 1..all_lines.size {
    invariant are_rounds_of(all_lines[..index], pattern.rounds)

    line = all_lines[index].trim()
    if line.is_empty() or line == ending or legend.has(line) { continue }
    add_round(edit pattern, line, index + 1)
  }

  Design { jar, pattern }
}

fn add_round(edit pattern: Pattern, line: Str, number: Int) {
  claim if succeeds {
    pattern.rounds.last() is some(round)
      and pattern.rounds == old pattern.rounds + [round]
      and has_round(line, pattern.rounds.size, round)
  }

  expected = label(pattern.rounds.size + 1)
  text = line.strip_prefix(expected)
    else fail BadLine { number, reason: "It should begin with \"{expected}\"." }
  entry = shorthand.parse(text) catch mistake { fail BadLine { number, reason: mistake.message() } }
  pattern.add(entry) catch refusal { fail BadLine { number, reason: refusal.message() } }
}
