// The saved pattern, which is plain text to crochet from, and is read back to carry on.
part proofs/pattern_file

import ./jar { Jar }
import ./measurements { Field, Measurements, spelled_field }
import ./pattern { Pattern, Refusal, may_follow }
import ./round { Round, made_by, spelled }
import ./shorthand { Entry, after_label, is_ascii, with_plain_spaces }
import ./target { Target }
import ./wall

pub data Design {
  target: Target = target.first,
  pattern: Pattern = Pattern.new(),
  // The rounds that were taken back, with the next one to work first.
  waiting: List<Round> = [],
}

// Whether it has anything that the learner would miss.
pub fn Design.has_work(self) -> Bool {
  @pattern.rounds.size > 0 or @waiting.size > 0 or @target.measurements() is not none
}

const legend = [
  "sc: one single crochet. inc: two in the same stitch. dec: two stitches joined into one.",
  "The number that ends a round is how many stitches it makes.",
]

const ending = "Fasten off."

const waiting_heading = "Taken back, to work again:"
const bullet = "- "

// The most rounds that one line may cover, so that a slip of the finger can't add thousands.
const max_span = 200

// The numbers of the first and last rounds on one line.
data Span { first: Size, last: Size }

fn Span.size(self) -> Int { @last - @first + 1 }

fn Span.label(self) -> Text {
  claim result == spelled_label(@first, @last)

  if @first == @last { "Rnd {@first}:" } else { "Rnds {@first}-{@last}:" }
}

fn title(name: Str) -> Text { "Crochet a Jar by Numbers: {name}" }

pub fn write(design: Design) -> Text {
  claim shows(result.lines(), layout_of(design)) and is_ascii(result)

  all_lines = lines(design)
  proof joined_lines_split(all_lines, layout_of(design))
  "{all_lines.join("\n")}\n"
}

// The title, the legend and any measurements come before the rounds, each with a blank line.
spec fn lines_before_rounds(design: Design) -> Int {
  if design.target.measurements() is none { 5 } else { 8 }
}

// A design, and the rounds that go on each line of its file.
data Layout { design: Design, spans: List<Span> }

spec fn layout_of(design: Design) -> Layout { Layout { design, spans: spans_of(design.pattern) } }

spec fn is_straight(rounds: [Round], index: Int) -> Bool {
  1 <= index < rounds.size and rounds[index].makes == rounds[index - 1].makes
}

// Whether one line can stand for the rounds with these numbers, and all between them.
spec fn fits_one_line(rounds: [Round], first: Int, last: Int) -> Bool {
  1 <= first <= last <= rounds.size
    and if first < last {
      last - first + 1 <= 200 and every index in first - 1..last {
        is_straight(rounds, index) and rounds[index].stitches == rounds[first - 1].stitches
      }
    }
}

// The last number on the first `count` of these lines, or 0 if there are none.
spec fn last_number(spans: [Span], count: Int) -> Int {
  if count <= 0 or spans.size == 0 { 0 } else { spans[min(count, spans.size) - 1].last }
}

// Whether the numbers run from 1 to the last round, with none skipped or covered twice.
spec fn divides(spans: [Span], rounds: [Round]) -> Bool {
  last_number(spans, spans.size) == rounds.size and every index, span in spans {
    span.first == last_number(spans, index) + 1 and fits_one_line(rounds, span.first, span.last)
  }
}

// Whether these are the lines of a file that has the whole design.
spec fn shows(lines: [List<u8>], layout: Layout) -> Bool {
  divides(layout.spans, layout.design.pattern.rounds)
    and has_lines(lines, layout.design, layout.spans)
}

// Each span has a line, in order, with its first round's shorthand and the number of stitches that
// working it makes. Any waiting rounds come last, under their heading.
spec fn has_lines(lines: [List<u8>], design: Design, spans: [Span]) -> Bool {
  rounds = design.pattern.rounds
  end = lines_before_rounds(design) + spans.size
  first_waiting = lines.size - design.waiting.size
  size = if design.waiting.size > 0 { first_waiting - 2 } else { lines.size }
  (size == end or (size == end + 2 and lines[end] == "" and lines[end + 1] == ending))
    and lines[0] == title(design.target.title())
    and lines[1] == ""
    and lines[2] == legend[0]
    and lines[3] == legend[1]
    and lines[4] == ""
    and if design.target.measurements() is some(measured) {
      lines[5] == measured_line(measured, :gauge)
        and lines[6] == measured_line(measured, :profile)
        and lines[7] == ""
    }
    and every index, span in spans {
      rounds.get(span.first - 1) is some(round)
        and lines[lines_before_rounds(design) + index] == round_line(span, round)
    }
    and (design.waiting.size == 0 or (lines[size] == "" and lines[size + 1] == waiting_heading))
    and every index, round in design.waiting { lines[first_waiting + index] == waiting_line(round) }
}

spec fn measured_line(measured: Measurements, field: Field) -> List<u8> {
  field.label + ": " + spelled_field(measured, field)
}

spec fn round_line(span: Span, round: Round) -> List<u8> {
  spelled_label(span.first, span.last) + after_label(round, span.first == 1)
}

spec fn spelled_label(first: Int, last: Int) -> List<u8> {
  if first == last { return "Rnd " + signed_decimal(first) + ":" }
  "Rnds " + signed_decimal(first) + "-" + signed_decimal(last) + ":"
}

spec fn waiting_line(round: Round) -> List<u8> { "- " + spelled(round.groups) }

fn lines(design: Design) -> List<Text> {
  claim shows(result, layout_of(design))

  rounds = design.pattern.rounds
  var lines: List<Text> = [title(design.target.title()), "", legend[0], legend[1], ""]
  if design.target.measurements() is some(measured) {
    lines.append([field_line(measured, :gauge), field_line(measured, :profile), ""])
  }

  for index, span in spans_of(design.pattern) {
    invariant lines.size == lines_before_rounds(design) + index

    lines.push(line_for(span, rounds[span.first - 1]))
  }

  if design.target.outline().is_finished_by(wall.edges(rounds)) { lines.append(["", ending]) }
  if design.waiting.size > 0 { lines.append(["", waiting_heading]) }
  lines.append(design.waiting.map(round => "{bullet}{round.shorthand()}"))
  lines
}

fn field_line(measured: Measurements, field: Field) -> Text {
  claim result == measured_line(measured, field)

  "{field.label}: {measured.text(field)}"
}

// The rounds that go on each line. A round that repeats the one before uses as many stitches as it
// makes, so both are straight, unless one is round 1. Straight rounds with different stitches stay
// apart, since the line's one shorthand would lose all but the first.
fn spans_of(pattern: Pattern) -> List<Span> {
  claim divides(result, pattern.rounds)

  // No line could have taken the next round too.
  claim every span in result { not fits_one_line(pattern.rounds, span.first, span.last + 1) }

  rounds = pattern.rounds
  var spans = List<Span>()
  for index, round in rounds {
    invariant spans.size <= index and last_number(spans, spans.size) == index
    invariant every at, span in spans {
      span.first == last_number(spans, at) + 1 and fits_one_line(rounds, span.first, span.last)
    }

    invariant every at in 0..spans.size - 1 {
      not fits_one_line(rounds, spans[at].first, spans[at].last + 1)
    }

    is_repeat = index > 1 and round.stitches == rounds[index - 1].stitches
    if is_repeat and spans[spans.size - 1].size() < max_span {
      spans[spans.size - 1].last += 1
    } else {
      spans.push(Span { first: index + 1, last: index + 1 })
    }
  }

  spans
}

fn line_for(span: Span, round: Round) -> Text {
  claim result == round_line(span, round)

  place = if span.first == 1 { " in a magic ring" } else { "" }
  "{span.label()} {round.shorthand()}{place} ({round.makes})"
}

pub data BadLine { number: Int, reason: Text }

// Any line after the title is taken for a round, unless it's blank or is one of the fixed lines.
spec fn is_round_line(line: [u8]) -> Bool {
  words = line.trim()
  words != ""
    and words != ending
    and words != waiting_heading
    and words != legend[0]
    and words != legend[1]
}

// Above the waiting rounds, a line may have measurements instead.
spec fn is_worked_line(line: Str) -> Bool { is_round_line(line) and field_of(line.trim()) is none }

// Whether the line has this round, after this label or bullet.
spec fn has_round(line: Str, prefix: Str, round: Round) -> Bool {
  line.strip_prefix(prefix) is some(text)
    and shorthand.parse(text) returns entry
    and entry.round == round
}

// Whether the line is labeled with this span, and has each of the rounds in it.
spec fn has_span(line: Str, span: Span, rounds: [Round]) -> Bool {
  1 <= span.first <= span.last <= rounds.size
    and span.last - span.first + 1 <= 200
    and has_round(line, span.label(), rounds[span.first - 1])
    and every index in span.first..span.last { rounds[index] == rounds[span.first - 1] }
}

// Whether these rounds are those on the lines after the title, with none left out or added.
spec fn are_rounds_of(lines: [Str], rounds: [Round]) -> Bool {
  decreases lines.size

  if lines.size <= 1 { return rounds.size == 0 }
  (earlier, line) = (lines[..lines.size - 1], lines[lines.size - 1])
  if not is_worked_line(line) { return are_rounds_of(earlier, rounds) }
  any span: Span {
    span.last == rounds.size
      and has_span(line.trim(), span, rounds)
      and are_rounds_of(earlier, rounds[..span.first - 1])
  }
}

// Whether these waiting rounds are those on the lines, with none left out or added.
spec fn are_waiting_in(lines: [Str], waiting: [Round]) -> Bool {
  waiting.size == lines.count(line => is_round_line(line)) and every index in 0..lines.size {
    earlier = lines[..index].count(line => is_round_line(line))
    if is_round_line(lines[index]) {
      earlier < waiting.size and has_round(lines[index].trim(), "- ", waiting[earlier])
    }
  }
}

// Whether the rounds have the same stitches, however those are grouped.
spec fn are_worked_alike(rounds: [Round], others: [Round]) -> Bool {
  rounds.size == others.size
    and every index, round in rounds { round.stitches == others[index].stitches }
}

spec fn is_worked_like(one: Design, other: Design) -> Bool {
  one.target == other.target
    and are_worked_alike(one.pattern.rounds, other.pattern.rounds)
    and are_worked_alike(one.waiting, other.waiting)
}

// The next run carries on from just what was saved.
pub proof fn reads_back(design: Design) { claim is_worked_like(read(write(design)), design) }

// A file with a line for each round, as earlier versions saved, is read back too.
pub proof fn line_for_each_round_is_read(text: Str, design: Design, spans: List<Span>) {
  require spans.size == design.pattern.rounds.size
  require every index, span in spans { span.first == index + 1 and span.last == index + 1 }
  require is_ascii(text) and has_lines(text.lines(), design, spans)
  claim is_worked_like(read(text), design)

  prove shows(text.lines(), Layout { design, spans })
}

// Checks each round as if it were typed. A line that `write` wouldn't put back is refused, since
// the next save would lose it.
pub fn read(text: Str) -> Design {
  claim if succeeds and with_plain_spaces(text) returns spaced and not spaced.is_blank() {
    heading = find_heading(spaced.lines())
    are_rounds_of(spaced.lines()[..heading], result.pattern.rounds)
      and are_waiting_in(spaced.lines()[heading..], result.waiting)
  }

  claim every layout: Layout {
    if shows(with_plain_spaces(text).lines(), layout) {
      succeeds and is_worked_like(result, layout.design)
    }
  } by {
    file_is_not_blank(with_plain_spaces(text), layout)
  }

  plain = with_plain_spaces(text)
  all_lines = plain.lines()
  if plain.is_blank() { return Design {} }
  jar = Jar.all.first_where(jar => title(jar.title) == all_lines[0].trim())
  if jar is none and title(target.my_title) != all_lines[0].trim() {
    fail BadLine { number: 1, reason: "That isn't the title of a jar pattern." }
  }

  heading = find_heading(all_lines)
  Design {
    pattern: read_worked(all_lines, heading),
    waiting: read_waiting(all_lines, heading),
    target: target_for(jar, read_measurements(all_lines)),
  }
}

// `jar` is none if the title names My jar.
fn target_for(jar: Jar?, take measured: Measurements?) -> Target {
  if jar is some(fixed) { return :fixed(fixed, measured) }
  :mine(measured else fail BadLine { number: 1, reason: "My jar's measurements are missing." })
}

// The position of the waiting rounds' heading, or the number of lines if there's none.
fn find_heading(all_lines: [Str]) -> Size {
  claim min(1, all_lines.size) <= result <= all_lines.size
  claim every index in 1..result { all_lines[index].trim() != waiting_heading }
  claim result == all_lines.size or all_lines[result].trim() == waiting_heading
  claim every layout: Layout {
    if shows(all_lines, layout) { result == heading_of(all_lines.size, layout.design) }
  } by {
    line_is_read(all_lines, result, layout)
  }

  for index in 1..all_lines.size {
    if all_lines[index].trim() == waiting_heading { return index }
  }

  all_lines.size
}

// The field that a line is labeled with, whatever its case and spaces.
fn field_of(line: Str) -> Field? {
  claim if is_unlabeled(line) { result is none }
  claim every field: Field {
    if line.starts_with(field.label + ":") { result == field }
  }

  (typed, some(_)) = line.cut(':') else return none
  Field.all.first_where(field => squeezed(field.label) == squeezed(typed))
}

fn squeezed(text: Str) -> Text { text.lower_ascii().replace(" ", "") }

// What follows a field's label, and the number of its line.
data FieldLine { number: Int, text: Str }

fn find_field(all_lines: [Str], field: Field) -> FieldLine? {
  claim every layout: Layout {
    if shows(all_lines, layout) { succeeds and is_found(result, field, layout.design) }
  }

  var found: FieldLine? = none
  for index, line in all_lines {
    invariant every layout: Layout {
      if shows(all_lines, layout) {
        if index > position_of(field) {
          is_found(found, field, layout.design)
        } else {
          found is none
        }
      }
    }

    prove every layout: Layout {
      if shows(all_lines, layout) { is_labeled_as(line.trim(), index, layout.design) }
    } by {
      line_is_labeled(all_lines, index, layout)
    }

    if field_of(line.trim()) != field { continue }
    if found is some(earlier) {
      fail BadLine {
        number: index + 1,
        reason: "Line {earlier.number} is already \"{field.label}:\".",
      }
    }

    found = FieldLine {
      number: index + 1,
      text: (line.trim().cut(':').1 else panic("it has a label")).trim(),
    }
  }

  found
}

fn read_measurements(all_lines: [Str]) -> Measurements? {
  claim every layout: Layout {
    if shows(all_lines, layout) { succeeds and result == layout.design.target.measurements() }
  }

  match (find_field(all_lines, :gauge), find_field(all_lines, :profile)) {
    (none, none) => none
    (some(gauge), none) => fail lacking(gauge, :profile)
    (none, some(profile)) => fail lacking(profile, :gauge)
    (some(gauge), some(profile)) => measurements.parse(gauge.text, profile.text) catch mistake {
      number = if mistake.field is :gauge { gauge.number } else { profile.number }
      fail BadLine { number, reason: mistake.message() }
    }
  }
}

fn lacking(line: FieldLine, missing: Field) -> BadLine {
  BadLine {
    number: line.number,
    reason: "The \"{missing.label}:\" line that goes with it is missing.",
  }
}

fn is_skipped(line: Str) -> Bool {
  line.is_empty() or line == ending or line == waiting_heading or legend.has(line)
}

fn read_worked(all_lines: [Str], heading: Size) -> Pattern {
  require 1 <= heading <= all_lines.size
  claim if succeeds { are_rounds_of(all_lines[..heading], result.rounds) }
  claim every layout: Layout {
    if shows(all_lines, layout) and heading == heading_of(all_lines.size, layout.design) {
      succeeds and are_worked_alike(result.rounds, layout.design.pattern.rounds)
    }
  }

  var pattern = Pattern.new()
  for index in 1..heading {
    invariant are_rounds_of(all_lines[..index], pattern.rounds)
    invariant every layout: Layout {
      if shows(all_lines, layout) and heading == heading_of(all_lines.size, layout.design) {
        rounds = layout.design.pattern.rounds
        pattern.rounds.size == last_number(layout.spans, index - lines_before_rounds(layout.design))
          and pattern.rounds.size <= rounds.size
          and every i, round in pattern.rounds { round.stitches == rounds[i].stitches }
      }
    }

    prove every layout: Layout {
      if shows(all_lines, layout) {
        is_read_as(all_lines[index].trim(), index, all_lines.size, layout)
          and is_labeled_as(all_lines[index].trim(), index, layout.design)
      }
    } by {
      line_is_read(all_lines, index, layout)
      line_is_labeled(all_lines, index, layout)
    }

    line = all_lines[index].trim()
    if is_skipped(line) or field_of(line) is not none { continue }
    add_rounds(edit pattern, line, index + 1)
  }

  pattern
}

fn read_waiting(all_lines: [Str], heading: Size) -> List<Round> {
  require 1 <= heading <= all_lines.size
  claim if succeeds { are_waiting_in(all_lines[heading..], result) }
  claim every layout: Layout {
    if shows(all_lines, layout) and heading == heading_of(all_lines.size, layout.design) {
      succeeds and are_worked_alike(result, layout.design.waiting)
    }
  }

  var waiting = List<Round>()
  for index in heading..all_lines.size {
    invariant every layout: Layout {
      if shows(all_lines, layout) and heading == heading_of(all_lines.size, layout.design) {
        waiting.size == max(index - heading - 1, 0)
          and every i, round in waiting { round.stitches == layout.design.waiting[i].stitches }
      }
    }

    prove every layout: Layout {
      if shows(all_lines, layout) {
        is_read_as(all_lines[index].trim(), index, all_lines.size, layout)
      }
    } by {
      line_is_read(all_lines, index, layout)
    }

    line = all_lines[index].trim()
    if is_skipped(line) { continue }
    waiting.push(waiting_round(line, index + 1))
  }

  waiting
}

fn add_rounds(edit pattern: Pattern, line: Str, number: Int) {
  claim if succeeds {
    (old pattern.rounds).is_prefix_of(pattern.rounds)
      and has_span(
        line,
        Span { first: (old pattern.rounds).size + 1, last: pattern.rounds.size },
        pattern.rounds,
      )
  }

  claim every span: Span {
    every round: Round {
      if line == round_line(span, round) and may_repeat(old pattern.rounds, span, round) {
        succeeds and pattern.rounds.size == span.last and every index in span.first - 1..span.last {
          pattern.rounds[index].stitches == round.stitches
        }
      }
    }
  }

  span = read_span(pattern.rounds.size + 1, line, number)
  entry = entry_after(span.label(), line, number)
  for done in 0..span.size() {
    invariant pattern.rounds.size == span.first - 1 + done
    invariant every index in span.first - 1..pattern.rounds.size {
      pattern.rounds[index] == entry.round
    }

    pattern.add(entry) catch refusal { fail BadLine { number, reason: refusal.message() } }
  }
}

// The rounds that a line covers, if `first` is the next round's number.
fn read_span(first: Size, line: Str, number: Int) -> Span {
  claim if succeeds { result.first == first and first <= result.last < first + 200 }
  claim every span: Span {
    if span.first == first
        and first <= span.last < first + 200
        and line.starts_with(spelled_label(first, span.last)) {
      succeeds and result == span
    }
  }

  if not line.starts_with("Rnds") { return Span { first, last: first } }

  (digits, _) = text_after("Rnds {first}-", line, number).cut(':')
  last = digits.parse_size_clamped()
    else fail BadLine { number, reason: "A number and a colon should follow the hyphen." }
  if last <= first {
    fail BadLine { number, reason: "Its last round has to come after round {first}." }
  }

  span = Span { first, last }
  if span.size() > max_span {
    fail BadLine { number, reason: "A line can't cover more than {max_span} rounds." }
  }

  span
}

// It isn't compared with any other round until Enter is pressed on it.
fn waiting_round(line: Str, number: Int) -> Round {
  claim if succeeds { has_round(line, "- ", result) }
  claim every round: Round {
    if line == waiting_line(round) { succeeds and result.stitches == round.stitches }
  }

  entry = entry_after(bullet, line, number)

  // The count isn't kept, so Enter couldn't check it.
  if entry.stated_count is some(stated) and stated != entry.round.makes {
    fail BadLine { number, reason: Refusal.wrong_count(stated, entry.round.makes).message() }
  }

  entry.round
}

fn entry_after(prefix: Str, line: Str, number: Int) -> Entry {
  text = text_after(prefix, line, number)
  shorthand.parse(text) catch mistake { fail BadLine { number, reason: mistake.message() } }
}

fn text_after(prefix: Str, line: Str, number: Int) -> Str {
  line.strip_prefix(prefix)
    else fail BadLine { number, reason: "It should begin with \"{prefix}\"." }
}
