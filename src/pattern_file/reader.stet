// Turns the text of a file, which may have been edited by hand, into a design.
part of pattern_file

pub data BadLine { line_number: Int, reason: Text }

// Checks each round as if it were typed. A line that `write` wouldn't put back is refused, since
// the next save would lose it.
pub fn read(text: Str) -> Design {
  claim if succeeds and with_plain_spaces(text) returns spaced and not spaced.is_blank() {
    heading = find_heading(spaced.lines())
    are_rounds_of(spaced.lines()[..heading], result.pattern.rounds)
      and are_waiting_in(spaced.lines()[heading..], result.waiting)
  }

  claim every layout: Layout {
    if shows(with_plain_spaces(text).lines(), layout) {
      succeeds and is_worked_like(result, layout.design)
    }
  } by {
    file_is_not_blank(with_plain_spaces(text), layout)
  }

  plain = with_plain_spaces(text)
  all_lines = plain.lines()
  if plain.is_blank() { return Design {} }
  jar = Jar.all.first_where(jar => title(jar.title) == all_lines[0].trim())
  if jar is none and title(target.my_title) != all_lines[0].trim() {
    fail BadLine { line_number: 1, reason: "That isn't the title of a jar pattern." }
  }

  heading = find_heading(all_lines)
  Design {
    pattern: read_worked(all_lines, heading),
    waiting: read_waiting(all_lines, heading),
    target: target_for(jar, read_measurements(all_lines)),
  }
}

// `jar` is none if the title names My jar.
fn target_for(jar: Jar?, take measured: Measurements?) -> Target {
  if jar is some(fixed) { return :fixed(fixed, measured) }
  :mine(measured else fail BadLine { line_number: 1, reason: "My jar's measurements are missing." })
}

// The position of the waiting rounds' heading, or the number of lines if there's none.
fn find_heading(all_lines: [Str]) -> Size {
  claim min(1, all_lines.size) <= result <= all_lines.size
  claim every index in 1..result { all_lines[index].trim() != waiting_heading }
  claim result == all_lines.size or all_lines[result].trim() == waiting_heading
  claim every layout: Layout {
    if shows(all_lines, layout) { result == heading_of(all_lines.size, layout.design) }
  } by {
    line_is_read(all_lines, result, layout)
  }

  for index in 1..all_lines.size {
    if all_lines[index].trim() == waiting_heading { return index }
  }

  all_lines.size
}

// The field that a line is labeled with, whatever its case and spaces.
fn field_of(line: Str) -> Field? {
  claim if is_unlabeled(line) { result is none }
  claim every field: Field {
    if line.starts_with(field.label + ":") { result == field }
  }

  (typed, some(_)) = line.cut(':') else return none
  Field.all.first_where(field => squeezed(field.label) == squeezed(typed))
}

fn squeezed(text: Str) -> Text { text.lower_ascii().replace(" ", "") }

// What follows a field's label, and the number of its line.
data FieldLine { line_number: Int, text: Str }

fn find_field(all_lines: [Str], field: Field) -> FieldLine? {
  claim every layout: Layout {
    if shows(all_lines, layout) { succeeds and is_found(result, field, layout.design) }
  }

  var found: FieldLine? = none
  for index, line in all_lines {
    invariant every layout: Layout {
      if shows(all_lines, layout) {
        if index > position_of(field) {
          is_found(found, field, layout.design)
        } else {
          found is none
        }
      }
    }

    prove every layout: Layout {
      if shows(all_lines, layout) { is_labeled_as(line.trim(), index, layout.design) }
    } by {
      line_is_labeled(all_lines, index, layout)
    }

    if field_of(line.trim()) != field { continue }
    if found is some(earlier) {
      fail BadLine {
        line_number: index + 1,
        reason: "Line {earlier.line_number} is already \"{field.label}:\".",
      }
    }

    found = FieldLine {
      line_number: index + 1,
      text: (line.trim().cut(':').1 else panic("it has a label")).trim(),
    }
  }

  found
}

fn read_measurements(all_lines: [Str]) -> Measurements? {
  claim every layout: Layout {
    if shows(all_lines, layout) { succeeds and result == layout.design.target.measurements() }
  }

  match (find_field(all_lines, :gauge), find_field(all_lines, :profile)) {
    (none, none) => none
    (some(gauge), none) => fail lacking(gauge, :profile)
    (none, some(profile)) => fail lacking(profile, :gauge)
    (some(gauge), some(profile)) => measurements.parse(gauge.text, profile.text) catch mistake {
      line_number = if mistake.field is :gauge { gauge.line_number } else { profile.line_number }
      fail BadLine { line_number, reason: mistake.message() }
    }
  }
}

fn lacking(line: FieldLine, missing: Field) -> BadLine {
  BadLine {
    line_number: line.line_number,
    reason: "The \"{missing.label}:\" line that goes with it is missing.",
  }
}

fn is_skipped(line: Str) -> Bool {
  line.is_empty() or line == ending or line == waiting_heading or legend.has(line)
}

fn read_worked(all_lines: [Str], heading: Size) -> Pattern {
  require 1 <= heading <= all_lines.size
  claim if succeeds { are_rounds_of(all_lines[..heading], result.rounds) }
  claim every layout: Layout {
    if shows(all_lines, layout) and heading == heading_of(all_lines.size, layout.design) {
      succeeds and are_worked_alike(result.rounds, layout.design.pattern.rounds)
    }
  }

  var pattern = Pattern.new()
  for index in 1..heading {
    invariant are_rounds_of(all_lines[..index], pattern.rounds)
    invariant every layout: Layout {
      if shows(all_lines, layout) and heading == heading_of(all_lines.size, layout.design) {
        rounds = layout.design.pattern.rounds
        pattern.rounds.size == last_number(layout.spans, index - lines_before_rounds(layout.design))
          and pattern.rounds.size <= rounds.size
          and every i, round in pattern.rounds { round.stitches == rounds[i].stitches }
      }
    }

    prove every layout: Layout {
      if shows(all_lines, layout) {
        is_read_as(all_lines[index].trim(), index, all_lines.size, layout)
          and is_labeled_as(all_lines[index].trim(), index, layout.design)
      }
    } by {
      line_is_read(all_lines, index, layout)
      line_is_labeled(all_lines, index, layout)
    }

    line = all_lines[index].trim()
    if is_skipped(line) or field_of(line) is not none { continue }
    add_rounds(edit pattern, line) catch mistake { fail mistake.on_line(index + 1) }
  }

  pattern
}

fn read_waiting(all_lines: [Str], heading: Size) -> List<Round> {
  require 1 <= heading <= all_lines.size
  claim if succeeds { are_waiting_in(all_lines[heading..], result) }
  claim every layout: Layout {
    if shows(all_lines, layout) and heading == heading_of(all_lines.size, layout.design) {
      succeeds and are_worked_alike(result, layout.design.waiting)
    }
  }

  var waiting = List<Round>()
  for index in heading..all_lines.size {
    invariant every layout: Layout {
      if shows(all_lines, layout) and heading == heading_of(all_lines.size, layout.design) {
        waiting.size == max(index - heading - 1, 0)
          and every i, round in waiting { round.stitches == layout.design.waiting[i].stitches }
      }
    }

    prove every layout: Layout {
      if shows(all_lines, layout) {
        is_read_as(all_lines[index].trim(), index, all_lines.size, layout)
      }
    } by {
      line_is_read(all_lines, index, layout)
    }

    line = all_lines[index].trim()
    if is_skipped(line) { continue }
    round = waiting_round(line) catch mistake { fail mistake.on_line(index + 1) }
    waiting.push(round)
  }

  waiting
}

// The functions below read one line, and don't know where it is in the file.
data LineMistake { reason: Text }

fn LineMistake.on_line(self, line_number: Int) -> BadLine {
  BadLine { line_number, reason: @reason }
}

fn add_rounds(edit pattern: Pattern, line: Str) {
  claim if succeeds {
    (old pattern.rounds).is_prefix_of(pattern.rounds)
      and has_span(
        line,
        Span { first: (old pattern.rounds).size + 1, last: pattern.rounds.size },
        pattern.rounds,
      )
  }

  claim every span: Span {
    every round: Round {
      if line == round_line(span, round) and may_repeat(old pattern.rounds, span, round) {
        succeeds and pattern.rounds.size == span.last and every index in span.first - 1..span.last {
          pattern.rounds[index].stitches == round.stitches
        }
      }
    }
  }

  span = read_span(pattern.rounds.size + 1, line)
  entry = entry_after(span.label(), line)
  for done in 0..span.size() {
    invariant pattern.rounds.size == span.first - 1 + done
    invariant every index in span.first - 1..pattern.rounds.size {
      pattern.rounds[index] == entry.round
    }

    pattern.add(entry) catch refusal { fail LineMistake { reason: refusal.message() } }
  }
}

// The rounds that a line covers, if `first` is the next round's number.
fn read_span(first: Size, line: Str) -> Span {
  claim if succeeds { result.first == first and first <= result.last < first + 200 }
  claim every span: Span {
    if span.first == first
        and first <= span.last < first + 200
        and line.starts_with(spelled_label(first, span.last)) {
      succeeds and result == span
    }
  }

  if not line.starts_with("Rnds") { return Span { first, last: first } }

  (digits, _) = text_after("Rnds {first}-", line).cut(':')
  last = digits.parse_size_clamped()
    else fail LineMistake { reason: "A number and a colon should follow the hyphen." }
  if last <= first {
    fail LineMistake { reason: "Its last round has to come after round {first}." }
  }

  span = Span { first, last }
  if span.size() > max_span {
    fail LineMistake { reason: "A line can't cover more than {max_span} rounds." }
  }

  span
}

// It isn't compared with any other round until Enter is pressed on it.
fn waiting_round(line: Str) -> Round {
  claim if succeeds { has_round(line, "- ", result) }
  claim every round: Round {
    if line == waiting_line(round) { succeeds and result.stitches == round.stitches }
  }

  entry = entry_after(bullet, line)

  // The count isn't kept, so Enter couldn't check it.
  if entry.stated_count is some(stated) and stated != entry.round.makes {
    fail LineMistake { reason: Refusal.wrong_count(stated, entry.round.makes).message() }
  }

  entry.round
}

fn entry_after(prefix: Str, line: Str) -> Entry {
  text = text_after(prefix, line)
  shorthand.parse(text) catch mistake { fail LineMistake { reason: mistake.message() } }
}

fn text_after(prefix: Str, line: Str) -> Str {
  line.strip_prefix(prefix) else fail LineMistake { reason: "It should begin with \"{prefix}\"." }
}
