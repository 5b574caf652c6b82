// Turns a design into the text of its file.
part of pattern_file

pub fn write(design: Design) -> Text {
  claim shows(result.lines(), layout_of(design)) and is_ascii(result)

  all_lines = lines(design)
  proof joined_lines_split(all_lines, layout_of(design))
  "{all_lines.join("\n")}\n"
}

fn lines(design: Design) -> List<Text> {
  claim shows(result, layout_of(design))

  rounds = design.pattern.rounds
  var lines: List<Text> = [title(design.target.title()), "", legend[0], legend[1], ""]
  if design.target.measurements() is some(measured) {
    lines.append([field_line(measured, :gauge), field_line(measured, :profile), ""])
  }

  for index, span in spans_of(design.pattern) {
    invariant lines.size == lines_before_rounds(design) + index

    lines.push(line_for(span, rounds[span.first - 1]))
  }

  if design.target.outline().is_finished_by(wall.edges(rounds)) { lines.append(["", ending]) }
  if design.waiting.size > 0 { lines.append(["", waiting_heading]) }
  lines.append(design.waiting.map(round => "{bullet}{round.shorthand()}"))
  lines
}

fn field_line(measured: Measurements, field: Field) -> Text {
  claim result == measured_line(measured, field)

  "{field.label}: {measured.text(field)}"
}

// The rounds that go on each line. A round that repeats the one before uses as many stitches as it
// makes, so both are straight, unless one is round 1. Straight rounds with different stitches stay
// apart, since the line's one shorthand would lose all but the first.
fn spans_of(pattern: Pattern) -> List<Span> {
  claim divides(result, pattern.rounds)

  // No line could have taken the next round too.
  claim every span in result { not fits_one_line(pattern.rounds, span.first, span.last + 1) }

  rounds = pattern.rounds
  var spans = List<Span>()
  for index, round in rounds {
    invariant spans.size <= index and last_number(spans, spans.size) == index
    invariant every at, span in spans {
      span.first == last_number(spans, at) + 1 and fits_one_line(rounds, span.first, span.last)
    }

    invariant every at in 0..spans.size - 1 {
      not fits_one_line(rounds, spans[at].first, spans[at].last + 1)
    }

    is_repeat = index > 1 and round.stitches == rounds[index - 1].stitches
    if is_repeat and spans[spans.size - 1].size() < max_span {
      spans[spans.size - 1].last += 1
    } else {
      spans.push(Span { first: index + 1, last: index + 1 })
    }
  }

  spans
}

fn line_for(span: Span, round: Round) -> Text {
  claim result == round_line(span, round)

  place = if span.first == 1 { " in a magic ring" } else { "" }
  "{span.label()} {round.shorthand()}{place} ({round.makes})"
}
