// Why a saved pattern splits into the lines that were written, and how each of those is read.
part of pattern_file

spec fn is_one_line(line: [u8]) -> Bool {
  every byte in line { ' ' <= byte < 128 }
}

proof fn round_line_is_one_line(span: Span, round: Round) {
  claim is_one_line(round_line(span, round))
  claim round_line(span, round).trim() == round_line(span, round)
    and round_line(span, round).first() == 'R'

  shorthand.round_is_plain(round)
}

proof fn measured_line_is_tidy(measured: Measurements, field: Field) {
  claim is_one_line(measured_line(measured, field))
  claim measured_line(measured, field).trim() == measured_line(measured, field)
  claim is_line_of(measured_line(measured, field), measured, field)

  measurements.field_is_tidy(measured, field)
}

proof fn joined_lines_split(lines: [List<u8>], layout: Layout) {
  require shows(lines, layout)
  claim (lines.join("\n") + "\n").line_list() == lines
  claim is_ascii(lines.join("\n"))

  design = layout.design
  prove every span in layout.spans {
    is_one_line(round_line(span, design.pattern.rounds[span.first - 1]))
  } by {
    round_line_is_one_line(span, design.pattern.rounds[span.first - 1])
  }

  prove every index in lines_before_rounds(design)
      ..lines_before_rounds(design) + layout.spans.size {
    is_one_line(lines[index])
  }

  if design.target.measurements() is some(measured) {
    measured_line_is_tidy(measured, :gauge)
    measured_line_is_tidy(measured, :profile)
  }

  prove every round in design.waiting { is_one_line(waiting_line(round)) } by {
    shorthand.round_is_plain(round)
  }

  prove every index in lines.size - design.waiting.size..lines.size { is_one_line(lines[index]) }
}

proof fn file_is_not_blank(text: Str, layout: Layout) {
  claim if shows(text.lines(), layout) { not text.is_blank() }
}

// Where the heading is in the design's file of this many lines, or its end if nothing waits.
spec fn heading_of(size: Int, design: Design) -> Int {
  if design.waiting.size > 0 { size - design.waiting.size - 1 } else { size }
}

// Whether the line at this position of the design's file, once trimmed, is its round or is skipped.
spec fn is_read_as(line: [u8], index: Int, size: Int, layout: Layout) -> Bool {
  heading = heading_of(size, layout.design)
  is_fixed = line == "" or line == ending or line == legend[0] or line == legend[1]
  (line == waiting_heading) == (index == heading)
    and if layout.spans.get(index - lines_before_rounds(layout.design)) is some(span) {
      not is_fixed
        and layout.design.pattern.rounds.get(span.first - 1) is some(round)
        and line == round_line(span, round)
    } else if layout.design.waiting.get(index - heading - 1) is some(round) {
      not is_fixed and line == waiting_line(round)
    } else {
      is_fixed
        or index == heading
        or (gauge_at <= index <= profile_at and layout.design.target.measurements() is not none)
    }
}

proof fn line_is_read(lines: [List<u8>], index: Int, layout: Layout) {
  claim if shows(lines, layout) and 1 <= index < lines.size {
    is_read_as(lines[index].trim(), index, lines.size, layout)
  }

  if layout.spans.get(index - lines_before_rounds(layout.design)) is some(span)
      and layout.design.pattern.rounds.get(span.first - 1) is some(round) {
    round_line_is_one_line(span, round)
  }

  if layout.design.waiting.get(index - heading_of(lines.size, layout.design) - 1) is some(round) {
    shorthand.round_is_plain(round)
  }

  if layout.design.target.measurements() is some(measured) {
    measured_line_is_tidy(measured, :gauge)
    measured_line_is_tidy(measured, :profile)
  }
}

// Whether the span comes next after these rounds, and this round can be worked all through it.
spec fn may_repeat(rounds: [Round], span: Span, round: Round) -> Bool {
  span.first == rounds.size + 1
    and span.first <= span.last < span.first + 200
    and may_follow(rounds, Entry { round })
    and if span.first < span.last { span.first > 1 and round.uses == round.makes }
}

spec fn position_of(field: Field) -> Int {
  if field is :gauge { gauge_at } else { profile_at }
}

// No other line of a saved pattern begins as a field's label could.
spec fn is_unlabeled(line: [u8]) -> Bool {
  line.size == 0 or line[0] is 'C' | 's' | 'T' | 'R' | 'F' | '-'
}

spec fn is_line_of(line: [u8], measured: Measurements, field: Field) -> Bool {
  line.starts_with(field.label + ":")
    and line.cut(':').1 is some(text)
    and text.trim() == spelled_field(measured, field)
}

// Whether the line at this position of the design's file, once trimmed, has its field or has none.
spec fn is_labeled_as(line: [u8], index: Int, design: Design) -> Bool {
  if design.target.measurements() is some(measured) and gauge_at <= index <= profile_at {
    is_line_of(line, measured, if index == gauge_at { :gauge } else { :profile })
  } else {
    is_unlabeled(line)
  }
}

proof fn line_is_labeled(lines: [List<u8>], index: Int, layout: Layout) {
  claim if shows(lines, layout) and 0 <= index < lines.size {
    is_labeled_as(lines[index].trim(), index, layout.design)
  }

  line_is_read(lines, index, layout)
  if layout.design.target.measurements() is some(measured) {
    measured_line_is_tidy(measured, :gauge)
    measured_line_is_tidy(measured, :profile)
  }
}

spec fn is_found(found: FieldLine?, field: Field, design: Design) -> Bool {
  if design.target.measurements() is some(measured) {
    found is some(line) and line.text == spelled_field(measured, field)
  } else {
    found is none
  }
}
