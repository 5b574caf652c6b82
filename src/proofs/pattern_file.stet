// Why a saved pattern splits into the lines that were written, and how each of those is read.
part of pattern_file

spec fn is_one_line(line: [u8]) -> Bool {
  every byte in line { ' ' <= byte < 128 }
}

proof fn round_line_is_one_line(number: Int, round: Round) {
  require number >= 1
  claim is_one_line(round_line(number, round))

  shorthand.round_is_plain(round)
}

proof fn measured_line_is_tidy(measured: Measurements, field: Field) {
  claim is_one_line(measured_line(measured, field))
  claim measured_line(measured, field).trim() == measured_line(measured, field)
  claim is_line_of(measured_line(measured, field), measured, field)

  measurements.field_is_tidy(measured, field)
}

proof fn joined_lines_split(lines: [List<u8>], design: Design) {
  require shows(lines, design)
  claim (lines.join("\n") + "\n").line_list() == lines
  claim is_ascii(lines.join("\n"))

  prove every index, round in design.pattern.rounds {
    is_one_line(round_line(index + 1, round))
  } by {
    round_line_is_one_line(index + 1, round)
  }

  prove every index in lines_before_rounds(design)
      ..lines_before_rounds(design) + design.pattern.rounds.size {
    is_one_line(lines[index])
  }

  if design.target.measurements() is some(measured) {
    measured_line_is_tidy(measured, :gauge)
    measured_line_is_tidy(measured, :profile)
  }

  prove every round in design.waiting { is_one_line(waiting_line(round)) } by {
    shorthand.round_is_plain(round)
  }

  prove every index in lines.size - design.waiting.size..lines.size { is_one_line(lines[index]) }
}

proof fn file_is_not_blank(text: Str, design: Design) {
  claim if shows(text.lines(), design) { not text.is_blank() }
}

// Where the heading is in the design's file of this many lines, or its end if nothing waits.
spec fn heading_of(size: Int, design: Design) -> Int {
  if design.waiting.size > 0 { size - design.waiting.size - 1 } else { size }
}

// Whether the line at this position of the design's file, once trimmed, is its round or is skipped.
spec fn is_read_as(line: [u8], index: Int, size: Int, design: Design) -> Bool {
  heading = heading_of(size, design)
  is_fixed = line == "" or line == ending or line == legend[0] or line == legend[1]
  (line == waiting_heading) == (index == heading)
    and if design.pattern.rounds.get(index - lines_before_rounds(design)) is some(round) {
      not is_fixed and line == round_line(index - lines_before_rounds(design) + 1, round)
    } else if design.waiting.get(index - heading - 1) is some(round) {
      not is_fixed and line == waiting_line(round)
    } else {
      is_fixed or index == heading or (5 <= index < 7 and design.target.measurements() is not none)
    }
}

proof fn line_is_read(lines: [List<u8>], index: Int, design: Design) {
  claim if shows(lines, design) and 1 <= index < lines.size {
    is_read_as(lines[index].trim(), index, lines.size, design)
  }

  if design.waiting.get(index - heading_of(lines.size, design) - 1) is some(round) {
    shorthand.round_is_plain(round)
  }

  if design.target.measurements() is some(measured) {
    measured_line_is_tidy(measured, :gauge)
    measured_line_is_tidy(measured, :profile)
  }
}

spec fn position_of(field: Field) -> Int {
  if field is :gauge { 5 } else { 6 }
}

// No other line of a saved pattern begins as a field's label could.
spec fn is_unlabeled(line: [u8]) -> Bool {
  line.size == 0 or line[0] is 'C' | 's' | 'T' | 'R' | 'F' | '-'
}

spec fn is_line_of(line: [u8], measured: Measurements, field: Field) -> Bool {
  line.starts_with(field.label + ":")
    and line.cut(':').1 is some(text)
    and text.trim() == spelled_field(measured, field)
}

// Whether the line at this position of the design's file, once trimmed, has its field or has none.
spec fn is_labeled_as(line: [u8], index: Int, design: Design) -> Bool {
  if design.target.measurements() is some(measured) and 5 <= index < 7 {
    is_line_of(line, measured, if index == 5 { :gauge } else { :profile })
  } else {
    is_unlabeled(line)
  }
}

proof fn line_is_labeled(lines: [List<u8>], index: Int, design: Design) {
  claim if shows(lines, design) and 0 <= index < lines.size {
    is_labeled_as(lines[index].trim(), index, design)
  }

  line_is_read(lines, index, design)
  if design.target.measurements() is some(measured) {
    measured_line_is_tidy(measured, :gauge)
    measured_line_is_tidy(measured, :profile)
  }
}

spec fn is_found(found: FieldLine?, field: Field, design: Design) -> Bool {
  if design.target.measurements() is some(measured) {
    found is some(line) and line.text == spelled_field(measured, field)
  } else {
    found is none
  }
}
