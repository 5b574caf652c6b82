// Why a saved pattern splits into the lines that were written, and how each of those is read.
part of pattern_file

spec fn is_one_line(line: [u8]) -> Bool {
  every byte in line { ' ' <= byte < 128 }
}

proof fn round_line_is_one_line(number: Int, round: Round) {
  require number >= 1
  claim is_one_line(round_line(number, round))

  shorthand.round_is_plain(round)
}

proof fn joined_lines_split(lines: [List<u8>], design: Design) {
  require shows(lines, design)
  claim (lines.join("\n") + "\n").line_list() == lines

  prove every index, round in design.pattern.rounds {
    is_one_line(round_line(index + 1, round))
  } by {
    round_line_is_one_line(index + 1, round)
  }

  prove every index in lines_before_rounds..lines_before_rounds + design.pattern.rounds.size {
    is_one_line(lines[index])
  }
}

// Whether the line at this position of the design's file, once trimmed, is its round or is skipped.
spec fn is_read_as(line: [u8], index: Int, design: Design) -> Bool {
  is_skipped = line == "" or line == ending or line == legend[0] or line == legend[1]
  if design.pattern.rounds.get(index - lines_before_rounds) is some(round) {
    not is_skipped and line == round_line(index - lines_before_rounds + 1, round)
  } else {
    is_skipped
  }
}

proof fn line_is_read(lines: [List<u8>], index: Int, design: Design) {
  require 1 <= index < lines.size
  claim if shows(lines, design) { is_read_as(lines[index].trim(), index, design) }
}
