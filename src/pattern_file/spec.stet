// The terms that the writer's and the reader's claims use. None of this runs. It spells out its own
// limits and positions, so that a slip in the code can't change the claims too.
part of pattern_file

// The next run carries on from just what was saved.
pub proof fn reads_back(design: Design) { claim is_worked_like(read(write(design)), design) }

// A file with a line for each round, as earlier versions saved, is read back too.
pub proof fn line_for_each_round_is_read(text: Str, design: Design, spans: List<Span>) {
  require spans.size == design.pattern.rounds.size
  require every index, span in spans { span.first == index + 1 and span.last == index + 1 }
  require is_ascii(text) and has_lines(text.lines(), design, spans)
  claim is_worked_like(read(text), design)

  prove shows(text.lines(), Layout { design, spans })
}

// The header has the title, the legend's two lines and any measurements, each with a blank line
// after it. These are their positions, counting from 0.
const title_at = 0
const legend_at = title_at + 2
const after_legend = legend_at + 3
const gauge_at = after_legend
const profile_at = gauge_at + 1
const after_measurements = profile_at + 2

spec fn lines_before_rounds(design: Design) -> Int {
  if design.target.measurements() is none { after_legend } else { after_measurements }
}

// A design, and the rounds that go on each line of its file.
data Layout { design: Design, spans: List<Span> }

spec fn layout_of(design: Design) -> Layout { Layout { design, spans: spans_of(design.pattern) } }

spec fn is_straight(rounds: [Round], index: Int) -> Bool {
  1 <= index < rounds.size and rounds[index].makes == rounds[index - 1].makes
}

// Whether one line can stand for the rounds with these numbers, and all between them.
spec fn fits_one_line(rounds: [Round], first: Int, last: Int) -> Bool {
  1 <= first <= last <= rounds.size
    and if first < last {
      last - first + 1 <= 200 and every index in first - 1..last {
        is_straight(rounds, index) and rounds[index].stitches == rounds[first - 1].stitches
      }
    }
}

// The last number on the first `count` of these lines, or 0 if there are none.
spec fn last_number(spans: [Span], count: Int) -> Int {
  if count <= 0 or spans.size == 0 { 0 } else { spans[min(count, spans.size) - 1].last }
}

// Whether the numbers run from 1 to the last round, with none skipped or covered twice.
spec fn divides(spans: [Span], rounds: [Round]) -> Bool {
  last_number(spans, spans.size) == rounds.size and every index, span in spans {
    span.first == last_number(spans, index) + 1 and fits_one_line(rounds, span.first, span.last)
  }
}

// Whether these are the lines of a file that has the whole design.
spec fn shows(lines: [List<u8>], layout: Layout) -> Bool {
  divides(layout.spans, layout.design.pattern.rounds)
    and has_lines(lines, layout.design, layout.spans)
}

// Each span has a line, in order, with its first round's shorthand and the number of stitches that
// working it makes. Any waiting rounds come last, under their heading.
spec fn has_lines(lines: [List<u8>], design: Design, spans: [Span]) -> Bool {
  rounds = design.pattern.rounds
  end = lines_before_rounds(design) + spans.size
  first_waiting = lines.size - design.waiting.size
  size = if design.waiting.size > 0 { first_waiting - 2 } else { lines.size }
  (size == end or (size == end + 2 and lines[end] == "" and lines[end + 1] == ending))
    and lines[title_at] == title(design.target.title())
    and lines[title_at + 1] == ""
    and lines[legend_at] == legend[0]
    and lines[legend_at + 1] == legend[1]
    and lines[legend_at + 2] == ""
    and if design.target.measurements() is some(measured) {
      lines[gauge_at] == measured_line(measured, :gauge)
        and lines[profile_at] == measured_line(measured, :profile)
        and lines[profile_at + 1] == ""
    }
    and every index, span in spans {
      rounds.get(span.first - 1) is some(round)
        and lines[lines_before_rounds(design) + index] == round_line(span, round)
    }
    and (design.waiting.size == 0 or (lines[size] == "" and lines[size + 1] == waiting_heading))
    and every index, round in design.waiting { lines[first_waiting + index] == waiting_line(round) }
}

spec fn measured_line(measured: Measurements, field: Field) -> List<u8> {
  field.label + ": " + spelled_field(measured, field)
}

spec fn round_line(span: Span, round: Round) -> List<u8> {
  spelled_label(span.first, span.last) + after_label(round, span.first == 1)
}

spec fn spelled_label(first: Int, last: Int) -> List<u8> {
  if first == last { return "Rnd " + signed_decimal(first) + ":" }
  "Rnds " + signed_decimal(first) + "-" + signed_decimal(last) + ":"
}

spec fn waiting_line(round: Round) -> List<u8> { "- " + spelled(round.groups) }

// Any line after the title is taken for a round, unless it's blank or is one of the fixed lines.
spec fn is_round_line(line: [u8]) -> Bool {
  words = line.trim()
  words != ""
    and words != ending
    and words != waiting_heading
    and words != legend[0]
    and words != legend[1]
}

// Above the waiting rounds, a line may have measurements instead.
spec fn is_worked_line(line: Str) -> Bool { is_round_line(line) and field_of(line.trim()) is none }

// Whether the line has this round, after this label or bullet.
spec fn has_round(line: Str, prefix: Str, round: Round) -> Bool {
  line.strip_prefix(prefix) is some(text)
    and shorthand.parse(text) returns entry
    and entry.round == round
}

// Whether the line is labeled with this span, and has each of the rounds in it.
spec fn has_span(line: Str, span: Span, rounds: [Round]) -> Bool {
  1 <= span.first <= span.last <= rounds.size
    and span.last - span.first + 1 <= 200
    and has_round(line, span.label(), rounds[span.first - 1])
    and every index in span.first..span.last { rounds[index] == rounds[span.first - 1] }
}

// Whether these rounds are those on the lines after the title, with none left out or added.
spec fn are_rounds_of(lines: [Str], rounds: [Round]) -> Bool {
  decreases lines.size

  if lines.size <= 1 { return rounds.size == 0 }
  (earlier, line) = (lines[..lines.size - 1], lines[lines.size - 1])
  if not is_worked_line(line) { return are_rounds_of(earlier, rounds) }
  any span: Span {
    span.last == rounds.size
      and has_span(line.trim(), span, rounds)
      and are_rounds_of(earlier, rounds[..span.first - 1])
  }
}

// Whether these waiting rounds are those on the lines, with none left out or added.
spec fn are_waiting_in(lines: [Str], waiting: [Round]) -> Bool {
  waiting.size == lines.count(line => is_round_line(line)) and every index in 0..lines.size {
    earlier = lines[..index].count(line => is_round_line(line))
    if is_round_line(lines[index]) {
      earlier < waiting.size and has_round(lines[index].trim(), "- ", waiting[earlier])
    }
  }
}

// Whether the rounds have the same stitches, however those are grouped.
spec fn are_worked_alike(rounds: [Round], others: [Round]) -> Bool {
  rounds.size == others.size
    and every index, round in rounds { round.stitches == others[index].stitches }
}

spec fn is_worked_like(one: Design, other: Design) -> Bool {
  one.target == other.target
    and are_worked_alike(one.pattern.rounds, other.pattern.rounds)
    and are_worked_alike(one.waiting, other.waiting)
}
