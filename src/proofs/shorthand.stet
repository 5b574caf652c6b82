// Why the tidy spelling, which `Round.shorthand` writes, is read back as the same stitches.
//
// The `tidy_` functions read that spelling, and some that are close to it, such as `(sc,inc) x6`.
// They give none for the rest. The real reader is proved to agree with them, and they're proved to
// undo the writer.
part of shorthand

// What some tokens stand for, and the tokens that follow them.
spec data Reading { stitches: List<Stitch>, times: Int = 1, rest: List<Token> }

spec fn tidy_run(tokens: [Token]) -> Reading? {
  claim if result is some(run) { run.rest.size < tokens.size }

  match tokens {
    [:number(count), :stitch(stitch), ..] => Reading {
      stitches: [stitch].repeat(count),
      rest: tokens[2..],
    }
    [:stitch(stitch)] | [:stitch(stitch), :comma | :close, ..] => Reading {
      stitches: [stitch],
      rest: tokens[1..],
    }
    else => none
  }
}

// Reads what follows the first run in a bracket, such as `, inc) x6`.
spec fn tidy_bracket(tokens: [Token]) -> Reading? {
  decreases tokens.size
  claim if result is some(bracket) { bracket.rest.size < tokens.size and bracket.times >= 1 }

  match tokens {
    [:close, :times, :number(times), ..] => Reading { stitches: [], times, rest: tokens[3..] }
    [:comma, ..] => {
      run = try tidy_run(tokens[1..])
      later = try tidy_bracket(run.rest)
      Reading { ..later, stitches: run.stitches + later.stitches }
    }
    else => none
  }
}

spec fn tidy_group(tokens: [Token]) -> Reading? {
  claim if result is some(group) { group.rest.size < tokens.size }

  if tokens is not [:open, ..] { return tidy_run(tokens) }
  run = try tidy_run(tokens[1..])
  later = try tidy_bracket(run.rest)
  Reading { stitches: (run.stitches + later.stitches).repeat(later.times), rest: later.rest }
}

spec fn tidy_groups(tokens: [Token]) -> List<Stitch>? {
  decreases tokens.size

  group = try tidy_group(tokens)
  match group.rest {
    [] => group.stitches
    [:comma, ..] => group.stitches + try tidy_groups(group.rest[1..])
    else => none
  }
}

spec fn tidy_tokens(text: [u8]) -> List<Token>? {
  decreases text.size

  start = after_space(text)
  if start.size == 0 { return [] }
  (token, size) = try tidy_token(start)
  [token] + try tidy_tokens(start[size..])
}

spec fn after_space(text: [u8]) -> [u8] {
  if text.first() == ' ' { text[1..] } else { text }
}

// The token that the text begins with, and its size.
spec fn tidy_token(text: [u8]) -> (Token, Int)? {
  claim if result is some((_, size)) { 0 < size <= text.size and ' ' < text[0] < 128 }

  first = try text.first()

  // With a digit after it, it might be a thousands comma.
  if text is [',', '0'..='9', ..] { return none }
  if first == ',' { return (:comma, 1) }
  if digits.has(first) {
    size = text.skip(0, digits)
    number = try parsed_int(text[..size])
    return if 1 <= number <= max_stitches { (:number(number), size) } else { none }
  }

  size = if letters.has(first) { text.skip(0, letters) } else { 1 }
  (try tidy_word(text[..size]), size)
}

spec fn tidy_word(word: [u8]) -> Token? {
  if word == "sc" { return :stitch(:sc) }
  if word == "inc" { return :stitch(:inc) }
  if word == "dec" { return :stitch(:dec) }
  if word == "x" { return :times }
  if word == "(" { return :open }
  if word == ")" { :close } else { none }
}

pub spec fn is_ascii(text: [u8]) -> Bool {
  every byte in text { byte < 128 }
}

spec data TidyEntry { stitches: List<Stitch>, names_ring: Bool, stated_count: Int? }

spec fn tidy_entry(text: [u8]) -> TidyEntry? {
  if not is_ascii(text) or text.any(byte => 'A' <= byte <= 'Z') { return none }
  (body, stated_count) = try tidy_count(text.trim())
  names_ring = body.ends_with("in a magic ring")
  if not names_ring and body.last() is some('g' | 'r') { return none }
  tokens = try tidy_tokens(if names_ring { body[..body.size - 15] } else { body })
  TidyEntry { stitches: try tidy_groups(tokens), names_ring, stated_count }
}

spec fn tidy_count(text: [u8]) -> ([u8], Int?)? {
  last = try text.last()
  if last == ']' { return none }
  if last != ')' { return (text, none) }
  open = try text[..text.size - 1].find_last('(')
  count = try text[open + 1..text.size - 1].parse_digits(10)
  (text[..open].trim(), count)
}

// The writer never leaves out that space, so no other proof would notice if this were lost.
pub proof fn comma_needs_no_space() { claim tidy_entry("(sc,inc) x6") is not none }

// The tokens of the tidy spelling.
spec fn run_tokens(run: Run) -> List<Token> {
  if run.count == 1 { [:stitch(run.stitch)] } else { [:number(run.count), :stitch(run.stitch)] }
}

spec fn runs_tokens(runs: [Run]) -> List<Token> {
  require runs.size > 0

  if runs.size == 1 {
    run_tokens(runs[0])
  } else {
    run_tokens(runs[0]) + [:comma] + runs_tokens(runs[1..])
  }
}

spec fn group_tokens(group: Group) -> List<Token> {
  runs = runs_tokens(group.runs)
  if group.times == 1 { runs } else { [Token.open] + runs + [:close, :times, :number(group.times)] }
}

spec fn groups_tokens(groups: [Group]) -> List<Token> {
  require groups.size > 0

  first = group_tokens(groups[0])
  if groups.size == 1 { first } else { first + [:comma] + groups_tokens(groups[1..]) }
}

// From the tokens to the stitches.
proof fn first_run_is_worked_first(runs: [Run]) {
  require runs.size > 0
  claim worked_once(runs) == [runs[0].stitch].repeat(runs[0].count) + worked_once(runs[1..])
}

proof fn first_group_is_worked_first(groups: [Group]) {
  require groups.size > 0
  claim worked(groups) == worked_once(groups[0].runs).repeat(groups[0].times) + worked(groups[1..])
}

proof fn run_parses(run: Run, rest: [Token]) {
  require rest is [] | [:comma | :close, ..]
  claim tidy_run(run_tokens(run) + rest) is some(read)
    and read.stitches == [run.stitch].repeat(run.count)
    and read.rest == rest

  prove [run.stitch].repeat(1) == [run.stitch]
}

proof fn bracket_parses(runs: [Run], times: Count, rest: [Token]) {
  require runs.size > 0
  claim tidy_run(runs_tokens(runs) + [:close, :times, :number(times)] + rest) is some(first)
    and tidy_bracket(first.rest) is some(later)
    and first.stitches + later.stitches == worked_once(runs)
    and later.times == times
    and later.rest == rest

  end = [Token.close, :times, :number(times)] + rest
  first_run_is_worked_first(runs)
  if runs.size == 1 {
    run_parses(runs[0], end)
  } else {
    run_parses(runs[0], [Token.comma] + runs_tokens(runs[1..]) + end)
    bracket_parses(runs[1..], times, rest)
  }
}

// Whether the tokens are empty, or are a comma and then groups that stand for these stitches.
spec fn continues(rest: [Token], stitches: [Stitch]) -> Bool {
  if rest.size == 0 {
    stitches.size == 0
  } else {
    rest[0] == :comma and tidy_groups(rest[1..]) == some(stitches)
  }
}

proof fn runs_parse(runs: [Run], rest: [Token], later: [Stitch]) {
  require runs.size > 0, continues(rest, later)
  claim tidy_groups(runs_tokens(runs) + rest) == some(worked_once(runs) + later)

  first_run_is_worked_first(runs)
  if runs.size == 1 {
    run_parses(runs[0], rest)
  } else {
    run_parses(runs[0], [Token.comma] + runs_tokens(runs[1..]) + rest)
    runs_parse(runs[1..], rest, later)
  }
}

proof fn group_parses(group: Group, rest: [Token], later: [Stitch]) {
  require continues(rest, later)
  claim tidy_groups(group_tokens(group) + rest)
    == some(worked_once(group.runs).repeat(group.times) + later)

  if group.times == 1 {
    runs_parse(group.runs, rest, later)
  } else {
    bracket_parses(group.runs, group.times, rest)
  }
}

proof fn groups_parse(groups: [Group]) {
  require groups.size > 0
  claim tidy_groups(groups_tokens(groups)) == some(worked(groups))

  first_group_is_worked_first(groups)
  if groups.size == 1 {
    group_parses(groups[0], [], [])
  } else {
    groups_parse(groups[1..])
    group_parses(groups[0], [Token.comma] + groups_tokens(groups[1..]), worked(groups[1..]))
  }
}

// From the text to the tokens.
spec fn scans_as(text: [u8], tokens: [Token]) -> Bool { tidy_tokens(text) == some(tokens) }

spec fn ends_word(rest: [u8]) -> Bool { rest.size == 0 or rest[0] is ' ' | ',' | ')' }

spec fn begins_word(text: [u8]) -> Bool { text.size > 0 and text[0] != ' ' }

proof fn token_scans(word: [u8], token: Token, rest: [u8], later: [Token]) {
  require tidy_token(word + rest) == some((token, word.size)), scans_as(rest, later)
  claim scans_as(word + rest, [token] + later) and begins_word(word + rest)
}

proof fn number_scans(count: Count, rest: [u8], later: [Token]) {
  require ends_word(rest), scans_as(rest, later)
  claim scans_as(decimal(count) + rest, [Token.number(count)] + later)
}

proof fn stitch_scans(stitch: Stitch, rest: [u8], later: [Token]) {
  require ends_word(rest), scans_as(rest, later)
  claim scans_as(stitch.name + rest, [Token.stitch(stitch)] + later)
    and begins_word(stitch.name + rest)
}

proof fn comma_scans(rest: [u8], later: [Token]) {
  require begins_word(rest), scans_as(rest, later)
  claim scans_as(", " + rest, [Token.comma] + later)
}

proof fn run_scans(run: Run, rest: [u8], later: [Token]) {
  require ends_word(rest), scans_as(rest, later)
  claim scans_as(spelled_run(run) + rest, run_tokens(run) + later)
    and begins_word(spelled_run(run) + rest)

  stitch_scans(run.stitch, rest, later)
  number_scans(run.count, " " + run.stitch.name + rest, [Token.stitch(run.stitch)] + later)
}

proof fn runs_scan(runs: [Run], rest: [u8], later: [Token]) {
  require runs.size > 0, ends_word(rest), scans_as(rest, later)
  claim scans_as(spelled_runs(runs) + rest, runs_tokens(runs) + later)
    and begins_word(spelled_runs(runs) + rest)

  if runs.size == 1 {
    run_scans(runs[0], rest, later)
  } else {
    (text, tokens) = (spelled_runs(runs[1..]) + rest, runs_tokens(runs[1..]) + later)
    runs_scan(runs[1..], rest, later)
    comma_scans(text, tokens)
    run_scans(runs[0], ", " + text, [Token.comma] + tokens)
    prove runs.map(spelled_run)[1..] == runs[1..].map(spelled_run)
  }
}

proof fn times_scan(times: Count, rest: [u8], later: [Token]) {
  require ends_word(rest), scans_as(rest, later)
  claim scans_as(") x" + decimal(times) + rest, [Token.close, :times, :number(times)] + later)

  (text, tokens) = (decimal(times) + rest, [Token.number(times)] + later)
  token_scans("x", :times, text, tokens)
  token_scans(")", :close, " x" + text, [Token.times] + tokens)
}

proof fn group_scans(group: Group, rest: [u8], later: [Token]) {
  require ends_word(rest), scans_as(rest, later)
  claim scans_as(spelled_group(group) + rest, group_tokens(group) + later)
    and begins_word(spelled_group(group) + rest)

  if group.times == 1 {
    runs_scan(group.runs, rest, later)
  } else {
    text = ") x" + decimal(group.times) + rest
    tokens = [Token.close, :times, :number(group.times)] + later
    times_scan(group.times, rest, later)
    runs_scan(group.runs, text, tokens)
    token_scans("(", :open, spelled_runs(group.runs) + text, runs_tokens(group.runs) + tokens)
  }
}

proof fn groups_scan(groups: [Group], rest: [u8]) {
  require groups.size > 0, rest == "" or rest == " "
  claim scans_as(spelled(groups) + rest, groups_tokens(groups))
    and begins_word(spelled(groups) + rest)

  if groups.size == 1 {
    group_scans(groups[0], rest, [])
  } else {
    (text, tokens) = (spelled(groups[1..]) + rest, groups_tokens(groups[1..]))
    groups_scan(groups[1..], rest)

    // The text is built from its end: the later groups, then their comma, and then the first.
    comma_scans(text, tokens)
    group_scans(groups[0], ", " + text, [Token.comma] + tokens)
    prove groups.map(spelled_group)[1..] == groups[1..].map(spelled_group)
  }
}

// The ends of the text, where the reader looks for spaces, the ring and a count.
pub spec fn is_lower_case(text: [u8]) -> Bool {
  every byte in text { ' ' <= byte < 128 and not 'A' <= byte <= 'Z' }
}

pub spec fn is_plain(text: [u8]) -> Bool {
  is_lower_case(text)
    and text.size > 0
    and text[0] != ' '
    and text[text.size - 1] is 'c' | '0'..='9'
}

proof fn join_is_plain(parts: [List<u8>]) {
  require parts.size > 0, every part in parts { is_plain(part) }
  claim is_plain(parts.join(", "))

  if parts.size > 1 { join_is_plain(parts[..parts.size - 1]) }
}

pub proof fn round_is_plain(round: Round) {
  claim round.groups.size > 0 and is_plain(spelled(round.groups))

  join_is_plain(round.groups.map(spelled_group))
}

proof fn shorthand_is_tidy(round: Round) {
  claim tidy_entry(spelled(round.groups)) is some(tidy)
    and tidy.stitches == round.stitches
    and not tidy.names_ring
    and tidy.stated_count is none

  round_is_plain(round)
  groups_scan(round.groups, "")
  groups_parse(round.groups)
}

proof fn count_is_split_off(body: [u8], count: Count) {
  require body.size > 0, body[0] > ' ', body[body.size - 1] > ' '
  claim tidy_count((" " + body + " (" + decimal(count) + ")").trim()) is some((before, stated))
    and before == body
    and stated == count

  number_reads_back(count, 0)
  prove (body + " ").trim() == body
}

proof fn saved_round_is_tidy(round: Round, names_ring: Bool) {
  claim tidy_entry(after_label(round, names_ring)) is some(tidy)
    and tidy.stitches == round.stitches
    and tidy.names_ring == names_ring
    and tidy.stated_count == round.makes

  round_is_plain(round)
  groups_parse(round.groups)
  prove is_lower_case(after_label(round, names_ring))
  if names_ring {
    count_is_split_off(spelled(round.groups) + " in a magic ring", round.makes)
    groups_scan(round.groups, " ")
  } else {
    count_is_split_off(spelled(round.groups), round.makes)
    groups_scan(round.groups, "")
  }
}
