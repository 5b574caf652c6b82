// Reads a round of crochet shorthand, such as `sc, (inc, 2 sc) x5, inc, sc (24)`.
part thousands, proofs/shorthand

import scan
import ./round {
  Count, Group, Round, Run, Runs, Stitch, TooLarge, made_by, max_stitches, spelled, spelled_group,
  spelled_run, spelled_runs, worked, worked_once,
}

// A round as someone wrote it. Nothing has compared it with the round before.
pub data Entry {
  round: Round,
  // Whether it ends with "in a magic ring", or the like.
  names_ring: Bool = false,
  // The count that follows it in brackets, which is its writer's own arithmetic.
  stated_count: Int? = none,
}

pub type Mistake =
  | unknown(Text)
  | bad_count
  | comma_in_count
  | no_stitch
  | misplaced_repeat
  | no_repeat_count
  | unclosed
  | nested
  | needs_comma
  | too_large

pub fn Mistake.message(self) -> Text {
  match self {
    :unknown(word) => "\"{word}\" isn't a stitch. The stitches are sc, inc and dec."
    :bad_count => "A count has to be from 1 to {max_stitches.with_commas()}."
    :comma_in_count => "Write the count without a comma."
    :no_stitch => "A stitch is missing: sc, inc or dec."
    :misplaced_repeat => "Write a repeat as in (sc, inc) x6."
    :no_repeat_count => "Say how many times, as in (sc, inc) x6."
    :unclosed => "Close the bracket, as in (sc, inc) x6."
    :nested => "A group can't hold another group. Write them one after the other."
    :needs_comma => "Add a comma, to show which stitch the number belongs to."
    :too_large => "A round can't make more than {max_stitches.with_commas()} stitches."
  }
}

const ring_phrases = ["in a magic ring", "in magic ring", "in a ring", "in ring", "in mr"]

// What follows `Rnd 1:` in a saved pattern, such as ` 6 sc in a magic ring (6)`.
pub spec fn after_label(round: Round, names_ring: Bool) -> List<u8> {
  place = if names_ring { " in a magic ring" } else { "" }
  " " + spelled(round.groups) + place + " (" + decimal(made_by(round.stitches)) + ")"
}

// Text from a web page often has no-break spaces, which look just like plain ones.
pub fn with_plain_spaces(text: Str) -> Text {
  claim if is_ascii(text) { result == text }

  text.replace("\u{a0}", " ").replace("\u{202f}", " ")
}

pub fn parse(text: Str) -> Entry {
  // A suggestion, or a round that's taken back, reaches the pattern as text that's read again.
  claim every round: Round {
    if text == spelled(round.groups) {
      succeeds
        and result.round.stitches == round.stitches
        and not result.names_ring
        and result.stated_count is none
    }
  } by {
    shorthand_is_tidy(round)
  }

  // So does each round of a saved pattern.
  claim every round: Round {
    every names_ring: Bool {
      if text == after_label(round, names_ring) {
        succeeds
          and result.round.stitches == round.stitches
          and result.names_ring == names_ring
          and result.stated_count == round.makes
      }
    }
  } by {
    saved_round_is_tidy(round, true)
    saved_round_is_tidy(round, false)
  }

  // Both of those follow from this.
  claim if tidy_entry(text) is some(tidy) and made_by(tidy.stitches) <= max_stitches {
    succeeds
      and result.round.stitches == tidy.stitches
      and result.names_ring == tidy.names_ring
      and result.stated_count == tidy.stated_count
  }

  lowered = with_plain_spaces(text).lower_ascii()
  prove if tidy_entry(text) is not none { lowered == text }
  (body, stated_count) = split_off_count(lowered.trim())
  ring_phrase = ring_phrases.first_where(phrase => body.ends_with(phrase))
  tokens = tokenize(body.trim_suffix(ring_phrase else ""))

  var parser = Parser { rest: tokens }
  round = Round.new(parser.groups()) catch TooLarge(_) { fail Mistake.too_large }
  Entry { round, names_ring: ring_phrase is not none, stated_count }
}

// Separates a closing `(18)`, `[18]`, `(18 sts)` or `(18 sc)` from what comes before it.
fn split_off_count(text: Str) -> (Str, Int?) {
  claim if tidy_count(text) is some((body, count)) {
    succeeds and result.0 == body and result.1 == count
  }

  brackets = closing_brackets(text) else return (text, none)
  count = brackets.count() else return (text, none)
  (brackets.before, count)
}

// The brackets at the end of a round. Like a group's, they needn't be of one kind.
data ClosingBrackets { before: Str, inside: Str, are_one_kind: Bool }

fn closing_brackets(text: Str) -> ClosingBrackets? {
  unclosed = try (text.strip_suffix(")") else text.strip_suffix("]"))
  open = try unclosed.bytes.find_last_where(byte => byte is '(' | '[')
  ClosingBrackets {
    before: unclosed[..open].trim(),
    inside: unclosed[open + 1..].trim(),
    are_one_kind: (unclosed[open] == '(') == text.ends_with(")"),
  }
}

// If they don't hold the round's count, they're left to be read as a group of stitches.
fn ClosingBrackets.count(self) -> Int? {
  if @inside.strip_suffix("sc") is some(number) {
    // These are stitches in `(6 sc)` and `6 sc, (6 sc)`, and in the misplaced repeat `6 (2 sc)`.
    are_stitches =
      @before.is_empty() or @before.ends_with(",") or @before.bytes.all(byte => byte.is_digit())
    return if are_stitches { none } else { closing_number(number) }
  }

  if @are_one_kind { closing_number(@inside.trim_suffix("sts")) } else { none }
}

// A `thousands_comma` is any that looks like one, though it may turn out to separate two runs.
type Token = stitch(Stitch) | number(Count) | times | open | close | comma | thousands_comma

const digits = ascii_set("0123456789")
const letters = ascii_set_where(c => c is 'a'..='z')

fn tokenize(text: Str) -> List<Token> {
  claim if tidy_tokens(text) is some(tidy) { succeeds and result == tidy }

  var scanner = scan.new(text), tokens = List<Token>()

  // What was left before the loop's condition skipped a space.
  spec var unread = text.bytes
  while scanner.skip_to_token() is some(first) {
    invariant unread == scanner.rest
    invariant if tidy_tokens(text) is some(tidy) {
      tidy_tokens(scanner.rest) is some(rest) and tidy == tokens + rest
    }

    prove if tidy_tokens(text) is not none {
      scanner.rest == after_space(unread)
        and first == scanner.rest[0]
        and tidy_token(scanner.rest) is not none
    }

    spec start = scanner.rest
    spec done = tokens
    if digits.has(first) {
      number = scanner.eat_while(digits).to_int() else fail Mistake.bad_count
      tokens.push(:number(Count.of(number) else fail Mistake.bad_count))
    } else if letters.has(first) {
      tokens.push(token_for(scanner.eat_while(letters)))
    } else if first == ',' {
      tokens.push(comma_token(text.bytes[..text.size - scanner.rest.size], scanner.rest))
      _ = scanner.next()
    } else if scanner.next() is some(symbol) {
      tokens.push(token_for("{symbol}"))
    }

    prove if tidy_tokens(text) is not none {
      tidy_token(start) is some((token, size))
        and tokens == done + [token]
        and scanner.rest == start[size..]
    }

    spec unread = scanner.rest
  }

  tokens
}

fn token_for(word: Str) -> Token {
  claim if tidy_word(word) is some(tidy) { succeeds and result == tidy }

  match word {
    "x" | "×" | "*" => :times
    "(" | "[" => :open
    ")" | "]" => :close
    else => :stitch(Stitch.from_name(word) else fail Mistake.unknown(word))
  }
}

type Parser { rest: [Token] }

fn Parser.skip(edit self, count: Size) { @rest = @rest[count..] }

fn Parser.eat(edit self, token: Token) -> Bool {
  is_next = @rest.first() == token
  if is_next { @skip(1) }
  is_next
}

fn Parser.groups(edit self) -> List<Group> {
  claim if tidy_groups(old @rest) is some(tidy) { succeeds and worked(result) == tidy }

  var groups = List<Group>()
  loop {
    invariant if tidy_groups(old @rest) is some(tidy) {
      tidy_groups(@rest) is some(rest) and tidy == worked(groups) + rest
    }

    groups.push(if @eat(:open) { @bracketed_group() } else { Group { runs: [@run()] } })
    _ = @eat(:comma)
    if @rest.is_empty() { return groups }
  }
}

// Reads what follows an opening bracket.
fn Parser.bracketed_group(edit self) -> Group {
  claim if tidy_run(old @rest) is some(first) and tidy_bracket(first.rest) is some(later) {
    succeeds
      and worked_once(result.runs) == first.stitches + later.stitches
      and result.times == later.times
      and @rest == later.rest
  }

  var runs: Runs = [@run()]
  loop {
    invariant if tidy_run(old @rest) is some(first) and tidy_bracket(first.rest) is some(later) {
      tidy_bracket(@rest) is some(left)
        and first.stitches + later.stitches == worked_once(runs) + left.stitches
        and left.times == later.times
        and left.rest == later.rest
    }

    _ = @eat(:comma)
    if @eat(:close) { return Group { runs, times: @count_after() else 1 } }
    if @rest.is_empty() { fail Mistake.unclosed }
    runs.push(@run())
  }
}

// Reads `sc`, `2 sc`, `sc 2` or `sc x2`.
fn Parser.run(edit self) -> Run {
  claim if tidy_run(old @rest) is some(tidy) {
    succeeds and [result.stitch].repeat(result.count) == tidy.stitches and @rest == tidy.rest
  }

  @skip_or_refuse_thousands_comma()
  match @rest {
    [:number(count), :stitch(stitch), ..] => {
      @skip(2)
      Run { stitch, count }
    }
    [:stitch(stitch), ..] => {
      @skip(1)
      Run { stitch, count: @count_after() else 1 }
    }
    [:open, ..] => fail Mistake.nested
    [:times, ..] | [:number(_), :times | :open, ..] => fail Mistake.misplaced_repeat
    else => fail Mistake.no_stitch
  }
}

// Reads the `x6` or `6` that may follow a stitch or a group.
fn Parser.count_after(edit self) -> Count? {
  match @rest {
    [:times, :number(count), ..] => {
      @skip(2)
      count
    }
    [:times, :times, ..] => fail Mistake.misplaced_repeat
    [:times, ..] => fail Mistake.no_repeat_count

    // `sc 2 inc` could mean either `sc 2, inc` or `sc, 2 inc`.
    [:number(_), :stitch(_), ..] => fail Mistake.needs_comma
    [:number(count), ..] => {
      @skip(1)
      count
    }
    else => none
  }
}
