// Reads a round of crochet shorthand, such as `sc, (inc, 2 sc) x5, inc, sc (24)`.
import scan
import ./round { Count, Group, Round, Run, Runs, Stitch, TooLarge, max_stitches }

// A round as someone wrote it. Nothing has compared it with the round before.
pub data Entry {
  round: Round,
  // Whether it ends with "in a magic ring", or the like.
  names_ring: Bool = false,
  // The count that follows it in brackets, which is its writer's own arithmetic.
  stated_count: Int? = none,
}

pub type Mistake =
  | unknown(Text)
  | bad_count
  | no_stitch
  | no_repeat_count
  | unclosed
  | nested
  | needs_comma
  | too_large

pub fn Mistake.message(self) -> Text {
  match self {
    :unknown(word) => "\"{word}\" isn't a stitch. The stitches are sc, inc and dec."
    :bad_count => "A count has to be from 1 to {max_stitches.with_commas()}."
    :no_stitch => "A stitch is missing: sc, inc or dec."
    :no_repeat_count => "Say how many times, as in (sc, inc) x6."
    :unclosed => "Close the bracket, as in (sc, inc) x6."
    :nested => "A group can't hold another group. Write them one after the other."
    :needs_comma => "Add a comma, to show which stitch the number belongs to."
    :too_large => "A round can't make more than {max_stitches.with_commas()} stitches."
  }
}

const ring_phrases = ["in a magic ring", "in magic ring", "in a ring", "in ring", "in mr"]

pub fn parse(text: Str) -> Entry {
  lowered = text.lower_ascii()
  (body, stated_count) = split_off_count(lowered.trim())
  ring_phrase = ring_phrases.first_where(phrase => body.ends_with(phrase))
  tokens = tokenize(body.trim_suffix(ring_phrase else ""))

  var parser = Parser { rest: tokens }
  round = Round.new(parser.groups()) catch TooLarge(_) { fail Mistake.too_large }
  Entry { round, names_ring: ring_phrase is not none, stated_count }
}

// Separates a closing `(18)`, `[18]` or `(18 sts)` from what comes before it.
fn split_off_count(text: Str) -> (Str, Int?) {
  for (open, close) in [("(", ")"), ("[", "]")] {
    unclosed = text.strip_suffix(close) else continue
    (before, some(inside)) = unclosed.cut_last(open[0]) else continue
    count = inside.trim().trim_suffix("sts").trim().parse_digits(10) else continue
    return (before.trim(), count)
  }

  (text, none)
}

type Token = stitch(Stitch) | number(Count) | times | open | close | comma

const digits = ascii_set("0123456789")
const letters = ascii_set_where(c => c is 'a'..='z')

fn tokenize(text: Str) -> List<Token> {
  var scanner = scan.new(text), tokens = List<Token>()
  while scanner.skip_to_token() is some(first) {
    if digits.has(first) {
      number = scanner.eat_while(digits).to_int() else fail Mistake.bad_count
      tokens.push(:number(Count.of(number) else fail Mistake.bad_count))
    } else if letters.has(first) {
      tokens.push(token_for(scanner.eat_while(letters)))
    } else if scanner.next() is some(symbol) {
      tokens.push(token_for("{symbol}"))
    }
  }

  tokens
}

fn token_for(word: Str) -> Token {
  match word {
    "x" | "×" | "*" => :times
    "(" | "[" => :open
    ")" | "]" => :close
    "," => :comma
    else => :stitch(Stitch.from_name(word) else fail Mistake.unknown(word))
  }
}

type Parser { rest: [Token] }

fn Parser.skip(edit self, count: Size) { @rest = @rest[count..] }

fn Parser.eat(edit self, token: Token) -> Bool {
  is_next = @rest.first() == token
  if is_next { @skip(1) }
  is_next
}

fn Parser.groups(edit self) -> List<Group> {
  var groups = List<Group>()
  loop {
    groups.push(if @eat(:open) { @bracketed_group() } else { Group { runs: [@run()] } })
    _ = @eat(:comma)
    if @rest.is_empty() { return groups }
  }
}

// Reads what follows an opening bracket.
fn Parser.bracketed_group(edit self) -> Group {
  var runs: Runs = [@run()]
  loop {
    _ = @eat(:comma)
    if @eat(:close) { return Group { runs, times: @count_after() else 1 } }
    if @rest.is_empty() { fail Mistake.unclosed }
    runs.push(@run())
  }
}

// Reads `sc`, `2 sc`, `sc 2` or `sc x2`.
fn Parser.run(edit self) -> Run {
  match @rest {
    [:number(count), :stitch(stitch), ..] => {
      @skip(2)
      Run { stitch, count }
    }
    [:stitch(stitch), ..] => {
      @skip(1)
      Run { stitch, count: @count_after() else 1 }
    }
    [:open, ..] => fail Mistake.nested
    else => fail Mistake.no_stitch
  }
}

// Reads the `x6` or `6` that may follow a stitch or a group.
fn Parser.count_after(edit self) -> Count? {
  match @rest {
    [:times, :number(count), ..] => {
      @skip(2)
      count
    }
    [:times, ..] => fail Mistake.no_repeat_count

    // `sc 2 inc` could mean either `sc 2, inc` or `sc, 2 inc`.
    [:number(_), :stitch(_), ..] => fail Mistake.needs_comma
    [:number(count), ..] => {
      @skip(1)
      count
    }
    else => none
  }
}
