// Types generated rounds in every spelling that NOTES.md allows. The text is put together without
// `Round.shorthand`, and the stitches that it means are listed without `Round.new`.
import ./round { Count, Stitch }
import ./helpers/samples { Space, respaced }
import ./shorthand { Mistake, parse }

// Most counts are small, so that most rounds fit, but every length of number is drawn.
type Few = Int where 1 <= it <= 12
type Amount = few(Few) | hundreds(u8) | thousands(Count)

fn Amount.count(self) -> Int {
  match self {
    :few(count) => count
    :hundreds(count) => Int(count) + 1
    :thousands(count) => count
  }
}

// What comes between a stitch or a group and the count after it.
table Sign | symbol: Str {
  bare     | ""
  letter   | "x"
  star     | "*"
  cross    | "×"
}

table Brackets | open: Str | close: Str {
  curved       | "("       | ")"
  square       | "["       | "]"
}

table Ring | phrase: Str {
  magic    | "in a magic ring"
  plain    | "in ring"
  short    | "in mr"
}

type Counting = unsaid | before(Amount) | after(Sign, Amount)

data TypedRun { stitch: Stitch, counting: Counting, has_comma: Bool }

type TypedRuns = List<TypedRun> where 1 <= it.size <= 3

data TypedGroup { brackets: Brackets, runs: TypedRuns, times: (Sign, Few)?, has_comma: Bool }

type Piece = run(TypedRun) | group(TypedGroup)

type Pieces = List<Piece> where 1 <= it.size <= 4

type Unit = unnamed | sts | sc

data ClosingCount { brackets: Brackets, count: u16, unit: Unit }

// How the text so far ends. `sc` and then `2 inc` gives the same text as `sc 2` and then `inc`.
type Tail = settled | could_take_number | bare_number

// The words so far, and the stitches that their writer means.
data Writing {
  words: List<Text> = [],
  stitches: List<Stitch> = [],
  tail: Tail = :settled,
  is_ambiguous: Bool = false,
  // The places among the words where no stitch or group is waiting for a count.
  settled_places: List<Size> = [0],
}

fn Writing.new(pieces: [Piece]) -> Writing {
  var writing = Writing {}
  for piece in pieces {
    match piece {
      :run(run) => writing.add_run(run)
      :group(group) => writing.add_group(group)
    }
  }

  writing
}

fn Writing.add_run(edit self, run: TypedRun) {
  if run.counting is :before(amount) {
    if @tail is :could_take_number { @is_ambiguous = true }
    @words.append(["{amount.count()}", "{run.stitch.name}"])
    @stitches.grow_by(amount.count(), run.stitch)
    @settle()
  } else {
    if @tail is :bare_number { @is_ambiguous = true }
    @add_countable(run.stitch.name)
    @stitches.push(run.stitch)
    if run.counting is :after(sign, amount) { @repeat(@stitches.size - 1, sign, amount.count()) }
  }

  if run.has_comma { @add_mark(",") }
}

fn Writing.add_group(edit self, group: TypedGroup) {
  start = @stitches.size
  @add_mark(group.brackets.open)
  for run in group.runs { @add_run(run) }
  @add_countable(group.brackets.close)
  if group.times is some((sign, times)) { @repeat(start, sign, times) }
  if group.has_comma { @add_mark(",") }
}

fn Writing.add_mark(edit self, mark: Str) {
  @words.push(mark)
  @settle()
}

fn Writing.settle(edit self) {
  @tail = :settled
  @settled_places.push(@words.size)
}

fn Writing.add_countable(edit self, word: Str) {
  @words.push(word)
  @tail = :could_take_number
}

// Writes a count after the stitches from `start` on.
fn Writing.repeat(edit self, start: Size, sign: Sign, times: Int) {
  if sign is not :bare { @words.push(sign.symbol) }
  @words.push("{times}")
  @stitches.append(@stitches[start..].repeat(times - 1))
  if sign is :bare { @tail = :bare_number } else { @settle() }
}

// Brackets that would be a count in `6 sc (6 sc)` are stitches in `6 sc, (6 sc)`.
fn Writing.end(edit self, ring: Ring?, closing: ClosingCount?) {
  if ring is some(named) { @words.push(named.phrase) }
  if closing is some(end) {
    if end.unit is :sc and @words.last() == "," { _ = @words.pop() }
    @words.append(["{end.brackets.open}", "{end.count}"])
    if end.unit is not :unnamed { @words.push(end.unit.name) }
    @words.push(end.brackets.close)
  } else if @words.last_items(5) is [earlier, "(" | "[", number, "sc", ")" | "]"] {
    if earlier != "," and number.to_int() is not none { @words.insert(@words.size - 4, ",") }
  }
}

data WordStyle { has_space: Bool, is_capital: Bool }

// Two words or two numbers always get a space between them.
fn joined(words: [Text], styles: [WordStyle; 5]) -> Text {
  var text = ""
  for index, word in words {
    style = styles[index % styles.size]
    would_merge = text.bytes.last() is some(last)
      and ((last.is_letter() and word[0].is_letter()) or (last.is_digit() and word[0].is_digit()))
    if style.has_space or would_merge { text.add(" ") }
    text.add(if style.is_capital { word.upper_ascii() } else { word })
  }

  text
}

test "a round in any spelling is read as the stitches and the count that were meant" (
  pieces: Pieces,
  ring: Ring?,
  closing: ClosingCount?,
  styles: [WordStyle; 5],
  spaces: [Space; 3],
) {
  var writing = Writing.new(pieces)
  writing.end(ring, closing)
  text = respaced(joined(writing.words, styles), spaces)
  makes = writing.stitches.size + writing.stitches.count(stitch => stitch == :inc)
  if writing.is_ambiguous {
    expect parse(text) fails Mistake.needs_comma
  } else if makes > 9_999 {
    expect parse(text) fails Mistake.too_large
  } else {
    entry = parse(text)
    expect entry.round.stitches == writing.stitches
    expect entry.names_ring == (ring is not none)
    expect entry.stated_count == closing.map(end => Int(end.count))
  }
}

fn reason_for(text: Str) -> Text? {
  _ = parse(text) catch mistake { return mistake.message() }
  none
}

test "a repeat with nothing before it to repeat is told how to write one" (
  pieces: Pieces,
  times: Few,
  styles: [WordStyle; 5],
) {
  writing = Writing.new(pieces)
  if writing.is_ambiguous { return }

  sign = each("x", "*", "×")
  for place in writing.settled_places {
    var slips: List<Text> = [sign, "{sign}{times}", "{times} {sign}"]
    if writing.words.get(place) is some("(" | "[") { slips.push("{times}") }
    for slip in slips {
      // The count keeps a last group such as `(2 sc)` from being read as one.
      words = writing.words[..place] + [slip] + writing.words[place..] + ["(6)"]
      expect reason_for(joined(words, styles)) == "Write a repeat as in (sc, inc) x6."
    }
  }
}

test "a thousands comma in any number is named, unless it can come between two counts" (
  pieces: Pieces,
  ring: Ring?,
  closing: ClosingCount?,
  styles: [WordStyle; 5],
) {
  var writing = Writing.new(pieces)
  writing.end(ring, closing)
  if writing.is_ambiguous { return }

  number = each("1,000", "2,050", "12,345")
  for place, word in writing.words {
    if word.to_int() is none { continue }
    text = joined(writing.words[..place] + ["{number}"] + writing.words[place + 1..], styles)
    is_between_counts = number != "1,000"
      and writing.words.get(place - 1) is some("x" | "*" | "×")
      and writing.words.get(place + 1) is some("sc" | "inc" | "dec")
    if is_between_counts {
      expect reason_for(text) == reason_for(text.replace(number, number.replace(",", ", ")))
    } else {
      expect reason_for(text) == "Write the count without a comma."
    }
  }
}

test "every count that a round can make is read, before a stitch and at the end" {
  for count in 1..=9_999 {
    entry = parse("{count} sc ({count})")
    expect entry.round.makes == count and entry.stated_count == count
  }
}

test "a closing count is never ignored, however wrong it is" {
  count = each(0, 100, 10_000, Int.max_value())
  expect parse("6 inc ({count})").stated_count == count
  expect parse("6 inc (9223372036854775808)") fails Mistake.bad_count
}
