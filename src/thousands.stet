// The comma in `1,200`. A count that's typed alone, for Tab, may have one. In a round, commas
// separate the runs, so a count that has one is refused, and this file is where that's decided.
part of shorthand

// Reads digits alone, with or without commas between the thousands. A count that's too large for a
// Size is read as the largest one, which is just as far out of any round's reach.
pub fn parse_count(text: Str) -> Size? {
  claim if with_plain_spaces(text).trim().parse_size_clamped() is some(count) { result == count }
  claim if result is not none {
    every byte in with_plain_spaces(text).trim().bytes { byte.is_digit() or byte == ',' }
  }

  plain = with_plain_spaces(text)
  typed = plain.trim()
  bare = typed.replace(",", "")
  count = try bare.parse_size_clamped()
  if typed == bare or typed == bare.with_commas() { count } else { none }
}

// The number in a round's closing brackets. There are no runs in it for a comma to separate.
fn closing_number(text: Str) -> Int? {
  if text.trim().parse_digits(10) is some(count) { return count }
  if text.has(',') and parse_count(text) is not none { fail Mistake.comma_in_count }
  none
}

// The token for the comma that `rest` begins with. It looks like a thousands comma if it has one to
// three digits before it, and three after it.
fn comma_token(before: [u8], rest: [u8]) -> Token {
  if rest.skip(1, digits) != 4 { return :comma }
  number_start = 1 + (before.find_last_where(byte => not digits.has(byte)) else -1)
  if not 1 <= before.size - number_start <= 3 { return :comma }

  // This one can't wait for the parser. `000` would be refused first, as a count of zero, and that
  // would be a false reason for refusing `1,000 sc`.
  if rest.starts_with(",000") { fail Mistake.comma_in_count }
  :thousands_comma
}

// Only the start of a run shows what such a comma means. In `sc 1,200 sc` each side is a count with
// a stitch of its own, so it just separates two runs. In `1,200 sc` or `sc 1,200`, it's refused.
fn Parser.skip_or_refuse_thousands_comma(edit self) {
  match @rest {
    [:thousands_comma, :number(_), :stitch(_), ..] => @skip(1)
    [:thousands_comma, ..] | [:number(_), :thousands_comma, ..] => fail Mistake.comma_in_count
    else => {}
  }
}
