// The saved pattern, which is plain text to crochet from, and is read back to carry on.
// This file has the words and the labels that the writer and the reader share.
part pattern_file/writer, pattern_file/reader, pattern_file/spec, proofs/pattern_file

import ./design { Design }
import ./jar { Jar }
import ./measurements { Field, Measurements, spelled_field }
import ./pattern { Pattern, Refusal, may_follow }
import ./round { Round, made_by, spelled }
import ./shorthand { Entry, after_label, is_ascii, with_plain_spaces }
import ./target { Target }
import ./wall

const legend = [
  "sc: one single crochet. inc: two in the same stitch. dec: two stitches joined into one.",
  "The number that ends a round is how many stitches it makes.",
]

const ending = "Fasten off."

const waiting_heading = "Taken back, to work again:"
const bullet = "- "

// The most rounds that one line may cover, so that a slip of the finger can't add thousands.
const max_span = 200

// The numbers of the first and last rounds on one line.
data Span { first: Size, last: Size }

fn Span.size(self) -> Int { @last - @first + 1 }

fn Span.label(self) -> Text {
  claim result == spelled_label(@first, @last)

  if @first == @last { "Rnd {@first}:" } else { "Rnds {@first}-{@last}:" }
}

fn title(name: Str) -> Text { "Crochet a Jar by Numbers: {name}" }
