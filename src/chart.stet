// Draws the latest rounds cut open and laid flat, so that a stack of increases shows as a column.
import extra/tui { Frame, Style }
import ./round { Round }
import ./stacking

const muted = Style { dim: true }

pub const stacked_style = Style { color: :yellow, bold: true }
pub const corner_style = Style { color: :red, bold: true }

// The newest round is at the top, as it is on the jar.
pub fn draw(edit frame: Frame, rounds: [Round]) {
  label_width = max("{rounds.size}".size, 2)
  for row in 0..min(frame.rows, rounds.size) {
    number = rounds.size - row
    frame.put(0, row, "{number}".pad_start(label_width), muted)
    draw_round(edit frame, label_width + 1, row, rounds[..number])
  }
}

// Stretches the last of the rounds from the column `left` to the frame's edge.
fn draw_round(edit frame: Frame, left: Size, row: Size, rounds: [Round]) {
  width = frame.columns - left
  if width <= 0 { return }
  frame.put(left, row, "·".repeat(width), muted)

  // Where stitches share a column, the highest stack is the one to show.
  round = rounds[rounds.size - 1]
  heights = stacking.heights(rounds)
  var highest = List.filled(width, 0), made = 0
  for index, stitch in round.stitches {
    column = (2 * made + stitch.makes) * width / (2 * round.makes)
    made += stitch.makes
    if stitch is :sc or heights[index] < highest[column] { continue }

    highest[column] = heights[index]
    (glyph, style) = mark(heights[index])
    frame.put(left + column, row, glyph, style)
  }
}

table mark(stack_height: Size) -> (Str, Style) {
  0    => ("^", Style { color: :cyan })
  1    => ("v", Style { color: :green })
  2    => ("V", stacked_style)
  else => ("V", corner_style)
}
