// A grid of dots to draw lines on. Each cell of the terminal shows 2 by 4 of them, in Braille.
import extra/tui { Frame, Style }

pub const across_cell = 2
pub const down_cell = 4

const blank_braille = 0x2800

// The bit for each dot of a Braille character, by its row and then its column.
const dot_bits: [[u8; 2]; 4] = [[0x01, 0x08], [0x02, 0x10], [0x04, 0x20], [0x40, 0x80]]

// In dots, from the top left.
pub data Position { x: F64, y: F64 }

data Cell { bits: u8 = 0, style: Style = Style {} }

pub type Dots { columns: Size, rows: Size, cells: List<Cell> }

pub fn Dots.new(columns: Size, rows: Size) -> Dots {
  Dots { columns, rows, cells: List.filled(columns * rows, Cell {}) }
}

// A cell has one style, which is that of its latest dot. A dot outside the grid is left out.
pub fn Dots.plot(edit self, point: Position, style: Style) {
  x = point.x.round().to_int(0, @columns * across_cell - 1) else return
  y = point.y.round().to_int(0, @rows * down_cell - 1) else return
  edit cell = @cells[y / down_cell * @columns + x / across_cell]
  cell = Cell { bits: cell.bits | dot_bits[y % down_cell][x % across_cell], style }
}

pub fn Dots.line(edit self, from: Position, to: Position, style: Style) {
  (across, down) = (to.x - from.x, to.y - from.y)
  steps = max(across.abs(), down.abs()).ceil().to_int() else panic("a line's ends are finite")
  @plot(from, style)
  for step in 1..=steps {
    share = F64(step) / F64(steps)
    @plot(Position { x: from.x + across * share, y: from.y + down * share }, style)
  }
}

pub fn Dots.paint(self, edit frame: Frame) {
  for index, cell in @cells {
    if cell.bits == 0 { continue }
    glyph = Char.of(blank_braille + u32(cell.bits)) else panic("every Braille pattern exists")
    frame.put(index % @columns, index / @columns, "{glyph}", cell.style)
  }
}

test "a line is drawn in Braille, and is cut off at the edges" {
  var dots = Dots.new(2, 1), frame = Frame.new((2, 1))
  dots.line(Position { x: -2.0, y: -2.0 }, Position { x: 9.0, y: 9.0 }, Style {})
  dots.paint(edit frame)
  expect frame.text().trim() == "⠑⢄"
}
