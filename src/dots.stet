// Draws lines finer than a cell, with Braille characters, which have two dots across and four down.
import extra/tui { Frame, Style }

const blank_braille = 0x2800
const dot_bits: [[u8; 2]; 4] = [[0x01, 0x08], [0x02, 0x10], [0x04, 0x20], [0x40, 0x80]]

type Cell { bits: u8 = 0, style: Style = Style {} }

// Positions are columns and rows, with fractions. A cell has the style of its latest dot.
pub type Dots { columns: Size, rows: Size, cells: List<Cell> }

pub fn Dots.new(frame: Frame) -> Dots {
  cells = List.filled(frame.columns * frame.rows, Cell {})
  Dots { columns: frame.columns, rows: frame.rows, cells }
}

// A dot that's off the frame is left out.
pub fn Dots.plot(edit self, at: (F64, F64), style: Style) {
  x = (at.0 * 2.0).floor().to_int_clamped()
  y = (at.1 * 4.0).floor().to_int_clamped()
  if not (0 <= x < 2 * @columns and 0 <= y < 4 * @rows) { return }

  edit cell = @cells[y / 4 * @columns + x / 2]
  cell = Cell { bits: cell.bits | dot_bits[y % 4][x % 2], style }
}

pub fn Dots.line(edit self, from: (F64, F64), to: (F64, F64), style: Style) {
  (across, down) = (to.0 - from.0, to.1 - from.1)
  steps = max(across.abs() * 2.0, down.abs() * 4.0).ceil().to_int_clamped(1, 10_000)
  for step in 0..=steps {
    part = F64(step) / F64(steps)
    @plot((from.0 + across * part, from.1 + down * part), style)
  }
}

// Cells that have no dots keep what the frame already shows.
pub fn Dots.draw(self, edit frame: Frame) {
  for index, cell in @cells {
    if cell.bits == 0 { continue }
    char =
      Char.of(blank_braille + u32(cell.bits)) else panic("every Braille pattern is a character")
    frame.put(index % @columns, index / @columns, "{char}", cell.style)
  }
}

test "a line is drawn dot by dot, and clipped" {
  var frame = Frame.new((2, 1)), dots = Dots.new(frame)
  dots.line((-0.75, -0.375), (2.75, 1.375), Style {})
  dots.draw(edit frame)
  expect frame.text().trim() == "⠑⢄"
}
