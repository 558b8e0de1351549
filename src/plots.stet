// Line drawing in braille, which has two dots across and four down in each cell. The dots are about
// square.
import extra/tui { Frame, Style }

pub data Point { x: F64, y: F64 }

data Cell { dots: u8, style: Style }

// A cell has one style, which is that of the last dot drawn in it.
pub type Plot { cells: Map<(Int, Int), Cell> = Map() }

const dot_bits: [[u8; 2]; 4] = [[0x01, 0x08], [0x02, 0x10], [0x04, 0x20], [0x40, 0x80]]

// Rounds a position on the screen, or off it.
pub fn nearest(position: F64) -> Int { position.round().to_int_clamped(-1_000_000, 1_000_000) }

// The column and row that hold this dot.
pub fn Point.cell(self) -> (Int, Int) { (nearest(@x).floor_div(2), nearest(@y).floor_div(4)) }

pub fn Plot.new() -> Plot { Plot {} }

pub fn Plot.dot(edit self, point: Point, style: Style) {
  edit cell = @cells.get_or_insert(point.cell(), Cell { dots: 0, style })
  cell.dots |= dot_bits[nearest(point.y).floor_mod(4)][nearest(point.x).floor_mod(2)]
  cell.style = style
}

// A `spacing` above 1 makes a dotted line.
pub fn Plot.line(edit self, from: Point, to: Point, style: Style, spacing: F64 = 1.0) {
  (width, height) = (to.x - from.x, to.y - from.y)
  steps = max(nearest((max(width.abs(), height.abs()) / spacing).ceil()), 1)
  for step in 0..=steps {
    part = F64(step) / F64(steps)
    @dot(Point { x: from.x + width * part, y: from.y + height * part }, style)
  }
}

pub fn Plot.paint(self, edit frame: Frame) {
  for (column, row), cell in @cells {
    glyph = Char.of(0x2800 + u32(cell.dots)) else panic("these are all braille patterns")
    frame.put(column, row, "{glyph}", cell.style)
  }
}

test "a line is drawn dot by dot, and clipped to the frame" {
  var plot = Plot.new(), frame = Frame.new((3, 1))
  plot.line(Point { x: -2.0, y: -2.0 }, Point { x: 9.0, y: 9.0 }, Style {})
  plot.paint(edit frame)
  expect frame.text().trim() == "⠑⢄"
}
