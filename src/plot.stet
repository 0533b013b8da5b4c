// A surface of Braille dots, two across and four down in each cell of the terminal.
import extra/tui { Frame, Style }

// A cell has one color, which is that of the last ink here that touches it.
pub table Ink | style: Style {
  trend       | Style { color: :blue }
  capacity    | Style {}
  trial       | Style { color: :magenta }
  recorded    | Style { color: :cyan }
  projected   | Style { color: :yellow }
  overflow    | Style { color: :red, bold: true }
}

const dot_bits: [[u8; 4]; 2] = [[0x01, 0x02, 0x04, 0x40], [0x08, 0x10, 0x20, 0x80]]
const blank_braille = 0x2800

data Cell { dots: u8 = 0, ink: Ink = :trend }

pub type Plot { columns: Size, rows: Size, cells: List<Cell> }

pub fn Plot.new(columns: Size, rows: Size) -> Plot {
  Plot { columns, rows, cells: List.filled(columns * rows, Cell {}) }
}

pub fn Plot.width(self) -> Int { @columns * 2 }

pub fn Plot.height(self) -> Int { @rows * 4 }

// The dot at (0, 0) is the bottom left one.
pub fn Plot.dot(edit self, x: Int, y: Int, ink: Ink) {
  require 0 <= x < @width() and 0 <= y < @height()

  from_top = @height() - 1 - y
  edit cell = @cells[from_top / 4 * @columns + x / 2]
  cell.dots |= dot_bits[x % 2][from_top % 4]
  if Int(ink) > Int(cell.ink) { cell.ink = ink }
}

// Leaves the frame as it is where a cell has no dots.
pub fn Plot.draw(self, edit frame: Frame, left: Int) {
  for index, cell in @cells {
    if cell.dots == 0 { continue }
    glyph = Char.of(u32(blank_braille) + cell.dots) else panic("Braille has all 256 patterns")
    frame.put(left + index % @columns, index / @columns, "{glyph}", cell.ink.style)
  }
}

test "dots gather in a cell" {
  var plot = Plot.new(2, 1), frame = Frame.new((3, 1))
  for x in 0..4 { plot.dot(x, x, :recorded) }
  plot.draw(edit frame, 1)
  expect frame.text().trim_end() == " ⡠⠊"
}
