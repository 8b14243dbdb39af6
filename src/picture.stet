// A sheet of terminal cells to draw on, in layers, before it's copied to the screen.
import colors { ColorSupport }
import extra/tui { Frame, Style }
import ./compass { Degrees }

pub data Rgb { red: u8, green: u8, blue: u8 }

pub fn Rgb.new(red: u8, green: u8, blue: u8) -> Rgb { Rgb { red, green, blue } }

pub type Percent = Int where 0 <= it <= 100

pub fn Rgb.blend(self, other: Rgb, share: Percent) -> Rgb {
  Rgb(mix(@red, other.red, share), mix(@green, other.green, share), mix(@blue, other.blue, share))
}

fn mix(from: u8, to: u8, share: Percent) -> u8 {
  u8((Int(from) * (100 - share) + Int(to) * share) / 100)
}

pub fn Rgb.is_gray(self) -> Bool {
  max(@red, max(@green, @blue)) - min(@red, min(@green, @blue)) < 20
}

pub fn Rgb.color(self) -> tui.Color { :rgb(@red, @green, @blue) }

// How a line's dots look on a terminal with no colors.
pub type Weight = faint | plain | heavy

// The last four fields keep cells apart where colors can't.
pub data Cell {
  glyph: Char = ' ',
  ink: Rgb,
  paper: Rgb,
  is_solid: Bool = false,  // in reverse video
  is_underlined: Bool = false,
  is_shaded: Bool = false,  // dim
  weight: Weight = :plain,
}

fn has_color(depth: ColorSupport) -> Bool { depth is :ansi16 | :ansi256 | :true_color }

fn Cell.style(self, depth: ColorSupport) -> Style {
  (front, back) = if @is_solid { (@paper, @ink) } else { (@ink, @paper) }
  Style {
    color: front.color(),
    background: back.color(),
    reverse: @is_solid,
    bold: not has_color(depth) and @weight is :heavy,
    dim: not has_color(depth) and not @is_solid and (@is_shaded or @weight is :faint),
    underline: @is_underlined,
  }
}

pub type Picture { pub readonly columns: Size, pub readonly rows: Size, cells: List<Cell> }

pub fn Picture.new(columns: Size, rows: Size, paper: Rgb) -> Picture {
  Picture { columns, rows, cells: List.filled(columns * rows, Cell { ink: paper, paper }) }
}

pub fn Picture.cell(self, column: Int, row: Int) -> edit Cell? {
  if 0 <= column < @columns and 0 <= row < @rows { @cells[row * @columns + column] } else { none }
}

// Each character takes one cell, and whatever falls outside the picture is left out. Without
// `paper`, the text goes on the background that's already there.
pub fn Picture.write(
  edit self,
  column: Int,
  row: Int,
  text: Str,
  ink: Rgb,
  paper: Rgb? = none,
  is_solid: Bool = false,
) {
  for offset, glyph in text.char_list() {
    edit cell = @cell(column + offset, row) else continue
    cell = Cell {
      glyph,
      ink,
      paper: paper else cell.paper,
      is_solid,
      is_shaded: cell.is_shaded and paper is none,
    }
  }
}

// Covers the rows from `top` down with a picture that's just as wide, as far as there are any.
pub fn Picture.paste(edit self, top: Size, other: Picture) {
  require other.columns == @columns

  start = top * @columns
  for index in start..min(start + other.cells.size, @cells.size) {
    @cells[index] = other.cells[index - start]
  }
}

// Shifts a cell's background toward `color`.
pub fn Picture.tint(edit self, column: Int, row: Int, color: Rgb, share: Percent) {
  edit cell = @cell(column, row) else return
  cell.paper = cell.paper.blend(color, share)
}

// Lines are drawn in braille, which divides a cell into 2 by 4 dots that are about square.
pub data Dot { x: Int, y: Int }

pub fn Picture.cell_under(self, dot: Dot) -> edit Cell? {
  @cell(dot.x.floor_div(2), dot.y.floor_div(4))
}

const blank_braille = 0x2800
const braille_bits = [[0x01, 0x08], [0x02, 0x10], [0x04, 0x20], [0x40, 0x80]]

fn dots_in(glyph: Char) -> Int {
  if glyph is '\u{2800}'..='⣿' { Int(glyph) - blank_braille } else { 0 }
}

fn braille(bits: Int) -> Char {
  Char.of(u32(blank_braille + bits)) else panic("every braille pattern is a character")
}

// Dots that share a cell are all kept, in the ink of the last. Without `weight`, the cell keeps
// the one that it has.
pub fn Picture.put_dot(edit self, dot: Dot, ink: Rgb, weight: Weight? = none) {
  edit cell = @cell_under(dot) else return
  cell.glyph = braille(dots_in(cell.glyph) | braille_bits[dot.y.floor_mod(4)][dot.x.floor_mod(2)])
  cell.ink = ink
  cell.weight = weight else cell.weight
}

// Many terminals have no bold braille, so each dot is made to fill its half of the cell.
fn thickened(glyph: Char) -> Char {
  halves = [dots_in('⠛'), dots_in('⣤')]
  braille(halves.filter(half => (half & dots_in(glyph)) != 0).sum())
}

// The dots of an unbroken line that's about `length` dots long. It starts at the top left corner of
// `from`, since the middle of a tile is where four dots meet.
pub fn ray(from: Dot, heading: Degrees, length: Int) -> List<Dot> {
  (east, south) = compass.unit_step(heading)
  stride = 1.0 / max(east.abs(), south.abs())
  List.filled_by(whole_dots(F64(length) / stride), steps => {
    along = (F64(steps) + 0.5) * stride
    Dot { x: from.x + whole_dots(along * east), y: from.y + whole_dots(along * south) }
  })
}

// The dots of an unbroken line between the top left corners of two dots. A ray won't do for this,
// since a heading in whole degrees can miss a distant target by more than a tile.
pub fn segment(from: Dot, to: Dot) -> List<Dot> {
  (east, south) = (to.x - from.x, to.y - from.y)
  count = max(east.abs(), south.abs())
  List.filled_by(count, steps => {
    halves = 2 * steps + 1
    Dot {
      x: from.x + (halves * east).floor_div(2 * count),
      y: from.y + (halves * south).floor_div(2 * count),
    }
  })
}

fn whole_dots(length: F64) -> Int { length.floor().to_int() else panic("a length is finite") }

// Puts the top left corner at this cell of the frame, which may be outside it.
pub fn Picture.copy_to(self, edit frame: Frame, left: Int, top: Int, depth: ColorSupport) {
  for row in max(0, -top)..min(@rows, frame.rows - top) {
    for column in max(0, -left)..min(@columns, frame.columns - left) {
      cell = @cells[row * @columns + column]
      glyph = if cell.weight is :heavy and not has_color(depth) {
        thickened(cell.glyph)
      } else {
        cell.glyph
      }

      frame.put(left + column, top + row, "{glyph}", cell.style(depth))
    }
  }
}
