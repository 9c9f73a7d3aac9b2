// A surface for line drawings. Each cell of the terminal is a braille character of 2 by 4 dots,
// which makes the dots about square.
import math { tau }
import extra/tui { Color, Frame, Style }
import ./geometry { nearest }

// A position in dots, from the top left.
pub data Spot { x: F64, y: F64 }

// `degrees` is clockwise from straight up.
pub fn Spot.toward(self, degrees: F64, length: F64) -> Spot {
  radians = degrees.to_radians()
  Spot { x: @x + radians.sin() * length, y: @y - radians.cos() * length }
}

pub fn Spot.heading_to(self, other: Spot) -> F64 { (other.x - @x).atan2(@y - other.y).to_degrees() }

// The cells that a piece of text takes up.
pub data Extent { column: Int, row: Int, width: Size }

// Where text goes if it's centered on this spot.
pub fn Spot.extent(self, text: Str) -> Extent {
  width = text.char_count()
  Extent { column: nearest(@x).floor_div(2) - width / 2, row: nearest(@y).floor_div(4), width }
}

fn Extent.overlaps(self, other: Extent) -> Bool {
  @row == other.row and @column < other.column + other.width and other.column < @column + @width
}

// Whether the two would run together, with no blank between them.
fn Extent.touches(self, other: Extent) -> Bool {
  @overlaps(Extent { ..other, column: other.column - 1, width: other.width + 2 })
}

// Where the same text could go instead, nearest first. A row is as high as two columns are wide.
pub fn Extent.nearby(self) -> List<Extent> {
  var shifts = List<(Int, Int)>()
  for down in -2..=2 {
    for across in reverse -5..=5 { shifts.push((across, down)) }
  }

  shifts
    .sorted_by(((across, down)) => across * across + 4 * down * down)
    .map(((across, down)) => Extent { ..self, column: @column + across, row: @row + down })
}

// A cell has only one color, so ink on a higher layer takes the whole cell from a lower one.
// Without color, dimming is all that sets the backdrop apart.
pub data Ink { color: Color, layer: u8, is_dim: Bool = false }

data Cell { background: Color, dots: u8 = 0, ink: Ink = Ink { color: :usual, layer: 0 } }
data Label { column: Int, row: Int, text: Text, style: Style }

fn Label.extent(self) -> Extent {
  Extent { column: @column, row: @row, width: @text.char_count() }
}

// A symbol may stand right beside a word, but two words need a blank between them.
fn Label.clashes_with(self, other: Label) -> Bool {
  (mine, theirs) = (@extent(), other.extent())
  if @is_word() and other.is_word() { mine.touches(theirs) } else { mine.overlaps(theirs) }
}

fn Label.is_word(self) -> Bool { @text.bytes.any(byte => byte.is_letter() or byte.is_digit()) }

pub type Sketch {
  pub readonly columns: Size,
  pub readonly rows: Size,
  cells: List<Cell>,
  labels: List<Label>,
}

const blank_braille = 0x2800
const braille_bits: [[u8; 2]; 4] = [[0x01, 0x08], [0x02, 0x10], [0x04, 0x20], [0x40, 0x80]]

pub fn Sketch.new(columns: Size, rows: Size, background: Color) -> Sketch {
  Sketch { columns, rows, cells: List.filled(columns * rows, Cell { background }), labels: [] }
}

pub fn Sketch.width(self) -> F64 { F64(@columns * 2) }
pub fn Sketch.height(self) -> F64 { F64(@rows * 4) }

// This is the middle of a cell, so that a label there is centered too.
pub fn Sketch.center(self) -> Spot {
  Spot { x: F64(@columns / 2 * 2) + 0.4, y: F64((@rows - 1) / 2 * 4) + 2.0 }
}

// The radius of the largest circle that fits.
pub fn Sketch.radius(self) -> F64 { min(@width(), @height()) / 2.0 - 2.0 }

fn Sketch.index_of(self, column: Int, row: Int) -> Int? {
  if 0 <= column < @columns and 0 <= row < @rows { row * @columns + column } else { none }
}

pub fn Sketch.dot(edit self, spot: Spot, ink: Ink) {
  (x, y) = (nearest(spot.x), nearest(spot.y))
  index = @index_of(x.floor_div(2), y.floor_div(4)) else return
  edit cell = @cells[index]
  if ink.layer < cell.ink.layer { return }
  if ink.layer > cell.ink.layer { cell.dots = 0 }
  cell.dots |= braille_bits[y % 4][x % 2]
  cell.ink = ink
}

// `spacing` is the distance between dots, so more than 1 gives a dotted line.
pub fn Sketch.line(edit self, from: Spot, to: Spot, ink: Ink, spacing: F64 = 1.0) {
  (across, down) = (to.x - from.x, to.y - from.y)
  steps = max(nearest((max(across.abs(), down.abs()) / spacing).ceil()), 1)
  for step in 0..=steps {
    share = F64(step) / F64(steps)
    @dot(Spot { x: from.x + across * share, y: from.y + down * share }, ink)
  }
}

pub fn Sketch.ring(edit self, center: Spot, radius: F64, ink: Ink, spacing: F64 = 1.0) {
  steps = 4 * max(nearest(tau * radius / spacing / 4.0), 1)
  for step in 0..steps {
    @dot(center.toward(360.0 * F64(step) / F64(steps), radius), ink)
  }
}

// Any text in these cells stays.
pub fn Sketch.erase_dots(edit self, extent: Extent) {
  for column in extent.column..extent.column + extent.width {
    if @index_of(column, extent.row) is some(index) { @cells[index].dots = 0 }
  }
}

// Colors the background of each cell, by the spot at its middle.
pub fn Sketch.shade(edit self, color_at: fn(Spot) -> Color) {
  for index, edit cell in @cells {
    cell.background = color_at(middle_of(index % @columns, index / @columns))
  }
}

// Fades what has been drawn inside a circle, so that what's drawn there next stands out.
pub fn Sketch.darken(edit self, center: Spot, radius: F64) {
  for index, edit cell in @cells {
    middle = middle_of(index % @columns, index / @columns)
    if (middle.x - center.x).hypot(middle.y - center.y) <= radius {
      cell.background = darker(cell.background)
      cell.ink.color = darker(cell.ink.color)
    }
  }
}

fn darker(color: Color) -> Color {
  if color is :rgb(red, green, blue) { :rgb(red / 2, green / 2, blue / 2) } else { color }
}

fn middle_of(column: Int, row: Int) -> Spot {
  Spot { x: F64(column * 2) + 0.5, y: F64(row * 4) + 1.5 }
}

// Text covers every dot. It keeps the background that it begins on, unless its style has one.
pub fn Sketch.write(edit self, column: Int, row: Int, text: Str, style: Style) {
  @labels.push(Label { column, row, text, style })
}

// Writes text that ends `margin` cells short of the right edge.
pub fn Sketch.write_right(edit self, row: Int, text: Str, style: Style, margin: Size = 0) {
  @write(@columns - margin - text.char_count(), row, text, style)
}

// Writes text that's centered on a spot.
pub fn Sketch.label(edit self, spot: Spot, text: Str, style: Style) {
  extent = spot.extent(text)
  @write(extent.column, extent.row, text, style)
}

// Writes text in the first of these places where it's whole, and clear of all the text so far. If
// there's no such place, it's left out.
pub fn Sketch.write_where_free(edit self, places: [Extent], text: Str, style: Style) {
  for place in places {
    label = Label { column: place.column, row: place.row, text, style }
    if @holds(label.extent()) and not @labels.any(other => label.clashes_with(other)) {
      @labels.push(label)
      return
    }
  }
}

// Whether all of these cells are on the sketch.
pub fn Sketch.holds(self, extent: Extent) -> Bool {
  0 <= extent.column <= @columns - extent.width and 0 <= extent.row < @rows
}

pub fn Sketch.paint(self, edit frame: Frame) {
  for index, cell in @cells {
    glyph = Char.of(blank_braille + u32(cell.dots)) else panic("every braille pattern exists")
    style = Style { color: cell.ink.color, background: cell.background, dim: cell.ink.is_dim }
    frame.put(
      index % @columns,
      index / @columns,
      if cell.dots == 0 { " " } else { "{glyph}" },
      style,
    )
  }

  for label in @labels {
    var style = label.style
    if style.background is :usual and @index_of(label.column, label.row) is some(index) {
      style.background = @cells[index].background
    }

    frame.put(label.column, label.row, label.text, style)
  }
}
