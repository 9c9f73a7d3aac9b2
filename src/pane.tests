// One part of the screen, cell by cell. Tests read every drawing through this, and game.tests says
// where on the screen each part is.
import extra/tui { Color, Frame }
import ./sketch { Sketch, Spot }

// These count from the pane's top left.
pub data Cell { column: Int, row: Int }

pub fn Cell.moved(self, across: Int) -> Cell { Cell { ..self, column: @column + across } }

// This is squared. A row is as high as two columns are wide.
pub fn Cell.distance_to(self, other: Cell) -> Int {
  (other.column - @column).pow(2) + (2 * (other.row - @row)).pow(2)
}

// This is in dots, of which a cell has 2 by 4.
pub fn Cell.middle(self) -> Spot { Spot { x: F64(@column * 2) + 0.5, y: F64(@row * 4) + 1.5 } }

pub data Glyph { char: Char, color: Color, is_dim: Bool, cell: Cell }

pub fn Glyph.is_dots(self) -> Bool { @char is '⠁'..='⣿' }

// The glyphs are in reading order, with one for every cell. `center` and `radius` are those of a
// round drawing that fills the pane, in dots.
pub data Pane { columns: Size, rows: Size, glyphs: List<Glyph>, center: Spot, radius: F64 }

// Cuts a pane out of a frame, leaving out this many cells on each side.
pub fn Pane.new(
  frame: Frame,
  left: Size = 0,
  right: Size = 0,
  top: Size = 0,
  bottom: Size = 0,
) -> Pane {
  (columns, rows) = (frame.columns - left - right, frame.rows - top - bottom)
  var glyphs = List.filled_by(columns * rows, index => {
    blank_at(Cell { column: index % columns, row: index / columns })
  })

  for row, runs in frame.runs()[top..top + rows] {
    var column = -left
    for run in runs {
      for char in run.text.chars {
        if 0 <= column < columns {
          glyphs[row * columns + column] = Glyph {
            char,
            color: run.style.color,
            is_dim: run.style.dim,
            cell: Cell { column, row },
          }
        }

        column += 1
      }
    }
  }

  blank = Sketch.new(columns, rows, :usual)
  Pane { columns, rows, glyphs, center: blank.center(), radius: blank.radius() }
}

fn blank_at(cell: Cell) -> Glyph { Glyph { char: ' ', color: :usual, is_dim: false, cell } }

// This is none off the pane.
pub fn Pane.at(self, cell: Cell) -> Char? {
  if not (0 <= cell.column < @columns and 0 <= cell.row < @rows) { return none }
  @glyphs[cell.row * @columns + cell.column].char
}

pub fn Pane.cells_with(self, char: Char) -> List<Cell> {
  @glyphs.filter(glyph => glyph.char == char).map(glyph => glyph.cell)
}

pub fn Pane.count(self, char: Char) -> Size { @cells_with(char).size }

// Each of these symbols that's drawn, with its color, in reading order.
pub fn Pane.symbols(self, wanted: [Char]) -> List<(Char, Color)> {
  @glyphs.filter(glyph => wanted.has(glyph.char)).map(glyph => (glyph.char, glyph.color))
}

// Each cell where this text begins.
pub fn Pane.find(self, text: Str) -> List<Cell> {
  chars = text.char_list()
  @cells_with(chars[0])
    .filter(start => every i in 0..chars.size { @at(start.moved(i)) == chars[i] })
}

pub fn Pane.erase(edit self, start: Cell, width: Size) {
  for column in start.column..start.column + width {
    @glyphs[start.row * @columns + column] = blank_at(Cell { ..start, column })
  }
}

pub fn Pane.line(self, row: Size) -> Text {
  var text = ""
  for glyph in @glyphs[row * @columns..(row + 1) * @columns] { text.push_char(glyph.char) }
  text
}

pub fn Pane.last_line(self) -> Text { @line(@rows - 1) }
pub fn Pane.lines(self) -> List<Text> { List.filled_by(@rows, row => @line(row)) }
pub fn Pane.text(self) -> Text { @lines().join("\n") }

// The lines that aren't blank, with single spaces between their words.
pub fn Pane.prose(self) -> List<Text> {
  @lines().filter(line => not line.is_blank()).map(line => line.words().list().join(" "))
}

// A piece of text, and the cell that it begins in.
pub data Word { text: Text, cell: Cell }

// Each run of letters and digits.
pub fn Pane.words(self) -> List<Word> {
  var words = List<Word>()
  for row, line in @lines() {
    var text = ""
    for column, char in line.char_list() + [' '] {
      if char is 'a'..='z' | 'A'..='Z' | '0'..='9' {
        text.push_char(char)
      } else if not text.is_empty() {
        words.push(Word { text, cell: Cell { column: column - text.size, row } })
        text = ""
      }
    }
  }

  words
}

// The words on one row, with a space between them.
pub fn Pane.words_on(self, row: Int) -> Text {
  @words().filter(word => word.cell.row == row).map(word => word.text).join(" ")
}
