// One part of the screen, cell by cell. Tests read every drawing through this, and game.tests says
// where on the screen each part is.
import extra/tui { Color, Frame }

// These count from the pane's top left.
pub data Cell { column: Int, row: Int }

pub data Glyph { char: Char, color: Color, is_dim: Bool, cell: Cell }

// The glyphs are in reading order, with one for every cell.
pub data Pane { columns: Size, rows: Size, glyphs: List<Glyph> }

// Cuts a pane out of a frame, leaving out this many cells on each side.
pub fn Pane.new(
  frame: Frame,
  left: Size = 0,
  right: Size = 0,
  top: Size = 0,
  bottom: Size = 0,
) -> Pane {
  (columns, rows) = (frame.columns - left - right, frame.rows - top - bottom)
  var glyphs = List.filled_by(columns * rows, index => {
    blank_at(Cell { column: index % columns, row: index / columns })
  })

  for row, runs in frame.runs()[top..top + rows] {
    var column = -left
    for run in runs {
      for char in run.text.chars {
        if 0 <= column < columns {
          glyphs[row * columns + column] = Glyph {
            char,
            color: run.style.color,
            is_dim: run.style.dim,
            cell: Cell { column, row },
          }
        }

        column += 1
      }
    }
  }

  Pane { columns, rows, glyphs }
}

fn blank_at(cell: Cell) -> Glyph { Glyph { char: ' ', color: :usual, is_dim: false, cell } }

pub fn Pane.line(self, row: Size) -> Text {
  var text = ""
  for glyph in @glyphs[row * @columns..(row + 1) * @columns] { text.push_char(glyph.char) }
  text
}

pub fn Pane.last_line(self) -> Text { @line(@rows - 1) }
pub fn Pane.lines(self) -> List<Text> { List.filled_by(@rows, row => @line(row)) }
pub fn Pane.text(self) -> Text { @lines().join("\n") }

// The lines that aren't blank, with single spaces between their words.
pub fn Pane.prose(self) -> List<Text> {
  @lines().filter(line => not line.is_blank()).map(line => line.words().list().join(" "))
}
