// The map by day or at dusk, cell by cell, and where on it each thing belongs.
import ./chalk { Chalk }
import ./game { Game }
import ./geometry { Angle, Point, nearest }
import ./season { Season }
import ./sketch { Sketch, Spot }

pub data Cell { column: Int, row: Int }

// `center` and `radius` are in dots.
pub data Chart { season: Season, chalk: Chalk?, lines: List<List<Char>>, center: Spot, radius: F64 }

// The map that's on a screen of 80 by 24.
pub fn Chart.on_screen(edit player: Game) -> Chart {
  (first_column, rows) = if player.app.season.phase is :daytime { (40, 20) } else { (43, 22) }
  lines = player.screen()
    .lines()[1..=rows]
    .map(line => { copy line.pad_end(80).char_list()[first_column..] })

  Chart(player.app.season, player.app.chalk(), lines)
}

fn Chart.new(season: Season, chalk: Chalk?, take lines: List<List<Char>>) -> Chart {
  blank = Sketch.new(lines[0].size, lines.size, :usual)
  Chart { season, chalk, lines, center: blank.center(), radius: blank.radius() }
}

// This is none off the map.
pub fn Chart.at(self, cell: Cell) -> Char? { (try @lines.get(cell.row)).get(cell.column) }

pub fn Chart.cells_with(self, wanted: Char) -> List<Cell> {
  var cells = List<Cell>()
  for row, line in @lines {
    for column, char in line {
      if char == wanted { cells.push(Cell { column, row }) }
    }
  }

  cells
}

fn cell_at(spot: Spot) -> Cell {
  Cell { column: nearest(spot.x).floor_div(2), row: nearest(spot.y).floor_div(4) }
}

// The sun and the compass's labels go around the rim.
pub fn Chart.rim(self, bearing: Angle) -> Cell {
  cell_at(@center.toward(F64(bearing), @radius - 1.0))
}

// The map reaches 2.4 km. At dusk it reaches 400 m past every move and the new flowers' spot too.
pub fn Chart.cell_of(self, place: Point) -> Cell {
  hives = @season.hives()
  var span = 2400
  if @season.phase is :evening {
    for far in @season.destinations().map(marker => marker.place) + [@season.next_bloom()] {
      span = max(span, hives.distance_to(far) + 400)
    }
  }

  scale = @radius / F64(span)
  cell_at(Spot {
    x: @center.x + F64(place.east - hives.east) * scale,
    y: @center.y - F64(place.north - hives.north) * scale,
  })
}
