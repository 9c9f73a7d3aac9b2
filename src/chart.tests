// The map by day or at dusk, cell by cell, and where on it each thing belongs.
import random { Rng }
import extra/tui { Frame }
import ./aim { Aim }
import ./chalk { Chalk, sun_for_map }
import ./dance { Run }
import ./daylight { Millis, dusk, hour, tick }
import ./game { Game }
import ./geometry { Angle, Point, nearest }
import ./levels { Level }
import ./map_view
import ./season { Season }
import ./sketch { Sketch, Spot }

pub data Cell { column: Int, row: Int }

// This is squared. A row is as high as two columns are wide.
pub fn Cell.distance_to(self, other: Cell) -> Int {
  (other.column - @column).pow(2) + (2 * (other.row - @row)).pow(2)
}

// `center` and `radius` are in dots.
pub data Chart { season: Season, chalk: Chalk?, lines: List<List<Char>>, center: Spot, radius: F64 }

// The map that's on a screen of 80 by 24.
pub fn Chart.on_screen(edit player: Game) -> Chart {
  (first_column, rows) = if player.app.season.phase is :daytime { (40, 20) } else { (43, 22) }
  lines = player.screen()
    .lines()[1..=rows]
    .map(line => { copy line.pad_end(80).char_list()[first_column..] })

  Chart(player.app.season, player.app.chalk(), lines)
}

// A terminal may be larger than 80 by 24 by this much.
pub type Columns = Int where 0 <= it <= 50
pub type Rows = Int where 0 <= it <= 12

// The map by day, in a pane that's `extra` larger than the smallest.
pub fn Chart.by_day(season: Season, chalk: Chalk?, extra: (Size, Size)) -> Chart {
  var sketch = Sketch.new(40 + extra.0, 20 + extra.1, :usual)
  map_view.draw_by_day(edit sketch, season, Aim {}, chalk)
  Chart(season, chalk, lines_of(sketch))
}

pub fn Chart.at_dusk(season: Season, chosen: Point, extra: (Size, Size)) -> Chart {
  var sketch = Sketch.new(37 + extra.0, 22 + extra.1, :usual)
  map_view.draw_at_dusk(edit sketch, season, chosen)
  Chart(season, none, lines_of(sketch))
}

fn lines_of(sketch: Sketch) -> List<List<Char>> {
  var frame = Frame.new((sketch.columns, sketch.rows))
  sketch.paint(edit frame)
  lines = frame.text().lines()
  List.filled_by(sketch.rows, row => (lines.get(row) else "").pad_end(sketch.columns).char_list())
}

pub fn chalk_at(time: Millis) -> Chalk {
  Chalk { bee: 0, pollen: :clover, runs: [Run { start: time, angle: 0, duration: 1000 }] }
}

// Plays a season with every marker out, most of them on a patch, and moves at random. Returns the
// maps of each day, with the present sun and with a page's from each hour, and of each dusk, with
// each move picked out. They're drawn for the smallest terminal and for a larger one.
pub fn charts_of_season(level: Level, seed: u64, extra: (Columns, Rows)) -> List<Chart> {
  var season = Season.new(level, seed), rng = random.new(seed), charts = List<Chart>()
  loop {
    while season.markers_left() > 0 { _ = season.mark(place_to_mark(season, edit rng)) }
    season.wait(rng.below(dusk / tick))
    for size in [(0, 0), extra] {
      charts.push(Chart.by_day(season, none, size))
      for hours in 0..12 {
        charts.push(Chart.by_day(season, chalk_at(hours * hour + rng.below(hour)), size))
      }
    }

    season.end_day()
    if season.phase is :over { return charts }
    moves = season.destinations()
    for chosen in [season.hives()] + moves.map(marker => marker.place) {
      for size in [(0, 0), extra] { charts.push(Chart.at_dusk(season, chosen, size)) }
    }

    season.start_next_day(moves.get(rng.below(moves.size + 1)))
  }
}

fn place_to_mark(season: Season, edit rng: Rng) -> Point {
  hives = season.hives()
  left = season.colony.around.patches.filter(patch => {
    patch.bloom_on(season.day()) is not none
      and 200 <= hives.distance_to(patch.place) <= 2000
      and not season.markers.all.any(marker => marker.place == patch.place)
  })

  if rng.below(4) > 0 and rng.choice(left) is some(patch) { return patch.place }
  hives.toward(rng.below(360), rng.between(200, 2000))
}

fn Chart.new(season: Season, chalk: Chalk?, take lines: List<List<Char>>) -> Chart {
  blank = Sketch.new(lines[0].size, lines.size, :usual)
  Chart { season, chalk, lines, center: blank.center(), radius: blank.radius() }
}

pub fn Chart.is_at_dusk(self) -> Bool { @season.phase is :evening }

pub fn Chart.sun(self) -> Angle? {
  if @is_at_dusk() { none } else { sun_for_map(@chalk, @season.level(), @season.colony.now) }
}

// This is none off the map.
pub fn Chart.at(self, cell: Cell) -> Char? { (try @lines.get(cell.row)).get(cell.column) }

pub fn Chart.cells_with(self, wanted: Char) -> List<Cell> {
  var cells = List<Cell>()
  for row, line in @lines {
    for column, char in line {
      if char == wanted { cells.push(Cell { column, row }) }
    }
  }

  cells
}

// A run of letters and digits, and the cell that it begins in.
pub data Word { text: Text, cell: Cell }

pub fn Chart.words(self) -> List<Word> {
  var words = List<Word>()
  for row, line in @lines {
    var text = ""
    for column, char in line + [' '] {
      if char is 'a'..='z' | 'A'..='Z' | '0'..='9' {
        text.push_char(char)
      } else if not text.is_empty() {
        words.push(Word { text, cell: Cell { column: column - text.size, row } })
        text = ""
      }
    }
  }

  words
}

fn cell_at(spot: Spot) -> Cell {
  Cell { column: nearest(spot.x).floor_div(2), row: nearest(spot.y).floor_div(4) }
}

// The sun and the compass's labels go around the rim.
pub fn Chart.rim(self, bearing: Angle) -> Cell {
  cell_at(@center.toward(F64(bearing), @radius - 1.0))
}

// The map reaches 2.4 km. At dusk it reaches 400 m past every move and the new flowers' spot too.
pub fn Chart.cell_of(self, place: Point) -> Cell {
  hives = @season.hives()
  var span = 2400
  if @is_at_dusk() {
    for far in @season.destinations().map(marker => marker.place) + [@season.next_bloom()] {
      span = max(span, hives.distance_to(far) + 400)
    }
  }

  scale = @radius / F64(span)
  cell_at(Spot {
    x: @center.x + F64(place.east - hives.east) * scale,
    y: @center.y - F64(place.north - hives.north) * scale,
  })
}

// A miss or a find, or else one of today's markers. One that found nothing new isn't drawn.
pub fn Chart.symbols(self) -> List<(Cell, Char)> {
  @season.markers.all.filter_map(marker => match marker.outcome {
    :unchecked => (@cell_of(marker.place), '△')
    :found(patch) => (@cell_of(patch.place), '✿')
    :near_miss | :bare => (@cell_of(marker.place), '×')
    :already_found(_) => none
  })
}
