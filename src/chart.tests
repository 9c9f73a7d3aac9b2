// A model of the map by day or at dusk, which says in what cell of its pane each thing belongs. It
// works that out for itself, so don't have it call map_view's projection.
import random { Rng }
import extra/tui { Frame }
import ./aim { Aim }
import ./chalk { Chalk, sun_for_map }
import ./dance { Run }
import ./daylight { Millis, dusk, hour, tick }
import ./game { Game }
import ./geometry { Angle, Point, nearest }
import ./levels { Level }
import ./map_view
import ./pane { Cell, Pane }
import ./season { Season }
import ./sketch { Sketch, Spot }

pub data Chart { season: Season, chalk: Chalk?, pane: Pane }

pub fn Chart.on_screen(player: Game) -> Chart {
  Chart { season: player.app.season, chalk: player.app.chalk(), pane: player.map() }
}

// The map's columns and rows on a terminal of 80 by 24.
const smallest_by_day = (40, 20)
const smallest_at_dusk = (37, 22)

// A pane may be larger by this much.
pub type ExtraColumns = Int where 0 <= it <= 50
pub type ExtraRows = Int where 0 <= it <= 12

// The map by day, in a pane that's `extra` larger than the smallest.
pub fn Chart.by_day(season: Season, chalk: Chalk?, extra: (Size, Size)) -> Chart {
  var sketch = Sketch.new(smallest_by_day.0 + extra.0, smallest_by_day.1 + extra.1, :usual)
  map_view.draw_by_day(edit sketch, season, Aim {}, chalk)
  Chart { season, chalk, pane: pane_of(sketch) }
}

pub fn Chart.at_dusk(season: Season, chosen: Point, extra: (Size, Size)) -> Chart {
  var sketch = Sketch.new(smallest_at_dusk.0 + extra.0, smallest_at_dusk.1 + extra.1, :usual)
  map_view.draw_at_dusk(edit sketch, season, chosen)
  Chart { season, chalk: none, pane: pane_of(sketch) }
}

fn pane_of(sketch: Sketch) -> Pane {
  var frame = Frame.new((sketch.columns, sketch.rows))
  sketch.paint(edit frame)
  Pane(frame)
}

pub fn chalk_at(time: Millis) -> Chalk {
  Chalk { bee: 0, pollen: :clover, runs: [Run { start: time, angle: 0, duration: 1000 }] }
}

// Plays a season with every marker out, most of them on a patch, and moves at random. Returns the
// maps of each day, with the present sun and with a page's from each hour, and of each dusk, with
// each move picked out. They're drawn for the smallest terminal and for a larger one.
pub fn charts_of_season(level: Level, seed: u64, extra: (ExtraColumns, ExtraRows)) -> List<Chart> {
  var season = Season.new(level, seed), rng = random.new(seed), charts = List<Chart>()
  loop {
    while season.markers_left() > 0 { _ = season.mark(place_to_mark(season, edit rng)) }
    season.wait(rng.below(dusk / tick))
    for size in [(0, 0), extra] {
      charts.push(Chart.by_day(season, none, size))
      for hours in 0..12 {
        charts.push(Chart.by_day(season, chalk_at(hours * hour + rng.below(hour)), size))
      }
    }

    season.end_day()
    if season.phase is :over { return charts }
    moves = season.destinations()
    for chosen in [season.hives()] + moves.map(marker => marker.place) {
      for size in [(0, 0), extra] { charts.push(Chart.at_dusk(season, chosen, size)) }
    }

    season.start_next_day(moves.get(rng.below(moves.size + 1)))
  }
}

fn place_to_mark(season: Season, edit rng: Rng) -> Point {
  hives = season.hives()
  left = season.colony.around.patches.filter(patch => {
    patch.bloom_on(season.day()) is not none
      and 200 <= hives.distance_to(patch.place) <= 2000
      and not season.markers.all.any(marker => marker.place == patch.place)
  })

  if rng.below(4) > 0 and rng.choice(left) is some(patch) { return patch.place }
  hives.toward(rng.below(360), rng.between(200, 2000))
}

pub fn Chart.is_at_dusk(self) -> Bool { @season.phase is :evening }

pub fn Chart.sun(self) -> Angle? {
  if @is_at_dusk() { none } else { sun_for_map(@chalk, @season.level(), @season.colony.now) }
}

fn cell_at(spot: Spot) -> Cell {
  Cell { column: nearest(spot.x).floor_div(2), row: nearest(spot.y).floor_div(4) }
}

// The sun and the compass's labels go around the rim.
pub fn Chart.rim(self, bearing: Angle) -> Cell {
  cell_at(@pane.center.toward(F64(bearing), @pane.radius - 1.0))
}

// The map reaches 2.4 km. At dusk it reaches 400 m past every move and the new flowers' spot too.
pub fn Chart.cell_of(self, place: Point) -> Cell {
  hives = @season.hives()
  var span = 2400
  if @is_at_dusk() {
    for far in @season.destinations().map(marker => marker.place) + [@season.next_bloom()] {
      span = max(span, hives.distance_to(far) + 400)
    }
  }

  scale = @pane.radius / F64(span)
  cell_at(Spot {
    x: @pane.center.x + F64(place.east - hives.east) * scale,
    y: @pane.center.y - F64(place.north - hives.north) * scale,
  })
}

// A miss or a find, or else one of today's markers. One that found nothing new isn't drawn.
pub fn Chart.symbols(self) -> List<(Cell, Char)> {
  @season.markers.all.filter_map(marker => match marker.outcome {
    :unchecked => (@cell_of(marker.place), '△')
    :found(patch) => (@cell_of(patch.place), '✿')
    :near_miss | :bare => (@cell_of(marker.place), '×')
    :already_found(_) => none
  })
}
