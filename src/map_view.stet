// The right half of the screen, which shows the player's own map.
import extra/tui { Color, Style }
import ./aim { Aim }
import ./comb_view { dial_span }
import ./daylight { sun_at }
import ./flowers { Patch }
import ./geometry { Point }
import ./palette { caption, faint, sunlit }
import ./season { Season }
import ./sketch { Ink, Sketch, Spot }

const paper: Color = :rgb(16, 30, 28)
const grid = Ink { color: :rgb(120, 160, 145), layer: 1 }
const sunbeam = Ink { color: palette.gold, layer: 3 }

// A point of the country is at the sketch's center, and the scale is in dots to the meter.
data Projection { middle: Point, center: Spot, scale: F64 }

// `span` is how many meters the map reaches on every side.
fn Projection.new(sketch: Sketch, middle: Point, span: Int) -> Projection {
  Projection { middle, center: sketch.center(), scale: sketch.radius() / F64(span) }
}

fn Projection.spot(self, place: Point) -> Spot {
  Spot {
    x: @center.x + F64(place.east - @middle.east) * @scale,
    y: @center.y - F64(place.north - @middle.north) * @scale,
  }
}

// This has the same scale as the comb's dial, so a run only has to be turned to fit it.
pub fn draw_by_day(edit sketch: Sketch, season: Season, aim: Aim) {
  map = Projection(sketch, season.hives(), dial_span)
  draw_compass(edit sketch, map)

  sun = map.center.toward(F64(sun_at(season.colony.now)), sketch.radius() - 1.0)
  sketch.line(map.center, sun, sunbeam, spacing: 3.0)
  sketch.label(sun, " ☼ ", sunlit)

  draw_pointer(edit sketch, map, season, aim.place(season.hives()))
  draw_markers(edit sketch, map, season)
  sketch.label(map.center, "⌂", sunlit)

  left = "▲ {season.markers_left()} left"
  sketch.write(sketch.columns - left.char_count() - 1, 0, left, caption)
}

fn draw_compass(edit sketch: Sketch, map: Projection) {
  sketch.shade(_ => paper)
  for kilometers in [1, 2] {
    sketch.ring(map.center, F64(kilometers * 1000) * map.scale, grid, spacing: 3.0)
  }

  for bearing in 0..360 by 30 {
    rim = map.center.toward(F64(bearing), sketch.radius() - 1.0)
    if bearing % 90 == 0 {
      sketch.label(rim, ["N", "E", "S", "W"][bearing / 90], caption)
    } else {
      sketch.label(rim, "{bearing}", faint)
    }
  }
}

// A line from the hives to a place, and a circle as wide as a marker's reach.
fn draw_pointer(edit sketch: Sketch, map: Projection, season: Season, place: Point) {
  ink = Ink { color: palette.sky, layer: 4 }
  sketch.line(map.spot(season.hives()), map.spot(place), ink)
  sketch.ring(map.spot(place), F64(season.level().reach) * map.scale, ink)
}

fn draw_markers(edit sketch: Sketch, map: Projection, season: Season) {
  for marker in season.markers.all {
    if marker.outcome is :found(patch) {
      draw_patch(edit sketch, map, patch, has_faded: patch.bloom_on(season.day()) is none)
    }
  }

  for marker in season.markers.all {
    match marker.outcome {
      :unchecked => sketch.label(map.spot(marker.place), "▲", caption)
      :near_miss | :bare => sketch.label(map.spot(marker.place), "×", faint)
      :found(_) | :already_found(_) => {}
    }
  }
}

fn draw_patch(edit sketch: Sketch, map: Projection, patch: Patch, has_faded: Bool) {
  spot = map.spot(patch.place)
  if has_faded { return sketch.label(spot, "✿", faint) }

  style = Style { color: palette.color_of(patch.flower) }
  sketch.label(spot.toward(180.0, 4.0), patch.flower.name, style)
  sketch.label(spot, "✿", style)
}

pub fn kilometers(meters: Int) -> Text { "{(F64(meters) / 1000.0).to_fixed(2)} km" }
