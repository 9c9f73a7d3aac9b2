// The right half of the screen, which shows the player's own map.
import extra/tui { Color, Style }
import ./aim { Aim }
import ./chalk { Chalk, sun_for_map }
import ./comb_view { dial_span }
import ./flowers { Day, Patch }
import ./geometry { Angle, Meters, Point }
import ./markers { Marker }
import ./notebook { Answer }
import ./palette { caption, faint, sunlit }
import ./season { Season }
import ./sketch { Extent, Ink, Sketch, Spot }

const paper: Color = :rgb(16, 30, 28)
const grid = Ink { color: :rgb(120, 160, 145), layer: 1, is_dim: true }
const sunbeam = Ink { color: palette.gold, layer: 3 }

// The outer of the two rings that a patch is drawn with, in meters.
const patch_radius = 270

// The point `middle` of the country is drawn at `center`, and the scale is in dots to the meter.
data Projection { middle: Point, center: Spot, scale: F64 }

// `span` is how many meters the map reaches on every side.
fn Projection.new(sketch: Sketch, middle: Point, span: Int) -> Projection {
  Projection { middle, center: sketch.center(), scale: sketch.radius() / F64(span) }
}

// The largest scale that keeps all of these places on the sketch, above a row for the legend.
fn Projection.fitting(sketch: Sketch, places: [Point]) -> Projection {
  (west, east) = bounds(places.map(place => Int(place.east)))
  (south, north) = bounds(places.map(place => Int(place.north)))
  (width, height) = (sketch.width() - 2.0, sketch.height() - 6.0)
  Projection {
    middle: Point { east: (west + east) / 2, north: (south + north) / 2 },
    center: Spot { x: (width + 1.0) / 2.0, y: (height + 1.0) / 2.0 },
    scale: min(width / F64(east - west + 1), height / F64(north - south + 1)),
  }
}

fn bounds(numbers: [Int]) -> (Int, Int) {
  (some(least), some(most)) = (numbers.min(), numbers.max()) else panic("there are places")
  (least, most)
}

fn Projection.spot(self, place: Point) -> Spot {
  Spot {
    x: @center.x + F64(place.east - @middle.east) * @scale,
    y: @center.y - F64(place.north - @middle.north) * @scale,
  }
}

// This has the same scale as the comb's dial, so a run only has to be turned to fit it.
// `chalk` is what's on that dial.
pub fn draw_by_day(edit sketch: Sketch, season: Season, aim: Aim, chalk: Chalk?) {
  map = Projection(sketch, season.hives(), dial_span)
  draw_paper(edit sketch)
  draw_rings(edit sketch, map)
  draw_pointer(edit sketch, map, map.middle, aim.place(season.hives()), season.level().reach)
  draw_markers(edit sketch, map, season.markers.all, season.day())
  sketch.label(map.center, "⌂", sunlit)

  sun_bearing = sun_for_map(chalk, season.level(), season.colony.now)
  if sun_bearing is some(bearing) { draw_sun(edit sketch, map, bearing) }

  sketch.write_right(0, "▲ {season.markers_left()} left", caption, margin: 1)
  if sun_bearing is some(bearing) and chalk?.time() is not none {
    sketch.write_right(sketch.rows - 1, "page's sun {bearing}°", sunlit)
  }

  draw_words(edit sketch, map, season.markers.all, season.day())
}

// Points to where the hives would go, and to where tomorrow's new flowers will be.
pub fn draw_at_dusk(edit sketch: Sketch, season: Season, chosen: Point) {
  places = season.destinations().map(marker => marker.place) + [season.next_bloom()]
  map = Projection(sketch, season.hives(), span_for(places, season.hives()))
  draw_paper(edit sketch)
  draw_rings(edit sketch, map)
  draw_pointer(edit sketch, map, map.middle, chosen, season.level().reach)

  bloom = map.spot(season.next_bloom())
  sketch.line(map.center, bloom, Ink { color: palette.cream, layer: 3 }, spacing: 2.0)

  draw_markers(edit sketch, map, season.markers.all, season.day())
  sketch.label(map.center, "⌂", sunlit)
  sketch.write(1, sketch.rows - 1, "···◇ toward new flowers", caption)

  // Far more cells are nearby than a season has markers, so one of them is free.
  sketch.write_where_free(bloom.extent("◇").nearby(), "◇", caption)
  draw_words(edit sketch, map, season.markers.all, season.day())
}

// The whole country at last, with the wagon's route and the patches that were missed. It points
// to the open page's patch, from where the hives stood that day.
pub fn draw_revealed(edit sketch: Sketch, season: Season, answer: Answer?) {
  proved require season.phase == :over

  patches = season.colony.around.patches.map(patch => patch.place)
  misses = missed_places(season.markers.all)
  stops = season.harvests.map(harvest => harvest.place)
  rims = patches.flat_map(place => [0, 90, 180, 270].map(side => place.toward(side, patch_radius)))
  map = Projection.fitting(sketch, rims + misses + stops)

  draw_paper(edit sketch)
  draw_misses(edit sketch, map, season.markers.all)
  for patch in season.missed_patches() { draw_patch(edit sketch, map, patch, "○") }
  for patch in found_patches(season.markers.all) { draw_patch(edit sketch, map, patch, "✿") }

  draw_route(edit sketch, map, stops)
  if answer is some(open) {
    draw_pointer(edit sketch, map, open.hives, open.patch, patch_radius)
  }

  sketch.write(1, sketch.rows - 1, "✿ found  ○ missed  1-{season.day()} the hives", faint)
}

// Numbers each stop with the days that the hives stood there, above the legend's row. The numbers
// keep clear of the symbols, so those are drawn first.
fn draw_route(edit sketch: Sketch, map: Projection, stops: [Point]) {
  for index, stop in stops {
    if index > 0 {
      sketch.line(map.spot(stops[index - 1]), map.spot(stop), sunbeam, spacing: 2.0)
    }

    if stops[..index].has(stop) { continue }

    days = List.filled_by(stops.size, i => i + 1).filter(day => stops[day - 1] == stop)
    text = days.map(day => "{day}").join(",")
    places = map.spot(stop).extent(text).nearby().filter(place => place.row < sketch.rows - 1)
    sketch.write_where_free(places, text, sunlit)
  }
}

// A span that takes in all of these places, with a margin.
fn span_for(places: [Point], middle: Point) -> Int {
  var span = dial_span
  for place in places { span = max(span, middle.distance_to(place) + 400) }
  span
}

fn draw_paper(edit sketch: Sketch) { sketch.shade(_ => paper) }

fn draw_rings(edit sketch: Sketch, map: Projection) {
  for kilometers in [1, 2] {
    sketch.ring(map.center, F64(kilometers * 1000) * map.scale, grid, spacing: 3.0)
  }
}

// The sun and the compass's labels go around the rim.
fn rim_at(sketch: Sketch, bearing: Angle) -> Spot {
  sketch.center().toward(F64(bearing), sketch.radius() - 1.0)
}

// The ☼ covers whatever has its cell. The rim is farther out than the aim goes, so that's never
// one of today's markers.
fn draw_sun(edit sketch: Sketch, map: Projection, bearing: Angle) {
  sun = rim_at(sketch, bearing)
  sketch.line(map.center, sun, sunbeam, spacing: 3.0)
  sketch.erase_dots(sun.extent(" ☼ "))
  sketch.label(sun, "☼", sunlit)
}

// A line from the hives to a place, and a circle around it.
fn draw_pointer(edit sketch: Sketch, map: Projection, hives: Point, place: Point, radius: Meters) {
  ink = Ink { color: palette.sky, layer: 4 }
  sketch.line(map.spot(hives), map.spot(place), ink)
  sketch.ring(map.spot(place), F64(radius) * map.scale, ink)
}

// A later label covers an earlier one, so what the player can least do without is drawn last.
fn draw_markers(edit sketch: Sketch, map: Projection, markers: [Marker], day: Day) {
  draw_misses(edit sketch, map, markers)
  for patch in found_patches(markers) {
    if patch.bloom_on(day) is none {
      sketch.label(map.spot(patch.place), "✿", faint)
    } else {
      draw_patch(edit sketch, map, patch, "✿")
    }
  }

  for marker in markers {
    if marker.outcome is not :unchecked { continue }
    if marker.source is some(source) {
      sketch.label(map.spot(marker.place), "▲", Style { color: palette.color_of(source.pollen) })
    } else {
      sketch.label(map.spot(marker.place), "△", caption)
    }
  }
}

// These take only the room that's left, so they come after every symbol and caption.
fn draw_words(edit sketch: Sketch, map: Projection, markers: [Marker], day: Day) {
  for patch in found_patches(markers) {
    if patch.bloom_on(day) is not none { draw_name(edit sketch, map, patch) }
  }

  for bearing in 0..360 by 30 {
    (text, style) = if bearing % 90 == 0 {
      (copy ["N", "E", "S", "W"][bearing / 90], caption)
    } else {
      ("{bearing}", faint)
    }

    sketch.write_where_free([rim_at(sketch, bearing).extent(text)], text, style)
  }
}

// A name goes on the far side from the hives, which are often right beside it, or else on the near
// side. It slides in from the map's edge, unless its patch is beyond that.
fn draw_name(edit sketch: Sketch, map: Projection, patch: Patch) {
  (spot, name) = (map.spot(patch.place), patch.flower.name)
  if not sketch.holds(spot.extent("✿")) { return }

  centered = spot.extent(name)
  column = max(min(centered.column, sketch.columns - centered.width), 0)
  outward = if spot.y < map.center.y { -1 } else { 1 }
  sides = [outward, -outward].map(down => Extent { ..centered, column, row: centered.row + down })
  sketch.write_where_free(sides, name, Style { color: palette.color_of(patch.flower) })
}

fn found_patches(markers: [Marker]) -> List<Patch> {
  markers.filter_map(marker => if marker.outcome is :found(patch) { patch } else { none })
}

fn missed_places(markers: [Marker]) -> List<Point> {
  markers.filter(marker => marker.outcome is :near_miss | :bare).map(marker => marker.place)
}

fn draw_misses(edit sketch: Sketch, map: Projection, markers: [Marker]) {
  for place in missed_places(markers) { sketch.label(map.spot(place), "×", faint) }
}

fn draw_patch(edit sketch: Sketch, map: Projection, patch: Patch, symbol: Str) {
  (spot, color) = (map.spot(patch.place), palette.color_of(patch.flower))
  for meters in [150.0, F64(patch_radius)] {
    sketch.ring(spot, meters * map.scale, Ink { color, layer: 2 }, spacing: 2.0)
  }

  sketch.label(spot, symbol, Style { color, bold: true })
}
