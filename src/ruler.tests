// Measures a pane's drawing in meters and degrees, as a player would with a ruler and a protractor.
import extra/tui { Color }
import ./game { Game }
import ./geometry { Point, nearest, turn, turn_between }
import ./pane { Cell, Glyph, Pane }
import ./sketch { Spot }

// The place `hives` is drawn at `center`, and `scale` is in meters to the dot.
pub data Ruler { pane: Pane, hives: Point, center: Spot, scale: F64 }

// Takes its scale from the outer of two rings, which stands for 2 km.
pub fn Ruler.by_rings(
  take pane: Pane,
  hives: Point,
  center: Spot,
  is_ring: fn(Glyph) -> Bool,
) -> Ruler {
  radii = pane.glyphs
    .filter(glyph => glyph.is_dots() and is_ring(glyph))
    .map(glyph => (glyph.cell.middle().x - center.x).hypot(glyph.cell.middle().y - center.y))
    .sorted_by(radius => radius)
  Ruler { pane, hives, center, scale: 2000.0 / radii[radii.size * 2 / 3] }
}

// The map by day or at dusk, where only the rings are dim.
pub fn Ruler.on_map(player: Game) -> Ruler {
  map = player.map()
  center = map.cells_with('⌂').first() else panic("there are no hives")
  Ruler.by_rings(map, player.app.season.hives(), center.middle(), glyph => glyph.is_dim)
}

fn Ruler.place_of(self, cell: Cell) -> Point {
  Point {
    east: @hives.east + nearest((cell.middle().x - @center.x) * @scale),
    north: @hives.north - nearest((cell.middle().y - @center.y) * @scale),
  }
}

pub fn Ruler.places(self, is_wanted: fn(Glyph) -> Bool) -> List<Point> {
  @pane.glyphs.filter(glyph => is_wanted(glyph)).map(glyph => @place_of(glyph.cell))
}

pub fn Ruler.dots(self, color: Color) -> List<Point> {
  @places(glyph => glyph.is_dots() and glyph.color == color)
}

// The middle of this text, wherever it's drawn with no sign or digit beside it.
pub fn Ruler.labels(self, text: Str) -> List<Point> {
  width = text.char_count()
  @pane.find(text)
    .filter(start => [-1, width].all(across => {
      (@pane.at(start.moved(across)) else ' ') is not '0'..='9' | '+' | '-'
    }))
    .map(start => @place_of(start.moved(width / 2)))
}

// Whether there are some of these places over a kilometer out, and all of those lie this way.
pub fn Ruler.lie_toward(self, places: [Point], bearing: Int) -> Bool {
  far = places.filter(place => @hives.distance_to(place) > 1000)
  not far.is_empty()
    and far.all(place => turn_between(turn(0, bearing), @hives.bearing_to(place)).abs() <= 4)
}
