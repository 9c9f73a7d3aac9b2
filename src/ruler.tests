// Measures a drawing on the screen, as a player would with a ruler and a protractor.
import extra/tui { Color }
import ./geometry { Point, nearest, turn, turn_between }
import ./sketch { Spot }

pub data Glyph { char: Char, color: Color, is_dim: Bool, spot: Spot }

// What's drawn between the header and the lines at the foot, in these columns.
pub fn glyphs_of(frame: tui.Frame, first_column: Size, end_column: Size) -> List<Glyph> {
  var glyphs = List<Glyph>()
  for row, runs in frame.runs() {
    var column = 0
    for run in runs {
      for char in run.text.chars {
        if first_column <= column < end_column and 1 <= row < frame.rows - 1 {
          spot = Spot { x: F64(column * 2) + 0.5, y: F64(row * 4) + 1.5 }
          glyphs.push(Glyph { char, color: run.style.color, is_dim: run.style.dim, spot })
        }

        column += 1
      }
    }
  }

  glyphs
}

// `scale` is in meters to the dot.
pub data Reading { glyphs: List<Glyph>, hives: Point, center: Spot, scale: F64 }

// Takes its scale from the outer of two rings, which stands for 2 km.
pub fn Reading.by_rings(
  take glyphs: List<Glyph>,
  ring_color: Color,
  center: Spot,
  hives: Point,
) -> Reading {
  radii = glyphs
    .filter(glyph => glyph.color == ring_color and glyph.is_dots())
    .map(glyph => (glyph.spot.x - center.x).hypot(glyph.spot.y - center.y))
    .sorted_by(radius => radius)
  Reading { glyphs, hives, center, scale: 2000.0 / radii[radii.size * 2 / 3] }
}

pub fn Glyph.is_dots(self) -> Bool { @char is '⠁'..='⣿' }

pub fn Reading.places(self, is_wanted: fn(Glyph) -> Bool) -> List<Point> {
  @glyphs.filter(glyph => is_wanted(glyph)).map(glyph => Point {
    east: @hives.east + nearest((glyph.spot.x - @center.x) * @scale),
    north: @hives.north - nearest((glyph.spot.y - @center.y) * @scale),
  })
}

pub fn Reading.dots(self, color: Color) -> List<Point> {
  @places(glyph => glyph.is_dots() and glyph.color == color)
}

// Whether there are some of these places over a kilometer out, and all of those lie this way.
pub fn Reading.lie_toward(self, places: [Point], bearing: Int) -> Bool {
  far = places.filter(place => @hives.distance_to(place) > 1000)
  not far.is_empty()
    and far.all(place => turn_between(turn(0, bearing), @hives.bearing_to(place)).abs() <= 4)
}

// The middle of this text, wherever it's drawn with no sign or digit beside it.
pub fn Reading.labels(self, text: Str) -> List<Point> {
  chars = text.char_list()
  starts = List.filled_by(@glyphs.size - chars.size - 1, index => index + 1).filter(start => {
    [@glyphs[start - 1], @glyphs[start + chars.size]].all(
      beside => beside.char is not '0'..='9' | '+' | '-'
    ) and every i in 0..chars.size { @glyphs[start + i].char == chars[i] }
  })

  @places(glyph => starts.any(start => @glyphs[start + chars.size / 2].spot == glyph.spot))
}
