// Places and directions in the country, in whole meters and whole degrees, and how they're
// written.

// Far more than the wagon can travel in a season.
pub type Coordinate = Int where -1_000_000 <= it <= 1_000_000
pub type Meters = Int where 0 <= it <= 3_000_000

// Degrees clockwise: from north on the map, and from upright on the comb.
pub type Angle = Int where 0 <= it < 360

pub data Point { east: Coordinate, north: Coordinate }

pub const origin = Point { east: 0, north: 0 }

pub fn turn(angle: Angle, degrees: Int) -> Angle { (angle + degrees).floor_mod(360) }

// The shorter way to turn from one direction to another. Clockwise is positive.
pub fn turn_between(from: Angle, to: Angle) -> Int {
  claim -180 < result <= 180 and turn(from, result) == to

  clockwise = turn(to, -from)
  if clockwise > 180 { clockwise - 360 } else { clockwise }
}

// Rounded down to a whole meter.
pub fn Point.distance_to(self, other: Point) -> Meters {
  claim result * result <= squared_distance(self, other) < (result + 1) * (result + 1)

  east = other.east - @east
  north = other.north - @north
  (east * east + north * north).isqrt()
}

spec fn squared_distance(a: Point, b: Point) -> Int {
  (a.east - b.east) * (a.east - b.east) + (a.north - b.north) * (a.north - b.north)
}

// Rounded to the nearest degree.
pub fn Point.bearing_to(self, other: Point) -> Angle {
  radians = F64(other.east - @east).atan2(F64(other.north - @north))
  turn(0, nearest(radians.to_degrees()))
}

pub fn Point.toward(self, bearing: Angle, distance: Meters) -> Point {
  radians = F64(bearing).to_radians()
  Point {
    east: @east + nearest(radians.sin() * F64(distance)),
    north: @north + nearest(radians.cos() * F64(distance)),
  }
}

pub fn nearest(number: F64) -> Int { number.round().to_int() else panic("the number is finite") }

pub table compass_name(bearing: Angle) -> Str {
  23..=67   => "north-east"
  68..=112  => "east"
  113..=157 => "south-east"
  158..=202 => "south"
  203..=247 => "south-west"
  248..=292 => "west"
  293..=337 => "north-west"
  else      => "north"
}

pub fn kilometers(meters: Int) -> Text { "{(F64(meters) / 1000.0).to_fixed(2)} km" }

pub fn signed(degrees: Int) -> Text {
  if degrees > 0 { "+{degrees}" } else { "{degrees}" }
}
