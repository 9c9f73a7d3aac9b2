type Distance = Int where 100 <= it <= 3000
type Offset = Int where -3000 <= it <= 3000

test "bearings go clockwise from north" {
  expect origin.bearing_to(Point { east: 0, north: 500 }) == 0
  expect origin.bearing_to(Point { east: 500, north: 0 }) == 90
  expect origin.bearing_to(Point { east: 0, north: -500 }) == 180
  expect origin.bearing_to(Point { east: -500, north: 500 }) == 315
  expect origin.bearing_to(Point { east: -1, north: 2000 }) == 0
}

test "a place is found again from its bearing and distance" (bearing: Angle, distance: Distance) {
  start = Point { east: 700, north: -1200 }
  place = start.toward(bearing, distance)
  expect start.bearing_to(place) == bearing
  expect (start.distance_to(place) - distance).abs() <= 1
}

test "a bearing is right to half a degree" (east: Offset, north: Offset) {
  bearing = F64(origin.bearing_to(Point { east, north })).to_radians()
  ahead = F64(east) * bearing.sin() + F64(north) * bearing.cos()
  aside = F64(east) * bearing.cos() - F64(north) * bearing.sin()
  expect aside.abs() <= ahead * 0.008727  // the tangent of half a degree
}

// The proofs about runs take bearings on trust, so this tries every place that a bee could dance
// for.
test "every bearing in the bees' range is right to half a degree" {
  hives = Point { east: 700, north: -1200 }
  headings = List.filled_by(360, degrees => {
    radians = F64(degrees).to_radians()
    (radians.sin(), radians.cos())
  })

  for east in -2000..=2000 {
    for north in -2000..=2000 {
      place = Point { east: hives.east + east, north: hives.north + north }
      (sin, cos) = headings[hives.bearing_to(place)]
      ahead = F64(east) * sin + F64(north) * cos
      expect (F64(east) * cos - F64(north) * sin).abs() <= ahead * 0.008727
    }
  }
}

expect Point { east: 100, north: 100 }.distance_to(Point { east: -200, north: 500 }) == 500
expect turn_between(350, 10) == 20 and turn_between(10, 350) == -20
expect compass_name(350) == "north" and compass_name(225) == "south-west"
