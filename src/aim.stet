// Where on the map the next marker would go, as seen from the hives.
import ./country { flight_range }
import ./geometry { Angle, Meters, Point, turn }

const min_distance = 200

pub data Aim { bearing: Angle = 0, distance: Meters = 1000 }

// The aim stops at the edge of the bees' range.
pub fn Aim.moved(self, degrees: Int, meters: Int) -> Aim {
  Aim {
    bearing: turn(@bearing, degrees),
    distance: (@distance + meters).clamp(min_distance, flight_range),
  }
}

pub fn Aim.place(self, hives: Point) -> Point { hives.toward(@bearing, @distance) }

expect Aim {}.moved(-3, 5000) == Aim { bearing: 357, distance: 2000 }
expect Aim {}.moved(360, -5000) == Aim { bearing: 0, distance: 200 }
