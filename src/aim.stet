// Where on the map the next marker would go, as seen from the hives.
import ./country { flight_range, min_dance_distance }
import ./daylight { Millis, sun_at }
import ./geometry { Angle, Meters, Point, turn, turn_between }

pub data Aim { bearing: Angle = 0, distance: Meters = 1000 }

// The aim stops at the edge of the bees' range.
pub fn Aim.moved(self, degrees: Int, meters: Int) -> Aim {
  Aim {
    bearing: turn(@bearing, degrees),
    distance: (@distance + meters).clamp(min_dance_distance, flight_range),
  }
}

pub fn Aim.place(self, hives: Point) -> Point { hives.toward(@bearing, @distance) }

// The angle that a bee would dance for this place at that time. Clockwise is positive.
pub fn Aim.angle_from_sun(self, time: Millis) -> Int { turn_between(sun_at(time), @bearing) }

expect Aim { bearing: 120 }.angle_from_sun(0) == 30
expect Aim {}.moved(-3, 5000) == Aim { bearing: 357, distance: 2000 }
expect Aim {}.moved(360, -5000) == Aim { bearing: 0, distance: 200 }
