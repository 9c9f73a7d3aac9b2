// The clock and the sun. A day lasts from 06:00 to 18:00, and takes just under five minutes.
import ./geometry { Angle, turn }

// Milliseconds of play. A time of day is counted from dawn.
pub type Millis = Size

pub const minute = 400
pub const hour = 60 * minute
pub const dusk = 12 * hour

// The game advances by this much for each frame.
pub const tick = 50

const dawn_hour = 6

pub fn hour_of(time: Millis) -> Int { dawn_hour + time / hour }

// The sun's compass bearing, which turns 15 degrees an hour.
pub fn sun_at(time: Millis) -> Angle {
  claim if time == 0 { result == 90 }
  claim if time == 6 * hour { result == 180 }
  claim if time == dusk { result == 270 }

  // In between, it moves evenly, a whole degree at a time.
  claim if time <= dusk {
    (result - 90) * 4 * minute <= time < (result - 89) * 4 * minute
  }

  turn(90, time * 15 / hour)
}

pub fn clock_text(time: Millis) -> Text {
  "{hour_of(time).zero_pad(2)}:{(time % hour / minute).zero_pad(2)}"
}

expect sun_at(hour) == 105 and sun_at(4 * minute) == 91
expect clock_text(0) == "06:00" and clock_text(dusk - 1) == "17:59"
