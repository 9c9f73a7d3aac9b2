import ./daylight { dusk, hour }
import ./geometry { origin, turn_between }

type Offset = Int where -2000 <= it <= 2000
type Daytime = Int where 0 <= it < dusk

fn dance_for(place: Point, level: Level, start: Millis, seed: u64, day: Day = 1) -> Dance {
  patch = Patch { flower: :clover, place, first_day: 1 }
  visit = Visit.of(patch, day, start) else panic("clover is open all day")
  var rng = random.new(seed)
  Dance.new(visit, origin, level, start, edit rng)
}

test "the dance for one patch turns against the sun" {
  south = Point { east: 0, north: -1000 }
  for (time, angle) in [(0, 90), (6 * hour, 0), (11 * hour, 285)] {
    run = dance_for(south, :meadow, time, 1).runs[0]
    expect turn_between(angle, run.angle).abs() <= 8 and 920 <= run.duration <= 1080
  }
}

// The claims use the game's own rounded bearings, distances and sun. This uses none of them.
test "runs are within bounds of the exact place" (
  east: Offset,
  north: Offset,
  level: Level,
  start: Daytime,
  seed: u64,
) {
  meters = F64(east).hypot(F64(north))
  if meters < 200.0 { return }

  for run in dance_for(Point { east, north }, level, start, seed).runs {
    sun = 90.0 + F64(run.start * 180 / dusk)
    heading = (sun + F64(run.angle)).to_radians()
    ahead = F64(east) * heading.sin() + F64(north) * heading.cos()
    expect ahead / meters >= F64(level.degrees).to_radians().cos()
    expect (F64(run.duration) - meters).abs() <= meters * F64(level.percent) / 100.0
  }
}

test "runs are imperfect, and their errors average out" {
  var errors = List<Int>()
  for seed in 0..100 {
    for run in dance_for(Point { east: 1500, north: 0 }, :moor, 0, u64(seed)).runs {
      errors.push(turn_between(90, turn(run.angle, sun_at(run.start))))
    }
  }

  expect errors.min() == -25 and errors.max() == 25
  expect errors.sum().abs() < 2 * errors.size
}

test "a patch in full bloom gets the longest dance" {
  place = Point { east: 900, north: 900 }
  expect dance_for(place, :meadow, 0, 1, day: 1).runs.size == 6
  expect dance_for(place, :meadow, 0, 1, day: 2).runs.size == 9
  expect dance_for(place, :meadow, 0, 1, day: 3).runs.size == 4
}

expect Visit.of(Patch { flower: :primrose, place: origin, first_day: 1 }, 1, hour) is none
