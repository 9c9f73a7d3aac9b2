// The waggle dance. A run's angle from upright is the patch's bearing from the sun, and it lasts a
// millisecond for each meter, so a second is a kilometer.
import random { Rng }
import ./country { min_dance_distance }
import ./daylight { Millis, sun_at }
import ./flowers { Bloom, Day, Patch }
import ./geometry { Angle, Point, turn }
import ./levels { Level }

// The time that a bee takes to circle back after a run.
pub const return_time = 1400

// A bee's call on a patch.
pub type Visit { pub readonly patch: Patch, pub readonly day: Day, pub readonly time: Millis }
  claim @patch.is_open(@day, @time)

// This is none if the flowers are shut.
pub fn Visit.of(patch: Patch, day: Day, time: Millis) -> Visit? {
  if patch.is_open(day, time) { Visit { patch, day, time } } else { none }
}

pub fn Visit.bloom(self) -> Bloom {
  @patch.bloom_on(@day) else panic("an open patch is in bloom")
}

pub data Run { start: Millis, angle: Angle, duration: Millis }

pub fn Run.end(self) -> Millis { @start + @duration }

pub type Dance {
  pub readonly visit: Visit,
  pub readonly hives: Point,
  pub readonly level: Level,
  pub readonly runs: List<Run>,
  pub readonly end: Millis,
}
  claim @runs.size >= 4
  claim every run in @runs { run.start >= @visit.time }
  // One run ends before the next starts, so each is danced at the time that it was planned for.
  claim every i in 1..@runs.size { @runs[i - 1].start + @runs[i - 1].duration < @runs[i].start }
  claim every run in @runs { run.start + run.duration < @end }
  claim every run in @runs {
    points_to(run, @hives.bearing_to(@visit.patch.place), @level)
  }
  claim every run in @runs {
    measures(run, @hives.distance_to(@visit.patch.place), @level)
  }

// These two read a run as a recruit would. Bearings and distances are rounded, so each leaves a
// degree or a meter to spare, and the level's bounds hold for the exact place too.
spec fn points_to(run: Run, bearing: Int, level: Level) -> Bool {
  error = (sun_at(run.start) + run.angle - bearing).floor_mod(360)
  min(error, 360 - error) + 1 <= level.degrees
}

spec fn measures(run: Run, distance: Int, level: Level) -> Bool {
  ((run.duration - distance).abs() + 1) * 100 <= distance * level.percent
}

// Plans all of a dance's runs, each by where the sun will be when it starts.
pub fn Dance.new(visit: Visit, hives: Point, level: Level, start: Millis, edit rng: Rng) -> Dance {
  require start >= visit.time, hives.distance_to(visit.patch.place) >= min_dance_distance
  claim result.visit == visit and result.hives == hives and result.level == level
  claim result.runs[0].start == start

  bearing = hives.bearing_to(visit.patch.place)
  distance = hives.distance_to(visit.patch.place)
  var runs = List<Run>(), next_start = start
  for _ in 0..visit.bloom().runs {
    run = imperfect_run(bearing, distance, level, next_start, edit rng)
    runs.push(run)
    next_start = run.end() + return_time
  }

  Dance { visit, hives, level, runs, end: next_start }
}

fn imperfect_run(bearing: Angle, distance: Int, level: Level, start: Millis, edit rng: Rng) -> Run {
  require distance >= min_dance_distance
  claim result.start == start
  claim points_to(result, bearing, level) and measures(result, distance, level)

  max_degrees = level.degrees - 1
  max_meters = distance * level.percent / 100 - 1
  Run {
    start,
    angle: turn(bearing, rng.between(-max_degrees, max_degrees) - sun_at(start)),
    duration: distance + rng.between(-max_meters, max_meters),
  }
}
