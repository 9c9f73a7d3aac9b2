import ./colony { forager_count }
import ./dance { Dance }
import ./daylight { sun_at }
import ./geometry { turn, turn_between }

// A new season in a country that the test has laid out.
pub fn season_among(level: Level, take patches: List<Patch>, spread: Angle = 0) -> Season {
  around = Surroundings { level, patches, day: 1, hives: origin }
  Season { ..Season.new(level, 0), colony: Colony.at_dawn(around, random.new(0)), spread }
}

fn first_opening(season: Season) -> Patch {
  season.colony.around.patches.first_where(patch => patch.first_day == 1) else panic("none opens")
}

test "a day ends by itself at dusk, and the season after its last day" {
  var season = Season.new(:meadow, 1)
  for _ in 0..11 { season.wait_an_hour() }
  expect season.phase == :daytime
  season.wait_an_hour()
  expect season.phase == :evening and season.missed_patches().is_empty()

  season.start_next_day(none)
  expect season.day() == 2 and season.colony.now == 0 and season.hives() == origin
  season.end_day()
  expect season.phase == :over and season.missed_patches().size == 6
}

test "each day has its own few markers" {
  var season = Season.new(:meadow, 1)
  for _ in 0..3 { expect season.mark(origin) }
  expect not season.mark(origin)
  expect season.take_back_marker() and season.markers_left() == 1

  season.end_day()
  expect not season.mark(origin) and not season.take_back_marker()
  season.start_next_day(none)
  expect season.markers_left() == 3 and not season.take_back_marker()
}

test "a find earns ten jars at dusk, once" {
  var idle = Season.new(:meadow, 1), season = Season.new(:meadow, 1)
  for _ in 0..2 { _ = season.mark(first_opening(season).place) }
  expect season.honey() == 0

  idle.end_day()
  for _ in 0..2 { season.end_day() }
  expect season.honey() == idle.honey() + 10
}

test "a marker is rewarded up to its level's reach, and not a meter farther" {
  (level, reach) = each((Level.meadow, 350), (:orchard, 300), (:valley, 275), (:moor, 250))
  for (meters, is_found) in [(reach, true), (reach + 1, false)] {
    var season = Season.new(level, 1)
    patch = first_opening(season)
    _ = season.mark(Point { ..patch.place, east: patch.place.east + meters })
    season.end_day()
    expect season.markers.has_found(patch) == is_found
  }
}

test "hives that move to an opening patch gather its full bloom" (level: Level, seed: u64) {
  var season = Season.new(level, seed)
  place = first_opening(season).place
  _ = season.mark(place)
  season.end_day()
  forecast = season.forecast(place)
  season.start_next_day(season.destinations()[0])
  season.end_day()
  expect season.hives() == place and season.harvests[1].jars >= forecast == 20
}

test "an earlier find is a destination until it has faded" {
  var season = Season.new(:moor, 1)
  _ = season.mark(first_opening(season).place)
  _ = season.mark(Point { east: 1, north: 0 })
  for expected in [2, 1, 0] {
    season.end_day()
    expect season.destinations().size == expected
    season.start_next_day(none)
  }
}

test "the place where the hives stand isn't a destination" {
  patch = Patch { flower: :clover, place: Point { east: 1000, north: 0 }, first_day: 1 }
  var season = season_among(:moor, [patch])
  _ = season.mark(patch.place)
  season.end_day()
  season.start_next_day(season.destinations()[0])
  _ = season.mark(origin)
  season.end_day()
  expect season.destinations().map(marker => marker.place) == [origin]
}

// A whole season in the meadow, with three finds and no move.
fn finished_season(seed: u64) -> Season {
  var season = Season.new(:meadow, seed)
  for patch in copy season.colony.around.patches[..3] { _ = season.mark(patch.place) }
  season.end_day()
  season.start_next_day(none)
  season.end_day()
  season
}

test "exactly the goal wins, and a jar less doesn't" {
  seasons = List.filled_by(500, seed => finished_season(u64(seed)))
  expect seasons.first_where(season => season.honey() == 50)?.has_met_goal() == true
  expect seasons.first_where(season => season.honey() == 49)?.has_met_goal() == false
}

test "nectar falls away with distance" {
  patch = Patch { flower: :clover, place: origin, first_day: 1 }
  jars = [0, 1000, 2000, 5000].map(east => gathered([patch], Point { east, north: 0 }, 2))
  expect jars == [20, 5, 0, 0]
}

// Every dance that begins between now and dusk.
fn watch_day(edit season: Season) -> List<Dance> {
  var dances = List<Dance>()
  while season.phase is :daytime {
    season.advance()
    for bee in 0..forager_count {
      if season.colony.dance_of(bee) is some(dance) and dance.runs[0].start == season.colony.now {
        dances.push(dance)
      }
    }
  }

  dances
}

test "after every move, the bees dance for each patch in range, from the new place" (
  level: Level,
  seed: u64,
) {
  var season = Season.new(level, seed), hives = origin
  patches = season.colony.around.patches
  for day in 1..=level.days {
    next = patches.first_where(patch => patch.first_day == day) else panic("none opens")
    _ = season.mark(next.place)
    dances = watch_day(edit season)
    for patch in patches {
      is_in_range = 200 <= hives.distance_to(patch.place) <= 2000
      expect dances.any(dance => dance.visit.patch == patch)
        == (is_in_range and patch.bloom_on(day) is not none)
    }

    for dance in dances {
      bearing = hives.bearing_to(dance.visit.patch.place)
      expect dance.runs.all(run => {
        turn_between(bearing, turn(sun_at(run.start), run.angle)).abs() <= level.degrees
      })
    }

    if day < level.days { season.start_next_day(season.todays_markers()[0]) }
    hives = next.place
  }
}
