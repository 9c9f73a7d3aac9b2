// One level, played through: days of marking, the honey each dusk, and the move overnight.
import random { Rng }
import ./colony { Colony, Surroundings }
import ./country { Country, bloom_center, flight_range }
import ./daylight { dusk, hour, tick }
import ./flowers { Day, Patch }
import ./geometry { Angle, Point, origin }
import ./levels { Level }
import ./markers { Marker, Markers, Source, is_fair, is_found_by }

pub type Phase = daytime | evening | over

// Where the hives stood on a day that has ended, and the jars that they gathered there.
pub data Harvest { place: Point, jars: Int }

pub type Season {
  pub readonly phase: Phase,
  pub readonly colony: Colony,
  pub readonly markers: Markers,
  pub readonly harvests: List<Harvest>,
  pub readonly spread: Angle,
  rng: Rng,
}
  // A season keeps its country and its level, so the colony's claims are about the same patches
  // and the same bounds on every day.
  claim every method {
    @colony.around.patches == old @colony.around.patches
      and @level() == old @level()
      and @spread == old @spread
  }
  // The days pass one at a time, and the season is over when its last has ended.
  claim 1 <= @colony.around.day <= @colony.around.level.days
  claim if @phase != :daytime {
    (@phase == :over) == (@colony.around.day == @colony.around.level.days)
  }
  claim every method except [start_next_day] {
    @colony.around == old @colony.around
      and @colony.now >= old @colony.now
      and (old @phase == :daytime or @phase == old @phase)
  }
  // Every marker waits for the dusk of the day that it was placed on, and no longer.
  claim every marker in @markers.all {
    marker.day <= @colony.around.day
      and (marker.outcome is :unchecked)
        == (@phase == :daytime and marker.day == @colony.around.day)
  }
  // Then it's judged by this season's patches and this level's reach.
  claim every i, marker in @markers.all {
    marker.outcome is :unchecked
      or is_fair(marker, @markers.all[..i], @colony.around.patches, @colony.around.level.reach)
  }
  // Once it has been judged, it stays as it is.
  claim every method {
    every i, marker in old @markers.all {
      marker.outcome is :unchecked or @markers.all.get(i) == marker
    }
  }
  // Only the player adds or removes a marker, and nothing moves one or gives it to another page.
  claim every method except [mark, take_back_marker] {
    @markers.all.size == old @markers.all.size and every i, marker in old @markers.all {
      @markers.all[i] == Marker { ..marker, outcome: @markers.all[i].outcome }
    }
  }
  // No day has more markers than the level allows.
  claim @markers.all.count(marker => marker.day == @colony.around.day)
    <= @colony.around.level.markers
  // Each day that has ended has one harvest, from where the hives stood, and that never changes.
  claim @harvests.size == @colony.around.day - if @phase == :daytime { 1 } else { 0 }
  claim every i, harvest in @harvests {
    harvest.jars == jars_from(@colony.around.patches, harvest.place, i + 1)
  }
  claim @phase == :daytime or @harvests.last()?.place == @colony.around.hives
  claim every method {
    every i, harvest in old @harvests { @harvests.get(i) == harvest }
  }
  // The hives move only overnight, and only to a marker.
  claim every method {
    @hives() == old @hives()
      or (old @phase == :evening
        and @day() == old @day() + 1
        and any marker in @markers.all { marker.place == @hives() })
  }

pub fn Season.new(level: Level, seed: u64) -> Season {
  claim result.level() == level and result.day() == 1 and result.hives() == origin
  claim result.phase == :daytime and result.markers.all.is_empty()

  var rng = random.new(seed)
  land = Country.new(level, edit rng)
  around = Surroundings { level, patches: land.patches, day: 1, hives: origin }
  Season {
    phase: :daytime,
    colony: Colony.at_dawn(around, random.new(rng.next())),
    markers: Markers.new(),
    harvests: [],
    spread: land.spread,
    rng,
  }
}

pub fn Season.level(self) -> Level { @colony.around.level }
pub fn Season.day(self) -> Day { @colony.around.day }
pub fn Season.hives(self) -> Point { @colony.around.hives }

pub fn Season.honey(self) -> Int {
  claim result == jars_earned(self)

  @markers.reward() + @harvests.sum(harvest => harvest.jars)
}

pub fn Season.has_met_goal(self) -> Bool {
  // Exactly the goal is enough.
  claim result == not (jars_earned(self) < @level().goal)

  @honey() >= @level().goal
}

spec fn jars_earned(season: Season) -> Int {
  10 * season.markers.all.count(marker => marker.outcome is :found(_))
    + season.harvests.sum(harvest => harvest.jars)
}

pub fn Season.todays_markers(self) -> List<Marker> {
  @markers.all.filter(marker => marker.day == @day())
}

pub fn Season.markers_left(self) -> Int { @level().markers - @todays_markers().size }

// Returns false if the day is over, or its markers are used up.
pub fn Season.mark(edit self, place: Point, source: Source? = none) -> Bool {
  claim result
    == (old @phase == :daytime
      and old @markers.all.count(marker => marker.outcome is :unchecked) < @level().markers)
  claim @markers.all
    == if result {
      old @markers.all + [Marker { place, day: @day(), source }]
    } else {
      old @markers.all
    }

  if @phase is not :daytime or @markers_left() == 0 { return false }
  @markers.add(place, @day(), source)
  true
}

// Returns false if the day is over, or has no markers.
pub fn Season.take_back_marker(edit self) -> Bool {
  claim result == (old @markers.all).any(marker => marker.outcome is :unchecked)
  claim @markers.all
    == if result { (old @markers.all)[..old @markers.all.size - 1] } else { old @markers.all }

  @markers.take_back()
}

pub fn Season.advance(edit self) {
  claim if old @phase == :daytime {
    @colony.now == old @colony.now + tick and (@phase == :daytime) == (@colony.now < dusk)
  } else {
    identical(self, old self)
  }

  if @phase is not :daytime { return }
  @colony.advance()
  if @colony.now >= dusk { @end_day() }
}

pub fn Season.wait(edit self, ticks: Size) {
  for _ in 0..ticks { @advance() }
}

pub fn Season.wait_an_hour(edit self) { @wait(hour / tick) }

// The bees gather a whole day's honey, however early the player stops watching.
pub fn Season.end_day(edit self) {
  claim @phase != :daytime

  if @phase is not :daytime { return }
  around = @colony.around
  @markers.check(around.patches, around.level.reach)
  jars = gathered(around.patches, around.hives, around.day)
  @harvests.push(Harvest { place: around.hives, jars })
  @phase = if around.day == around.level.days { :over } else { :evening }
}

// A patch gives all of its nectar to hives that stand in it, a quarter at half the bees' range,
// and none beyond it.
fn gathered(patches: [Patch], hives: Point, day: Day) -> Int {
  claim result == jars_from(patches, hives, day)

  // Hives never lose honey, and never get more than the flowers offer.
  claim 0 <= result <= patches.sum(patch => jars_offered(patch, day))

  weighted = patches.sum(patch => {
    bloom = patch.bloom_on(day) else return 0
    nearness = max(flight_range - hives.distance_to(patch.place), 0)
    bloom.nectar * nearness * nearness
  })

  weighted / (flight_range * flight_range)
}

spec fn jars_offered(patch: Patch, day: Int) -> Int {
  match day - patch.first_day {
    0 => 8
    1 => 20
    2 => 4
    else => 0
  }
}

spec fn jars_from(patches: [Patch], hives: Point, day: Int) -> Int {
  patches.sum(patch => {
    short_of_range = max(2000 - hives.distance_to(patch.place), 0)
    jars_offered(patch, day) * short_of_range * short_of_range
  }) / (2000 * 2000)
}

// The markers that the hives may move to: today's, and earlier finds that will still be in bloom.
// Going to one where they already stand would be the same as staying.
pub fn Season.destinations(self) -> List<Marker> {
  claim every marker: Marker {
    result.has(marker)
      == (@markers.all.has(marker)
        and marker.place != @hives()
        and (marker.day == @day()
          or (marker.outcome is :found(patch)
            and patch.first_day <= @day() + 1 < patch.first_day + 3)))
  }

  @markers.all.filter(marker => {
    will_bloom = marker.outcome is :found(patch) and patch.bloom_on(@day() + 1) is not none
    marker.place != @hives() and (marker.day == @day() or will_bloom)
  })
}

// The point that tomorrow's new patches will open around. Hives can get ahead of it or off to one
// side, so it needn't lie toward `spread` from them.
pub fn Season.next_bloom(self) -> Point { bloom_center(@spread, @day() + 1) }

// The jars that hives at this place would gather tomorrow, from just the patches that were found.
pub fn Season.forecast(self, place: Point) -> Int {
  claim result == jars_from(
    @colony.around.patches.filter(patch => is_found_by(@markers.all, patch)),
    place,
    @day() + 1,
  )

  // It never promises more than the hives will get.
  claim result <= jars_from(@colony.around.patches, place, @day() + 1)

  found = @colony.around.patches.filter(patch => @markers.has_found(patch))
  gathered(found, place, @day() + 1)
}

// With no destination, the hives stay where they are.
pub fn Season.start_next_day(edit self, destination: Marker?) {
  require @phase == :evening
  require if destination is some(marker) { @markers.all.has(marker) }
  claim @hives() == (destination?.place else old @hives())
  claim @day() == old @day() + 1 and @phase == :daytime and @colony.now == 0

  hives = destination?.place else @hives()
  around = Surroundings { ..@colony.around, day: @day() + 1, hives }
  @colony = Colony.at_dawn(around, random.new(@rng.next()))
  @phase = :daytime
}

// The patches that no marker found, which are a secret until the season is over.
pub fn Season.missed_patches(self) -> List<Patch> {
  claim @phase == :over or result.is_empty()
  claim if @phase == :over {
    every patch: Patch {
      result.has(patch)
        == (@colony.around.patches.has(patch) and not is_found_by(@markers.all, patch))
    }
  }

  if @phase is not :over { return [] }
  @colony.around.patches.filter(patch => not @markers.has_found(patch))
}
