// The player's markers, and what the beekeeper finds when walking out to them at dusk.
import ./flowers { Day, Flower, Patch }
import ./geometry { Meters, Point }

// The jars of honey that a marker earns by finding a patch.
pub const finders_reward = 10

// `near_miss` is bare ground with a blooming patch within twice the marker's reach.
pub type Outcome = unchecked | found(Patch) | already_found(Patch) | near_miss | bare

// The page of the notebook that a marker belongs to. It has no say in how the marker is judged.
pub data Source { page: Size, pollen: Flower }

pub data Marker { place: Point, day: Day, outcome: Outcome = :unchecked, source: Source? = none }

pub type Markers { pub readonly all: List<Marker> }
  // No patch rewards two markers.
  claim every i in 0..@all.size {
    every j in 0..i {
      not (@all[i].outcome is :found(_) and @all[i].outcome == @all[j].outcome)
    }
  }
  // Markers are checked in the order that they were placed.
  claim every i in 0..@all.size {
    every j in 0..i {
      if @all[j].outcome is :unchecked { @all[i].outcome is :unchecked }
    }
  }

pub fn Markers.new() -> Markers { Markers { all: [] } }

pub fn Markers.add(edit self, place: Point, day: Day, source: Source? = none) {
  claim @all == old @all + [Marker { place, day, source }]

  @all.push(Marker { place, day, source })
}

// Takes back the latest marker, unless it has been checked.
pub fn Markers.take_back(edit self) -> Bool {
  claim result == (old @all).any(marker => marker.outcome is :unchecked)
  claim @all == if result { (old @all)[..old @all.size - 1] } else { old @all }

  if @all.last()?.outcome is not :unchecked { return false }
  _ = @all.pop()
  true
}

pub fn Markers.has_found(self, patch: Patch) -> Bool {
  @all.any(marker => marker.outcome == :found(patch))
}

pub fn Markers.of_page(self, page: Size) -> List<Marker> {
  @all.filter(marker => marker.source?.page == page)
}

pub fn Markers.find_count(self) -> Size { @all.count(marker => marker.outcome is :found(_)) }

pub fn Markers.reward(self) -> Int { finders_reward * @find_count() }

spec fn is_on(marker: Marker, patch: Patch, reach: Int) -> Bool {
  patch.bloom_on(marker.day) is not none and marker.place.distance_to(patch.place) <= reach
}

pub spec fn is_found_by(markers: [Marker], patch: Patch) -> Bool {
  any marker in markers { marker.outcome == :found(patch) }
}

// Whether a marker has been told the truth. A reward is for the nearest patch under it that's left,
// and it goes without only if all of them have rewarded earlier markers.
pub spec fn is_fair(marker: Marker, earlier: [Marker], patches: [Patch], reach: Int) -> Bool {
  opaque

  match marker.outcome {
    :unchecked => false
    :found(patch) => patches.has(patch)
      and is_on(marker, patch, reach)
      and none_is_left(marker, earlier, patches, marker.place.distance_to(patch.place) - 1)
    :already_found(patch) => patches.has(patch)
      and is_on(marker, patch, reach)
      and none_is_left(marker, earlier, patches, reach)
    :near_miss => (every patch in patches { not is_on(marker, patch, reach) })
      and any patch in patches { is_on(marker, patch, 2 * reach) }
    :bare => every patch in patches { not is_on(marker, patch, 2 * reach) }
  }
}

spec fn none_is_left(marker: Marker, earlier: [Marker], patches: [Patch], reach: Int) -> Bool {
  every patch in patches {
    if is_on(marker, patch, reach) { is_found_by(earlier, patch) }
  }
}

// Gives each unchecked marker its outcome, in the order that they were placed.
pub fn Markers.check(edit self, patches: [Patch], reach: Meters) {
  claim @all.size == old @all.size
  claim every i, before in old @all {
    if before.outcome is :unchecked {
      @all[i].place == before.place
        and @all[i].day == before.day
        and @all[i].source == before.source
        and is_fair(@all[i], @all[..i], patches, reach)
    } else {
      @all[i] == before
    }
  }

  for i in 0..@all.size {
    if @all[i].outcome is :unchecked { @all[i].outcome = @outcome_of(i, patches, reach) }
  }
}

fn Markers.outcome_of(self, at: Size, patches: [Patch], reach: Meters) -> Outcome {
  require at < @all.size and @all[at].outcome is :unchecked
  claim is_fair(Marker { ..@all[at], outcome: result }, @all[..at], patches, reach)
  claim if result is :found(patch) { not is_found_by(@all, patch) }
  claim result is not :unchecked

  marker = @all[at]
  blooming = patches.filter(patch => patch.bloom_on(marker.day) is not none)
  in_reach = blooming.filter(patch => marker.place.distance_to(patch.place) <= reach)
  unfound = in_reach.filter(patch => not @has_found(patch))
  if marker.nearest_of(unfound) is some(patch) { return :found(patch) }
  if marker.nearest_of(in_reach) is some(patch) { return :already_found(patch) }

  is_near = blooming.any(patch => marker.place.distance_to(patch.place) <= 2 * reach)
  if is_near { :near_miss } else { :bare }
}

fn Marker.nearest_of(self, patches: [Patch]) -> Patch? {
  patches.min_by(patch => @place.distance_to(patch.place))
}
