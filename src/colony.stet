// One day of foraging. Each forager rests, flies to a patch, comes home and dances for it.
import random { Rng }
import ./country { flight_range, min_dance_distance }
import ./dance { Dance, Visit }
import ./daylight { Millis, tick }
import ./flowers { Day, Patch }
import ./geometry { Point }
import ./levels { Level }

pub const forager_count = 6

const max_rest = 3000
const feeding_time = 2500

// Each time is when that activity ends.
pub type Activity =
  | resting(Millis)
  | flying_out(Patch, Millis)
  | flying_home(Visit, Millis)
  | dancing(Dance)

// What the foragers have to work with, which stays the same all day.
pub data Surroundings { level: Level, patches: List<Patch>, day: Day, hives: Point }

pub type Colony {
  pub readonly around: Surroundings,
  pub readonly now: Millis,
  pub readonly foragers: List<Activity>,
  rng: Rng,
}
  claim @foragers.size == forager_count
  claim every activity in @foragers { is_real(activity, @around, @now) }

// A bee only ever works one of this country's patches, today, from where the hives are.
pub spec fn is_real(activity: Activity, around: Surroundings, now: Int) -> Bool {
  match activity {
    :resting(_) => true
    :flying_out(patch, _) => is_in_range(patch, around)
    :flying_home(visit, _) => has_happened(visit, around, now)
    :dancing(dance) => has_happened(dance.visit, around, now)
      and dance.hives == around.hives
      and dance.level == around.level
  }
}

spec fn is_in_range(patch: Patch, around: Surroundings) -> Bool {
  around.patches.has(patch) and 200 <= around.hives.distance_to(patch.place) <= 2000
}

spec fn has_happened(visit: Visit, around: Surroundings, now: Int) -> Bool {
  is_in_range(visit.patch, around) and visit.day == around.day and visit.time <= now
}

// A bee gets a visit only by flying to the patch, and a dance only by bringing that visit home.
// Each flight takes its time, and she never drops a visit or cuts a dance short.
spec fn can_follow(before: Activity, after: Activity, around: Surroundings, now: Int) -> Bool {
  before == after or match after {
    :resting(_) => match before {
      :resting(_) => true
      :flying_out(patch, _) => not patch.is_open(around.day, now)
      :flying_home(_, _) => false
      :dancing(dance) => dance.end <= now
    }
    :flying_out(patch, arrival) =>
      before is :resting(_) and arrival >= now + around.hives.distance_to(patch.place)
    :flying_home(visit, home_at) => before is :flying_out(patch, arrival)
      and visit.patch == patch
      and arrival <= visit.time == now
      and home_at >= now + around.hives.distance_to(patch.place)
    :dancing(dance) => before is :flying_home(visit, arrival)
      and dance.visit == visit
      and arrival <= now == dance.runs[0].start
  }
}

pub fn Colony.at_dawn(take around: Surroundings, take rng: Rng) -> Colony {
  claim result.around == around and result.now == 0
  claim every activity in result.foragers { activity is :resting(_) }

  foragers = List.filled_by(forager_count, bee => Activity.resting(bee * 500))
  Colony { around, now: 0, foragers, rng }
}

pub fn Colony.dance_of(self, bee: Size) -> read Dance? {
  if @foragers[bee] is :dancing(dance) { dance } else { none }
}

pub fn Colony.advance(edit self) {
  claim @around == old @around and @now == old @now + tick
  claim every bee in 0..forager_count {
    can_follow((old @foragers)[bee], @foragers[bee], @around, @now)
  }

  @now += tick
  for bee in 0..forager_count {
    if @now >= @foragers[bee].end() {
      @foragers[bee] = next_activity(@foragers[bee], @foragers, @around, @now, edit @rng)
    }
  }
}

fn Activity.end(self) -> Millis {
  match self {
    :resting(end) | :flying_out(_, end) | :flying_home(_, end) => end
    :dancing(dance) => dance.end
  }
}

fn Activity.patch(self) -> Patch? {
  match self {
    :resting(_) => none
    :flying_out(patch, _) => patch
    :flying_home(visit, _) => visit.patch
    :dancing(dance) => dance.visit.patch
  }
}

// A bee flies a meter in a millisecond of play, which is 24 km an hour by the game's clock.
fn next_activity(
  finished: Activity,
  foragers: [Activity],
  around: Surroundings,
  now: Millis,
  edit rng: Rng,
) -> Activity {
  match finished {
    :resting(_) => {
      patch = choose_patch(foragers, around, now, edit rng) else return rest(now, edit rng)
      :flying_out(patch, now + around.hives.distance_to(patch.place))
    }
    :flying_out(patch, _) => {
      home_at = now + around.hives.distance_to(patch.place)
      visit = Visit.of(patch, around.day, now) else return rest(home_at, edit rng)
      :flying_home(visit, home_at + feeding_time)
    }
    :flying_home(visit, _) => :dancing(Dance.new(visit, around.hives, around.level, now, edit rng))
    :dancing(_) => rest(now, edit rng)
  }
}

fn rest(from: Millis, edit rng: Rng) -> Activity { :resting(from + rng.below(max_rest)) }

// Chooses the open patch that the fewest foragers are working, so that none is overlooked.
fn choose_patch(foragers: [Activity], around: Surroundings, now: Millis, edit rng: Rng) -> Patch? {
  claim if result is some(patch) { is_in_range(patch, around) }

  // She stays home only if there's nowhere to go.
  claim if result is none {
    every patch in around.patches {
      not (is_in_range(patch, around) and patch.is_open(around.day, now))
    }
  }

  var choices = around.patches.filter(patch => {
    distance = around.hives.distance_to(patch.place)
    patch.is_open(around.day, now) and min_dance_distance <= distance <= flight_range
  })

  rng.shuffle(edit choices)
  choices.min_by(patch => foragers.count(activity => activity.patch() == some(patch)))
}
