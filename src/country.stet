// The unseen country: where each patch grows, and when it blooms.
import random { Rng }
import ./flowers { Day, Patch }
import ./geometry { Angle, Point, origin, turn }
import ./levels { Level, flowers_of }

// Bees fly no farther than this from the hives, in meters.
pub const flight_range = 2000

// Flowers nearer to the hives than this, in meters, need no directions.
pub const min_dance_distance = 200

// Each day's new patches are scattered around a point that moves this far, so hives that stay put
// are left behind.
const daily_spread = 600
const min_scatter = 600
const max_scatter = 1800

// Later patches lie closer in, since the hives will have moved off to one side.
pub const max_later_scatter = 1300

// A patch goes in the roomiest of this many places, which keeps patches apart.
const candidates = 8

// These opened before the season began, so that the first day has plenty to find.
const early_patches = 2

// The bloom moves across the country toward `spread`.
pub data Country { patches: List<Patch>, spread: Angle }

// The point that a day's new patches are scattered around.
pub fn bloom_center(spread: Angle, day: Day) -> Point {
  origin.toward(spread, daily_spread * max(day - 1, 0))
}

pub fn Country.new(level: Level, edit rng: Rng) -> Country {
  var country = Country { patches: [], spread: rng.below(360) }
  var kinds = flowers_of(level)
  rng.shuffle(edit kinds)

  for day in 0..=level.days {
    count = if day == 0 { early_patches } else { level.new_patches }
    for index in 0..count {
      // One patch on the first day lies ahead, so that the hives can always follow the bloom.
      arc = if day == 1 and index == 0 { 30 } else { 180 }
      place = country.roomy_place(day, arc, edit rng)
      flower = kinds[country.patches.size % kinds.size]
      country.patches.push(Patch { flower, place, first_day: day })
    }
  }

  country
}

// Chooses a place within `arc` degrees of the way that the bloom spreads.
fn Country.roomy_place(self, day: Day, arc: Angle, edit rng: Rng) -> Point {
  center = bloom_center(@spread, day)
  scatter = if day <= 1 { max_scatter } else { max_later_scatter }
  places = List.filled_by(candidates, _ => {
    center.toward(turn(@spread, rng.between(-arc, arc)), rng.between(min_scatter, scatter))
  })

  places.max_by(place => @room_at(place)) else panic("there are candidates")
}

// The distance to the nearest patch, or to where the hives begin if that's nearer.
fn Country.room_at(self, place: Point) -> Int {
  var room: Int = place.distance_to(origin)
  for patch in @patches { room = min(room, place.distance_to(patch.place)) }
  room
}
