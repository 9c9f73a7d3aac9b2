import ./country { Country }
import ./daylight { dusk, hour }
import ./flowers { Flower }
import ./geometry { origin }

fn patch_at(east: Int, flower: Flower = :clover, first_day: Day = 1) -> Patch {
  Patch { flower, place: Point { east, north: 0 }, first_day }
}

// Every dance that begins on the first day.
fn dances_among(take patches: List<Patch>, seed: u64 = 1) -> List<Dance> {
  around = Surroundings { level: :orchard, patches, day: 1, hives: origin }
  var colony = Colony.at_dawn(around, random.new(seed)), dances = List<Dance>()
  while colony.now < dusk {
    colony.advance()
    for bee in 0..forager_count {
      if colony.dance_of(bee) is some(dance) and dance.runs[0].start == colony.now {
        dances.push(dance)
      }
    }
  }

  dances
}

test "nobody dances for a patch that's too near, too far or not in bloom" {
  expect dances_among([]).is_empty()
  expect dances_among([patch_at(0), patch_at(199), patch_at(2001)]).is_empty()
  expect dances_among([patch_at(900, first_day: 2)]).is_empty()
  expect not dances_among([patch_at(200)]).is_empty()
  expect not dances_among([patch_at(2000)]).is_empty()
}

test "poppies are visited only in the morning, and primroses in the afternoon" {
  dances = dances_among([patch_at(900, :poppy), patch_at(-900, :primrose)])
  for flower in [Flower.poppy, Flower.primrose] {
    expect dances.any(dance => dance.visit.patch.flower == flower)
  }

  for dance in dances {
    expect (dance.visit.time < 6 * hour) == (dance.visit.patch.flower == :poppy)
  }
}

test "a bee has had time to fly there and back before she dances" {
  for dance in dances_among([patch_at(1800)]) {
    expect dance.visit.time >= 1800 and dance.runs[0].start >= dance.visit.time + 1800
  }
}

test "every blooming patch in range is danced for several times a day" (level: Level, seed: u64) {
  var rng = random.new(seed)
  patches = Country.new(level, edit rng).patches
  dances = dances_among(patches, seed)
  for patch in patches {
    if patch.bloom_on(1) is not none and origin.distance_to(patch.place) <= flight_range {
      expect dances.count(dance => dance.visit.patch == patch) >= 2
    }
  }
}
