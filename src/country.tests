fn country_for(level: Level, seed: u64) -> Country {
  var rng = random.new(seed)
  Country.new(level, edit rng)
}

test "on the first day, the bees can reach a patch for every marker" (level: Level, seed: u64) {
  reachable = country_for(level, seed).patches.count(patch => {
    patch.bloom_on(1) is not none and origin.distance_to(patch.place) <= flight_range
  })

  expect reachable >= level.markers
}

test "new patches open every day" (level: Level, seed: u64) {
  patches = country_for(level, seed).patches
  for day in 1..=level.days {
    expect patches.count(patch => patch.bloom_on(day) == :opening) == level.new_patches
  }
}

test "later patches open within 1.3 km of the spot that dusk names" (level: Level, seed: u64) {
  land = country_for(level, seed)
  for patch in land.patches.filter(patch => patch.first_day > 1) {
    expect bloom_center(land.spread, patch.first_day).distance_to(patch.place) <= 1300
  }
}

test "a seed decides the country" {
  expect country_for(:moor, 1) == country_for(:moor, 1)
  expect country_for(:moor, 1) != country_for(:moor, 2)
}
