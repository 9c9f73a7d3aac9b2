import ./geometry { origin }

const poppies = Patch { flower: :poppy, place: origin, first_day: 2 }

test "a patch opens, blooms and fades" {
  expect poppies.bloom_on(1) is none and poppies.bloom_on(5) is none
  expect poppies.bloom_on(2) == :opening
  expect poppies.bloom_on(3) == :full
  expect poppies.bloom_on(4) == :fading
}

test "poppies close at noon, when primroses open" {
  primroses = Patch { ..poppies, flower: :primrose }
  expect poppies.is_open(2, 6 * hour - 1) and not poppies.is_open(2, 6 * hour)
  expect not primroses.is_open(2, 6 * hour - 1) and primroses.is_open(2, 6 * hour)
  expect not poppies.is_open(1, hour)
}
