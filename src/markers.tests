fn at(east: Int) -> Point { Point { east, north: 0 } }

const clover = Patch { flower: :clover, place: at(1000), first_day: 1 }
const borage = Patch { flower: :borage, place: at(1400), first_day: 1 }

// Places and checks a marker for each pair of a day and a distance east, with a reach of 300 m.
fn checked(placed: [(Int, Int)], patches: [Patch]) -> Markers {
  var markers = Markers.new()
  for (day, east) in placed {
    markers.add(at(east), day)
    markers.check(patches, 300)
  }

  markers
}

fn Markers.outcomes(self) -> List<Outcome> { @all.map(marker => marker.outcome) }

test "a marker has to be within reach" {
  expect checked([(1, 1300)], [clover]).outcomes() == [:found(clover)]
  expect checked([(1, 1301)], [clover]).outcomes() == [:near_miss]
  expect checked([(1, 1600)], [clover]).outcomes() == [:near_miss]
  expect checked([(1, 1601)], [clover]).outcomes() == [:bare]
  expect checked([(1, 1000)], []).outcomes() == [:bare]
}

test "a patch that has faded, or hasn't opened, is bare ground" {
  expect checked([(0, 1000), (4, 1000)], [clover]).outcomes() == [:bare, :bare]
}

test "a patch rewards one of two markers that are checked together" {
  var markers = Markers.new()
  for _ in 0..2 { markers.add(at(1000), 1) }
  markers.check([clover], 300)
  expect markers.outcomes() == [:found(clover), :already_found(clover)]
  expect markers.reward() == 10
}

test "a patch doesn't reward another marker on a later day" {
  expect checked([(1, 1000), (2, 1100)], [clover]).reward() == 10
}

test "a marker between two patches finds just one, and leaves the other" {
  markers = checked([(1, 1200), (1, 1200), (1, 1200)], [clover, borage])
  expect markers.outcomes() == [:found(clover), :found(borage), :already_found(clover)]
  expect markers.reward() == 20
}

test "a marker that reaches two patches finds the nearer, and doesn't spoil the other's marker" {
  patches = each([clover, borage], [borage, clover])
  expect checked([(1, 1290), (1, 1000)], patches).outcomes() == [:found(borage), :found(clover)]
  expect checked([(1, 1000), (1, 1400), (1, 1290)], patches).outcomes()[2] == :already_found(borage)
}

test "only an unchecked marker can be taken back" {
  var markers = checked([(1, 1000)], [clover])
  markers.add(at(50), 2)
  expect markers.take_back()
  expect not markers.take_back()
  expect markers.outcomes() == [:found(clover)]
}
