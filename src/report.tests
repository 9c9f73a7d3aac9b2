import ./flowers { Patch }
import ./game { Flight, Game, down, right, up }
import ./geometry { Angle, origin }
import ./levels { Level }
import ./season { season_among }

const clover = Patch { flower: :clover, place: Point { east: 1100, north: 0 }, first_day: 1 }
const borage = Patch { flower: :borage, place: Point { east: 0, north: -1500 }, first_day: 0 }

// Two markers are by the clover, one falls short of the borage, and one is far from both.
fn first_dusk() -> Game {
  var player = Game.playing(season_among(:orchard, [clover, borage]))
  _ = player.press("dddddd w sdddddd dddddd e")
  player
}

test "dusk reports each marker, the harvest and what each move would give" {
  var player = first_dusk()
  expect player.screen().contains("honey 12 of 100 jars")
  expect player.report().prose() == [
    "Dusk on day 1",
    "✿ clover, just opening, 100 m off +10",
    "✿ clover, found already 0",
    "× nothing, but flowers are close 0",
    "× nothing but grass 0",
    "⌂ the hives gathered +2",
    "New flowers will open within 1.30 km of a",
    "spot 0.60 km north. Where should the",
    "hives go? Your finds would give tomorrow:",
    "▸ stay here 4 jars",
    "clover, 1.00 km east 18 jars",
    "clover, 1.25 km east 17 jars",
    "close miss, 1.00 km south 1 jar",
    "grass, 1.00 km west 0 jars",
  ]
}

test "the hives go to the place whose line is picked out" {
  (keys, line, east, north) = each(
    ("", "stay here", 0, 0),
    (down, "clover, 1.00 km east", 1000, 0),
    (down + down, "clover, 1.25 km east", 1250, 0),
    (up + up, "close miss, 1.00 km south", 0, -1000),
    (up, "grass, 1.00 km west", -1000, 0),
    (up + down, "stay here", 0, 0),
  )

  var player = first_dusk()
  screen = player.press(keys)
  expect screen.count("▸") == 1 and screen.contains("▸ {line}")
  _ = player.press("\r")
  expect player.app.season.hives() == Point { east, north }
}

test "the verdict adds up the season, and exactly the goal is a good one" {
  (east, harvest, total, title) =
    each((1100, 28, 50, "A good season!"), (1200, 27, 49, "A lean season"))
  lime = Patch { flower: :lime, place: Point { east, north: 0 }, first_day: 2 }
  var player = Game.playing(season_among(:meadow, [clover, borage, lime]))
  _ = player.press("dddddd{up}{up} ddddddw ey{down}\rey")
  expect player.report().prose() == [
    "Dusk on day 2",
    "You placed no markers.",
    "⌂ the hives gathered +{harvest}",
    title,
    "2 of 3 patches found 20",
    "gathered on day 1 2",
    "gathered on day 2 {harvest}",
    "jars, for a goal of 50 {total}",
    "Replay it with --seed 0",
  ]
}

test "hives that have outrun the bloom are told that the new flowers are behind them" {
  var player = Game(:moor, 39)
  _ = player.press("dwww ey{down}\rey")
  hives = player.app.season.hives()
  opening = player.patches().filter(patch => patch.first_day == 3)
  expect opening.size == 3 and opening.all(patch => patch.place.north < hives.north)
  expect player.report().prose().join(" ").cut_text("Where should").0.contains("south")
}

test "dusk doesn't offer the place where the hives stand, except to stay" {
  var player = Game(:moor, 7)
  expect player.press("{"d".repeat(10)}{right}{right}{up}").contains("aim 156°, 1.05 km")
  expect player.press(" ey{down}").contains("▸ buckwheat, 1.05 km")
  screen = player.press("\rey")
  expect screen.contains("Dusk on day 2") and screen.contains("▸ stay here")
  expect not screen.contains("0.00 km") and player.press(down) == screen
}

test "the moves tell a close miss from grass" {
  var player = Game(:meadow, 176)
  player.mark_all([(111, 1700), (0, 200)])
  _ = player.press("ey")
  lines = player.report().prose()
  expect lines[1..3] == ["× nothing, but flowers are close 0", "× nothing but grass 0"]
  expect lines.last_items(2) == ["close miss, 1.70 km east 0 jars", "grass, 0.20 km north 0 jars"]
}

test "each move is named for what the report says of its marker, and fits on its line" (
  level: Level,
  seed: u64,
  aims: [(Angle, Flight); 3],
) {
  var played = Season.new(level, seed)
  for (bearing, distance) in aims { _ = played.mark(origin.toward(bearing, distance)) }
  played.end_day()
  lines = Game.playing(played).report().prose()
  for index, move in lines.last_items(3) {
    result = lines[1 + index]
    name = if result.starts_with("✿") {
      result.trim_prefix("✿ ").cut(',').0
    } else if result.contains("flowers are close") {
      "close miss"
    } else {
      "grass"
    }

    expect move.starts_with("{name}, ") and not move.contains("…")
  }
}
