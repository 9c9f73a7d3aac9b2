// The sun that the day's map shows, which is the present one or a page's.
import ./chart { Chart, ExtraColumns, ExtraRows, chalk_at, charts_of_season }
import ./daylight { Millis, dusk, minute, sun_at }
import ./flowers { Flower }
import ./game { Game, escape, has_all, right, time_at }
import ./geometry { Angle, Point, origin, turn, turn_between }
import ./levels { Level }
import ./notebook_model { Model, Step, play_beside_model }
import ./palette
import ./ruler { Ruler }
import ./scenes { aim_at_lime, borage_at_the_sun, clover_at_the_sun, second_day, three_pages }
import ./season { season_among }

// On a terminal this large, a cell at the map's rim takes up about a degree.
const large = (320, 84)

// Whether the map has one ☼ and one beam, at this bearing, or else has neither. The ☼ has to be in
// just its cell on the player's terminal, and is measured with its beam on the large one.
fn has_sun(player: Game, bearing: Angle?) -> Bool {
  (chart, map) = (Chart.on_screen(player), Ruler.on_map(player.resized(large)))
  (suns, beam) = (map.places(glyph => glyph.char == '☼'), map.dots(palette.gold))
  wanted = bearing else return chart.pane.count('☼') == 0 and suns.is_empty() and beam.is_empty()
  chart.pane.cells_with('☼') == [chart.rim(wanted)]
    and suns.size == 1
    and turn_between(wanted, map.hives.bearing_to(suns[0])).abs() <= 1
    and map.lie_toward(beam, wanted)
}

fn has_pages_sun(player: Game, bearing: Angle) -> Bool {
  has_sun(player, bearing) and player.map().last_line().ends_with("page's sun {bearing}°")
}

fn has_unnamed_sun(player: Game, bearing: Angle?) -> Bool {
  has_sun(player, bearing) and not player.screen().contains("page's sun")
}

test "the map's sun and its beam turn 15 degrees an hour, every day, unless clouds hide them" {
  set_time_limit(120s)
  level = each(Level.all)
  var player = Game(level)
  player.session.resize((200, 56))
  for _ in 1..=level.days {
    for hours in 0..12 {
      sun = 90 + 15 * hours
      if level == :moor and hours % 3 != 0 {
        expect has_sun(player, none) and player.screen().contains("sun hidden")
      } else {
        expect has_sun(player, sun) and player.screen().contains("sun {sun}°")
      }

      _ = player.press("z")
    }

    _ = player.press("\r")
  }
}

test "in a close-up with no chalk, the map has the present sun" {
  var player = Game(:meadow, 7)
  expect has_all(player.press("pz1z"), ["08:00", "no runs timed"])
  expect has_unnamed_sun(player, 120)
}

test "the map's sun follows the pages as I turn them, and the top line doesn't" {
  var player = three_pages()
  expect has_all(player.screen(), ["11:00   ☼ sun 165°", "page 3 of 3"])
  expect has_pages_sun(player, 155)
  expect player.press("[[").contains("11:00   ☼ sun 165°") and has_pages_sun(player, 122)
}

test "neither a pin nor the clock moves the page's sun" {
  var player = three_pages()
  expect player.press("[[k]]z").contains("☼ sun 180°") and has_pages_sun(player, 155)
  _ = player.press("n")
  expect has_unnamed_sun(player, 180)
}

test "beside the page's sun, markers go where I aim them and earn the same" {
  var player = three_pages()
  expect player.press("[[k]]znn[[{aim_at_lime} ").contains("aim 198°, 1.40 km, +76 on the dial")
  expect has_pages_sun(player, 198 - 76)
  lime = ('▲', palette.color_of(:lime))
  expect player.map_without_caption().symbols(['▲', '△']) == [lime]

  screen = player.press("n{"a".repeat(10)}{right}w ")
  expect has_all(screen, ["aim 51°, 1.65 km", "▲ 1 left"])
  expect player.map_without_caption().symbols(['▲', '△']) == [('△', palette.cream), lime]
  expect player.app.season.markers.all.map(marker => marker.place)
    == [origin.toward(198, 1400), origin.toward(51, 1650)]

  lines = player.press("ey").lines()
  expect lines.any(line => has_all(line, ["lime", "35 m off", "+10"]))
  expect lines.any(line => has_all(line, ["clover", "29 m off", "+10"]))
}

test "the page's sun moves as a close-up gains runs" {
  var player = Game(:valley, 7)
  _ = player.press("pzzz5p")
  expect player.watch(1600ms).contains("09:04") and player.app.chalk()?.runs.size == 1
  expect has_pages_sun(player, 134)

  player.wait_until(time_at(10))
  expect has_all(player.screen(), ["10:00", "sun was", "134-148°"])
  expect player.app.chalk()?.runs.size == 9 and has_pages_sun(player, 141)
  _ = player.press(escape)
  expect has_unnamed_sun(player, 150)
}

test "a page that was seen in sunshine keeps its sun under cloud" {
  var player = Game(:moor, 7)
  expect has_all(player.press("pzzz1zn"), ["10:00   sun hidden", "sun was", "135-142°"])
  expect has_pages_sun(player, 139)
  _ = player.press("n")
  expect has_unnamed_sun(player, none)
}

test "chalk that was seen under cloud has no sun beside it, even once the sky has cleared" {
  var player = Game(:moor, each(1, 2, 7))
  _ = player.follow_new_dance(time_at(7))
  player.wait_until(time_at(8, 30))
  expect player.screen().contains("seen at") and has_unnamed_sun(player, none)

  player.wait_until(time_at(9, 30))
  for keys in ["", "n"] {
    expect has_all(player.press(keys), ["☼ sun 142°", "seen at"])
    expect has_unnamed_sun(player, none)
  }

  _ = player.press("n")
  expect has_unnamed_sun(player, 142)
}

// Looks through the moor's seeds for a dance of nine runs that's in its first at this time.
fn following_long_dance(time: Millis) -> Game {
  for seed in 0..100 {
    var player = Game(:moor, u64(seed))
    player.wait_until(time)
    for bee in 0..6 {
      runs = player.app.season.colony.dance_of(bee)?.runs else continue
      if runs.size == 9 and time < runs[0].end() {
        _ = player.press("{bee + 1}")
        return player
      }
    }
  }

  panic("nobody began a long dance")
}

test "as the clouds come or go during a dance, its sun is on the map just when that sun showed" {
  edge = time_at(each(9, 10))
  var player = following_long_dance(edge - 20 * minute)
  runs = player.followed()?.dance.runs else panic("she's dancing")

  // The runs that straddle the edge have their average on one side of it, and then on the other.
  var sides = Set<Bool>()
  for count in 1..=runs.size {
    player.wait_until(runs[count - 1].end())
    time = runs[..count].sum(run => run.start) / count
    if runs[count - 1].start >= edge { sides.add(time < edge) }
    if time_at(9) <= time < time_at(10) {
      expect has_pages_sun(player, sun_at(time))
    } else {
      expect has_unnamed_sun(player, none)
    }
  }

  expect sides.size == 2
}

test "dusk's map and the last map have no sun" {
  var player = three_pages()
  for keys in ["ey", "\rz\tzey", "n"] {
    screen = player.press(keys)
    expect not player.map().text().contains("☼") and not screen.contains("page's sun")
  }
}

test "a name doesn't hide a page's sun" {
  player = clover_at_the_sun()
  expect player.screen().contains("page's sun 153°") and has_sun(player, 153)
}

fn lavender_at_the_sun() -> Game {
  var player = second_day(:meadow, 16, [(48, 1500), (336, 1650), (129, 1600)], "borage")
  _ = player.press("z")
  player
}

fn place_of(player: Game, flower: Flower) -> Point {
  patch = player.patches().first_where(patch => patch.flower == flower) else panic("it grows here")
  patch.place
}

test "a name doesn't hide the present sun, and the sun doesn't hide the find beside it" {
  player = lavender_at_the_sun()
  expect player.screen().contains("07:00") and has_sun(player, 105)
  map = Chart.on_screen(player)
  expect map.pane.at(map.cell_of(place_of(player, :lavender))) == '✿'
}

test "a find doesn't hide either sun" {
  var player = borage_at_the_sun()
  expect has_sun(player, 195)
  expect player.press("3z").contains("page's sun 197°") and has_sun(player, 197)
}

test "a compass label is whole or left out as the sun passes it" {
  var player = Game(:meadow, 7)
  for (hours, minutes, sun, labels) in [
    (9, 32, 143, "210 150"),
    (9, 44, 146, "210"),
    (10, 12, 153, "210"),
    (11, 0, 165, "210 150"),
  ] {
    player.wait_until(time_at(hours, minutes))
    expect has_sun(player, sun) and player.map().words_on(17) == labels
  }
}

fn expect_sun_hives_and_markers(map: Chart) {
  expect map.pane.cells_with('☼')
    == if map.sun() is some(bearing) { [map.rim(bearing)] } else { [] }
  expect map.pane.cells_with('⌂') == [map.cell_of(map.season.hives())]
  for (cell, symbol) in map.symbols() {
    if symbol == '△' { expect map.pane.at(cell) == '△' }
  }
}

test "the map has just the sun that it should, and the hives and today's markers show too" (
  level: Level,
  seed: u64,
  extra: (ExtraColumns, ExtraRows),
) {
  for map in charts_of_season(level, seed, extra) { expect_sun_hives_and_markers(map) }
}

test "at every bearing and on any terminal, the sun clears its words and the farthest markers" {
  extra = each((0, 0), (1, 1), (2, 1), (3, 2), (4, 2), (960, 0), (0, 476), (260, 136))
  var season = season_among(:orchard, [])
  for time in 0..dusk by if extra.0 + extra.1 < 10 { 4 * minute } else { 60 * minute } {
    for degrees in [-6, -2, 2, 6] { _ = season.mark(origin.toward(sun_at(time) + degrees, 2000)) }

    expect_sun_hives_and_markers(Chart.by_day(season, chalk_at(time), extra))
    while season.take_back_marker() {}
  }
}

test "the words never cover the map's sun, whatever the terminal's shape" {
  var player = Game(:meadow, 7)
  _ = player.follow_new_dance(time_at(10, each(0, 30, 45)))
  sun = sun_at(player.app.season.colony.now)
  while player.app.notebook.pages.is_empty() { player.app.tick() }
  for columns in 80..=92 {
    for rows in 24..=28 {
      player.session.resize((columns, rows))
      expect player.map().count('☼') == 1
      expect player.map().last_line().ends_with("page's sun {sun}°")
    }
  }
}

type Hours = Int where 0 <= it <= 9

test "perfect runs, turned from the map's sun, point to their patch, however old they are" (
  level: Level,
  seed: u64,
  start: Hours,
  age: Hours,
) {
  var player = Game(level, seed)
  _ = player.press("{"z".repeat(start + 1)}\tz{"z".repeat(min(age, 9 - start))}")
  dance = player.followed()?.dance else return
  runs = player.app.chalk()?.runs else panic("she's in close-up")
  if runs.is_empty() { return }

  // This is the middle of the runs that I saw, had she made no error.
  bearing = dance.hives.bearing_to(dance.visit.patch.place)
  perfect = runs.sum(run => bearing - sun_at(run.start)) / runs.size
  for keys in ["", "n"] {
    _ = player.press(keys)
    suns = Ruler.on_map(player.resized(large)).places(glyph => glyph.char == '☼')
    expect suns.size == 1 or (suns.is_empty() and level == :moor)
    for sun in suns {
      // A degree is lost to rounding the runs, and another to the cell.
      expect turn_between(bearing, turn(origin.bearing_to(sun), perfect)).abs() <= 2
    }
  }
}

// The map has the sun of the page that's open or in close-up, or else the present one, if it
// showed.
fn expect_map_sun(player: Game, model: Model) {
  name = player.open_page().map(open => model.names()[open]) else model.following
  runs = name.map(dance => model.runs_of(dance)) else []
  time = if runs.is_empty() {
    model.season.colony.now
  } else {
    runs.sum(run => run.start) / runs.size
  }

  showed = model.season.level() != :moor or [6, 9, 12, 15].has(daylight.hour_of(time))

  map = player.map().text()
  expect map.count("☼") == if showed { 1 } else { 0 }
  if showed and not runs.is_empty() {
    expect map.contains("page's sun {sun_at(time)}°")
  } else {
    expect not map.contains("page's sun")
  }
}

test "however I play, the map has the sun of what I watched" (
  level: Level,
  seed: u64,
  steps: List<Step>,
) {
  play_beside_model(level, seed, steps, (player, model) => {
    if model.season.phase is :daytime { expect_map_sun(player, model) }
  })
}
