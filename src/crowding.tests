// What the map shows when several things want the same cells.
import ./chart { Chart, ExtraColumns, ExtraRows, chalk_at, charts_of_season }
import ./daylight { dusk, minute }
import ./flowers { Flower, Patch }
import ./game { Game, down, time_at }
import ./geometry { Angle, Point, origin }
import ./levels { Level }
import ./pane { Cell, Word }
import ./scenes { borage_at_the_sun, clover_at_the_sun, second_day }
import ./season { season_among }

fn lavender_at_the_sun() -> Game {
  var player = second_day(:meadow, 16, [(48, 1500), (336, 1650), (129, 1600)], "borage")
  _ = player.press("z")
  player
}

fn has_sun(player: Game, bearing: Angle) -> Bool {
  map = Chart.on_screen(player)
  map.pane.cells_with('☼') == [map.rim(bearing)]
}

fn place_of(player: Game, flower: Flower) -> Point {
  patch = player.patches().first_where(patch => patch.flower == flower) else panic("it grows here")
  patch.place
}

test "a name doesn't hide a page's sun" {
  var player = clover_at_the_sun()
  expect player.screen().contains("page's sun 153°") and has_sun(player, 153)
}

test "a name doesn't hide the present sun, and the sun doesn't hide the find beside it" {
  var player = lavender_at_the_sun()
  expect player.screen().contains("07:00") and has_sun(player, 105)
  map = Chart.on_screen(player)
  expect map.pane.at(map.cell_of(place_of(player, :lavender))) == '✿'
}

test "a find doesn't hide either sun" {
  var player = borage_at_the_sun()
  expect has_sun(player, 195)
  expect player.press("3z").contains("page's sun 197°") and has_sun(player, 197)
}

fn expect_sun_hives_and_markers(map: Chart) {
  expect map.pane.cells_with('☼')
    == if map.sun() is some(bearing) { [map.rim(bearing)] } else { [] }
  expect map.pane.cells_with('⌂') == [map.cell_of(map.season.hives())]
  for (cell, symbol) in map.symbols() {
    if symbol == '△' { expect map.pane.at(cell) == '△' }
  }
}

test "the map has just the sun that it should, and the hives and today's markers show too" (
  level: Level,
  seed: u64,
  extra: (ExtraColumns, ExtraRows),
) {
  for map in charts_of_season(level, seed, extra) { expect_sun_hives_and_markers(map) }
}

test "at every bearing and on any terminal, the sun clears its words and the farthest markers" {
  extra = each((0, 0), (1, 1), (2, 1), (3, 2), (4, 2), (960, 0), (0, 476), (260, 136))
  var season = season_among(:orchard, [])
  for time in 0..dusk by if extra.0 + extra.1 < 10 { 4 * minute } else { 60 * minute } {
    for degrees in [-6, -2, 2, 6] {
      _ = season.mark(origin.toward(daylight.sun_at(time) + degrees, 2000))
    }

    expect_sun_hives_and_markers(Chart.by_day(season, chalk_at(time), extra))
    while season.take_back_marker() {}
  }
}

test "dusk shows the new flowers' spot where a name would be, whichever move is picked out" {
  var player =
    second_day(:orchard, 260, [(258, 1700), (15, 1750), (303, 1750), (78, 1700)], "borage, 1.75 km")
  player.mark_all([(162, 1300), (249, 1050)])
  expect player.press("ey").contains("1.01 km south-west")
  for _ in 0..4 {
    map = Chart.on_screen(player)
    expect map.pane.at(map.cell_of(map.season.hives().toward(237, 1010))) == '◇'
    expect map.pane.cells_with('◇').size == 2  // One is in the legend.
    expect map.pane.cells_with('✿').size == 5
    expect player.press(down).contains("···◇ toward new flowers")
  }
}

fn expect_new_flowers(map: Chart) {
  in_legend = Cell { column: 4, row: map.pane.rows - 1 }
  drawn = map.pane.cells_with('◇').filter(cell => cell != in_legend)
  expect drawn.size == 1

  // It's in a free cell, and every cell that's nearer to the spot is taken.
  taken = [map.cell_of(map.season.hives())] + map.symbols().map(((cell, _)) => cell)
  spot = map.cell_of(map.season.next_bloom())
  expect not taken.has(drawn[0])
  for glyph in map.pane.glyphs {
    if spot.distance_to(glyph.cell) < spot.distance_to(drawn[0]) { expect taken.has(glyph.cell) }
  }
}

test "every dusk's map has one mark for the new flowers, in the free cell nearest to their spot" (
  level: Level,
  seed: u64,
  extra: (ExtraColumns, ExtraRows),
) {
  for map in charts_of_season(level, seed, extra) {
    if map.is_at_dusk() {
      expect_new_flowers(map)
    } else {
      expect map.pane.cells_with('◇').is_empty()
    }
  }
}

test "the new flowers' mark gets past the hives, a find and a row of misses" {
  extra = each((0, 0), (1920, 0), (0, 476), (520, 136))
  spot = Point { east: 0, north: 1200 }
  var season = season_among(:orchard, [Patch { flower: :clover, place: spot, first_day: 1 }])
  for east in [0, -140, 140, 280] { _ = season.mark(Point { ..spot, east }) }
  season.end_day()

  // The hives stay beside the spot, or move onto it.
  season.start_next_day(each(none, season.todays_markers().first()))
  for east in [-140, 140, -280, 280] { _ = season.mark(Point { ..spot, east }) }
  season.end_day()
  expect season.next_bloom() == spot
  expect_new_flowers(Chart.at_dusk(season, spot, extra))
}

fn words_on_row(player: Game, row: Int) -> Text {
  player.map().words().filter(word => word.cell.row == row).map(word => word.text).join(" ")
}

test "a name leaves no piece of a compass label, and the names that had room stay where they were" {
  var player = clover_at_the_sun()
  expect words_on_row(player, 17) == "210"
  words = player.map().words()
  for (text, column, row) in [("borage", 4, 7), ("poppy", 25, 7), ("borage", 17, 10)] {
    expect words.has(Word { text, cell: Cell { column, row } })
  }

  expect words.any(word => word.text == "clover")
}

test "a name slides in from the map's edge" {
  var player = borage_at_the_sun()
  expect words_on_row(player, 19) == "mustard borage"
}

test "a name keeps off dusk's legend" {
  var player =
    second_day(:orchard, 237, [(177, 1700), (6, 1650), (129, 1400), (327, 1650)], "mustard, 1.65")
  player.mark_all([(159, 1300), (111, 1350), (255, 1350)])
  expect player.press("ey").contains(" ···◇ toward new flowers")
}

test "a compass label is whole or left out as the sun passes it" {
  var player = Game(:meadow, 7)
  for (hours, minutes, sun, labels) in [
    (9, 32, 143, "210 150"),
    (9, 44, 146, "210"),
    (10, 12, 153, "210"),
    (11, 0, 165, "210 150"),
  ] {
    player.wait_until(time_at(hours, minutes))
    expect has_sun(player, sun) and words_on_row(player, 17) == labels
  }
}
