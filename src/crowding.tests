// What the map shows when several things want the same cells.
import ./chart { Chart, ExtraColumns, ExtraRows, chalk_at, charts_of_season }
import ./flowers { Flower, Patch }
import ./game { Game, down, time_at }
import ./geometry { Angle, Point, origin }
import ./levels { Level }
import ./pane { Cell, Word }
import ./scenes { borage_at_the_sun, clover_at_the_sun, second_day }
import ./season { season_among }

test "dusk shows the new flowers' spot where a name would be, whichever move is picked out" {
  var player =
    second_day(:orchard, 260, [(258, 1700), (15, 1750), (303, 1750), (78, 1700)], "borage, 1.75 km")
  player.mark_all([(162, 1300), (249, 1050)])
  expect player.press("ey").contains("1.01 km south-west")
  for _ in 0..4 {
    map = Chart.on_screen(player)
    expect map.pane.at(map.cell_of(map.season.hives().toward(237, 1010))) == '◇'
    expect map.pane.cells_with('◇').size == 2  // One is in the legend.
    expect map.pane.cells_with('✿').size == 5
    expect player.press(down).contains("···◇ toward new flowers")
  }
}

fn expect_new_flowers(map: Chart) {
  in_legend = Cell { column: 4, row: map.pane.rows - 1 }
  drawn = map.pane.cells_with('◇').filter(cell => cell != in_legend)
  expect drawn.size == 1

  // It's in a free cell, and every cell that's nearer to the spot is taken.
  taken = [map.cell_of(map.season.hives())] + map.symbols().map(((cell, _)) => cell)
  spot = map.cell_of(map.season.next_bloom())
  expect not taken.has(drawn[0])
  for glyph in map.pane.glyphs {
    if spot.distance_to(glyph.cell) < spot.distance_to(drawn[0]) { expect taken.has(glyph.cell) }
  }
}

test "every dusk's map has one mark for the new flowers, in the free cell nearest to their spot" (
  level: Level,
  seed: u64,
  extra: (ExtraColumns, ExtraRows),
) {
  for map in charts_of_season(level, seed, extra) {
    if map.is_at_dusk() {
      expect_new_flowers(map)
    } else {
      expect map.pane.cells_with('◇').is_empty()
    }
  }
}

test "the new flowers' mark gets past the hives, a find and a row of misses" {
  extra = each((0, 0), (1920, 0), (0, 476), (520, 136))
  spot = Point { east: 0, north: 1200 }
  var season = season_among(:orchard, [Patch { flower: :clover, place: spot, first_day: 1 }])
  for east in [0, -140, 140, 280] { _ = season.mark(Point { ..spot, east }) }
  season.end_day()

  // The hives stay beside the spot, or move onto it.
  season.start_next_day(each(none, season.todays_markers().first()))
  for east in [-140, 140, -280, 280] { _ = season.mark(Point { ..spot, east }) }
  season.end_day()
  expect season.next_bloom() == spot
  expect_new_flowers(Chart.at_dusk(season, spot, extra))
}

test "a name leaves no piece of a compass label, and the names that had room stay where they were" {
  var player = clover_at_the_sun()
  expect player.map().words_on(17) == "210"
  words = player.map().words()
  for (text, column, row) in [("borage", 4, 7), ("poppy", 25, 7), ("borage", 17, 10)] {
    expect words.has(Word { text, cell: Cell { column, row } })
  }

  expect words.any(word => word.text == "clover")
}

test "a name slides in from the map's edge" {
  var player = borage_at_the_sun()
  expect player.map().words_on(19) == "mustard borage"
}

test "a name keeps off dusk's legend" {
  var player =
    second_day(:orchard, 237, [(177, 1700), (6, 1650), (129, 1400), (327, 1650)], "mustard, 1.65")
  player.mark_all([(159, 1300), (111, 1350), (255, 1350)])
  expect player.press("ey").contains(" ···◇ toward new flowers")
}
