// Reads the map back from the screen. Its sun is in map_sun.tests, and its words in
// map_words.tests.
import ./chart { Chart, ExtraColumns, ExtraRows, charts_of_season }
import ./flowers { Flower }
import ./game { Flight, Game, down }
import ./geometry { Angle, compass_name, origin, turn, turn_between }
import ./levels { Level }
import ./pane { Cell }
import ./ruler { Ruler }
import ./scenes { season_over, second_day }
import ./season { season_among }

// On a terminal this large, a cell is about 50 m wide and 100 m high.
const large = (200, 56)
const within_a_cell = 120

// Whether the symbol is at each of these places, and nowhere else.
fn Ruler.shows(self, symbol: Char, places: [Point]) -> Bool {
  drawn = @places(glyph => glyph.char == symbol)
  drawn.size == places.size
    and places.all(place => drawn.any(other => place.distance_to(other) <= within_a_cell))
}

// The blue ring is as wide as a marker's reach, so its far side is that much beyond the place.
fn Ruler.points_at(self, place: Point, reach: Int) -> Bool {
  dots = @dots(palette.sky)
  farthest = dots.map(dot => @hives.distance_to(dot)).max() else return false
  around = dots.filter(dot => (place.distance_to(dot) - reach).abs() <= within_a_cell / 2)
  (farthest - @hives.distance_to(place) - reach).abs() <= within_a_cell / 2
    and [0, 90, 180, 270].all(side => {
      around.any(dot => turn_between(side, place.bearing_to(dot)).abs() <= 30)
    })
}

fn at(east: Int, north: Int) -> Point { Point { east, north } }

const clover = Patch { flower: :clover, place: at(1200, -100), first_day: 1 }
const borage = Patch { flower: :borage, place: at(-700, 900), first_day: 1 }

fn game_on(level: Level, spread: Int = 0) -> Game {
  Game.playing(season_among(level, [clover, borage], spread), large)
}

test "the compass has north at the top, and rings at 1 and 2 km" {
  var player = game_on(:meadow)
  _ = player.press("z")  // At dawn, the sun covers the E.
  map = Ruler.on_map(player)
  for quarter, letter in "NESW".char_list() {
    expect map.lie_toward(map.places(glyph => glyph.char == letter), 90 * quarter)
  }

  for bearing in [30, 60, 120, 150, 210, 240, 300, 330] {
    expect map.lie_toward(map.labels("{bearing}"), bearing)
  }

  radii = map.dots(grid.color).map(dot => origin.distance_to(dot))
  expect radii.all(radius => min((radius - 1000).abs(), (radius - 2000).abs()) <= within_a_cell)
  expect radii.any(radius => radius < 1500)
}

test "the aim and the markers are drawn where they are, before and after a move" {
  level = each(Level.all)
  var player = game_on(level)
  _ = player.press("dddddd w")
  var map = Ruler.on_map(player)
  expect map.shows('△', [at(1000, 0)]) and map.points_at(at(1250, 0), level.reach)

  _ = player.press("dddddd ey{down}\raaaaaa w")
  map = Ruler.on_map(player)
  expect map.hives == at(1000, 0)
  expect map.shows('△', [origin]) and map.points_at(at(-250, 0), level.reach)
  expect map.shows('✿', [clover.place]) and map.shows('×', [at(0, -1250)])
}

test "dusk shows the find where it really is, and points to each choice" {
  var player = game_on(:meadow)
  _ = player.press("dddddd dddddd ey")
  for place in [at(1000, 0), at(0, -1000)] {
    _ = player.press(down)
    map = Ruler.on_map(player)
    expect map.points_at(place, 350)
    expect map.shows('✿', [clover.place]) and map.shows('×', [at(0, -1000)])
  }
}

test "a find stays on the map after it has faded" {
  var player = game_on(:moor)
  _ = player.press("dddddd ey\rey\rey\r")
  expect player.app.season.day() == 4 and Ruler.on_map(player).shows('✿', [clover.place])
}

test "the dusk map widens to take in a find that the hives have left behind" {
  south = Patch { ..clover, place: at(0, -1250) }
  var player = Game.playing(season_among(:moor, [south]), large)
  _ = player.press("wwww {"d".repeat(12)}sss ey{down}\rey")
  map = Ruler.on_map(player)
  expect map.hives == at(0, 2000) and map.shows('✿', [south.place])
}

test "hives that stay put see the bloom move away, by 600 m a day" {
  (spread, name) = each((45, "north-east"), (180, "south"), (290, "west"))
  var player = game_on(:moor, spread)
  for distance in ["0.60", "1.20", "1.80"] {
    expect player.press("\rey").contains("{distance} km {name}.")
  }

  map = Ruler.on_map(player)
  line = map.dots(palette.cream)
  expect map.lie_toward(line, spread)
  expect line.map(dot => origin.distance_to(dot)).max() is some(length)
    and (length - 1800).abs() <= within_a_cell
}

test "wherever the hives have gone, dusk's line and words lead to tomorrow's new patches" (
  level: Level,
  seed: u64,
  moves: [(Angle, Flight); 3],
) {
  var played = Season.new(level, seed)
  for (bearing, distance) in moves[..level.days - 1] {
    hives = played.hives()
    _ = played.mark(hives.toward(bearing, distance))
    played.end_day()

    player = Game.playing(copy played, large)
    line = [hives] + Ruler.on_map(player).dots(palette.cream)
    opening = player.patches().filter(patch => patch.first_day == played.day() + 1)

    // From somewhere on the line, the bees could reach them all.
    expect line.any(stop => opening.all(patch => stop.distance_to(patch.place) <= 2000))

    // The words name the way that the line goes, if it's long enough to measure.
    end = line.max_by(stop => hives.distance_to(stop)) else panic("it starts at the hives")
    if hives.distance_to(end) > 1000 {
      report = player.report().text()
      expect [-8, 0, 8].any(slip => {
        report.contains(" {compass_name(turn(hives.bearing_to(end), slip))}.")
      })
    }

    played.start_next_day(played.todays_markers()[0])
  }
}

test "dusk shows the new flowers' spot where a name would be, whichever move is picked out" {
  var player =
    second_day(:orchard, 260, [(258, 1700), (15, 1750), (303, 1750), (78, 1700)], "borage, 1.75 km")
  player.mark_all([(162, 1300), (249, 1050)])
  expect player.press("ey").contains("1.01 km south-west")
  for _ in 0..4 {
    map = Chart.on_screen(player)
    expect map.pane.at(map.cell_of(map.season.hives().toward(237, 1010))) == '◇'
    expect map.pane.cells_with('◇').size == 2  // One is in the legend.
    expect map.pane.cells_with('✿').size == 5
    expect player.press(down).contains("···◇ toward new flowers")
  }
}

fn expect_new_flowers(map: Chart) {
  in_legend = Cell { column: 4, row: map.pane.rows - 1 }
  drawn = map.pane.cells_with('◇').filter(cell => cell != in_legend)
  expect drawn.size == 1

  // It's in a free cell, and every cell that's nearer to the spot is taken.
  taken = [map.cell_of(map.season.hives())] + map.symbols().map(((cell, _)) => cell)
  spot = map.cell_of(map.season.next_bloom())
  expect not taken.has(drawn[0])
  for glyph in map.pane.glyphs {
    if spot.distance_to(glyph.cell) < spot.distance_to(drawn[0]) { expect taken.has(glyph.cell) }
  }
}

test "every dusk's map has one mark for the new flowers, in the free cell nearest to their spot" (
  level: Level,
  seed: u64,
  extra: (ExtraColumns, ExtraRows),
) {
  for map in charts_of_season(level, seed, extra) {
    if map.is_at_dusk() {
      expect_new_flowers(map)
    } else {
      expect map.pane.cells_with('◇').is_empty()
    }
  }
}

test "the new flowers' mark gets past the hives, a find and a row of misses" {
  extra = each((0, 0), (1920, 0), (0, 476), (520, 136))
  spot = Point { east: 0, north: 1200 }
  var season = season_among(:orchard, [Patch { flower: :clover, place: spot, first_day: 1 }])
  for east in [0, -140, 140, 280] { _ = season.mark(Point { ..spot, east }) }
  season.end_day()

  // The hives stay beside the spot, or move onto it.
  season.start_next_day(each(none, season.todays_markers().first()))
  for east in [-140, 140, -280, 280] { _ = season.mark(Point { ..spot, east }) }
  season.end_day()
  expect season.next_bloom() == spot
  expect_new_flowers(Chart.at_dusk(season, spot, extra))
}

test "the last map has the found and the missed patches on the right sides of the route" {
  var player = game_on(:meadow)
  _ = player.press("dddddd ey{down}\rey")
  pane = player.map()
  spots =
    ['1', '2'].map(day => pane.cells_with(day).first()?.middle() else panic("{day} is missing"))

  // The hives moved a kilometer from the first stop to the second.
  map = Ruler { pane, hives: origin, center: spots[0], scale: 1000.0 / (spots[1].x - spots[0].x) }

  for (symbol, place) in [('2', at(1000, 0)), ('✿', clover.place), ('○', borage.place)] {
    drawn = map.places(glyph => glyph.char == symbol)

    // One is in the legend.
    expect drawn.size == 2 and drawn[0].distance_to(place) <= within_a_cell
  }
}

test "a patch that opens where a marker once missed isn't drawn as a miss" {
  (keys, symbol) = each(("dddddd ey", '✿'), ("ey", '○'))
  late = Patch { flower: :clover, place: at(1000, 0), first_day: 2 }
  var player = Game.playing(season_among(:meadow, [late]))
  _ = player.press("dddddd ey\r{keys}")
  expect player.map_without_caption().count(symbol) == 1
}

test "today's marker shows even on top of an earlier find" {
  var player = Game.playing(season_among(:meadow, [Patch { ..clover, place: at(1000, 0) }]))
  _ = player.press("dddddd ey\rdddddd ")
  expect player.map_without_caption().count('△') == 1
  expect player.map().count('▲') == 1  // It's in the count of those that are left.
}

// Two patches this far apart never share a cell.
type Gap = Int where 400 <= it <= 700
type Slip = Int where 0 <= it <= 300

test "the smallest map shows every patch that it should, however crowded it is" (
  bearings: [Angle; 3],
  gap: Gap,
  slip: Slip,
  finds: [Bool; 2],
) {
  first = Patch { flower: :buckwheat, place: origin.toward(bearings[0], 1400), first_day: 2 }
  second = Patch { flower: :lavender, place: first.place.toward(bearings[1], gap), first_day: 2 }
  found = finds.count(is_found => is_found)

  // A marker misses beside each of them, on the day before they open.
  var played = season_among(:moor, [first, second])
  for patch in [first, second] { _ = played.mark(patch.place.toward(bearings[2], slip)) }
  played.end_day()
  played.start_next_day(none)
  for index, patch in [first, second] {
    if finds[index] { _ = played.mark(patch.place) }
  }

  var player = Game.playing(played)
  for keys in ["ey", "\r", "ey", "\r", "ey"] {
    _ = player.press(keys)
    expect player.map_without_caption().count('✿') == found
  }

  expect player.map_without_caption().count('○') == 2 - found
}

// Marks an opening patch exactly each day, and moves there on the days that are given.
fn played_out(level: Level, seed: u64, moves: [Bool; 3]) -> Season {
  var played = Season.new(level, seed)
  for day in 1..=level.days {
    patches = played.colony.around.patches
    patch = patches.first_where(patch => patch.first_day == day) else panic("none opens")
    _ = played.mark(patch.place)
    played.end_day()
    if day < level.days {
      played.start_next_day(if moves[day - 1] { played.todays_markers()[0] } else { none })
    }
  }

  played
}

test "the last map fills its pane, and shows every patch and every day's number" (
  level: Level,
  seed: u64,
  moves: [Bool; 3],
) {
  for (columns, rows) in [(80, 24), (80, 50), large] {
    player = Game.playing(played_out(level, seed, moves), (columns, rows))
    map = player.map_without_caption()
    expect map.count('✿') + map.count('○') == player.patches().size
    for digit in "1234".char_list()[..level.days] { expect map.count(digit) == 1 }

    // It comes within a cell of both sides, or of both the top and the legend.
    drawn = map.glyphs.filter(glyph => glyph.char != ' ')
    (left, right) = bounds(drawn.map(glyph => glyph.cell.column))
    (top, bottom) = bounds(drawn.map(glyph => glyph.cell.row))
    expect (left <= 1 and right >= map.columns - 2) or (top <= 1 and bottom >= map.rows - 3)
  }
}

test "hives that stood on a patch are numbered beside it, once for all their days there" {
  patches = [Patch { ..clover, place: at(1000, 0) }, borage]
  var player = Game.playing(season_among(:meadow, patches))
  expect player.press("dddddd ey{down}\rey").contains("✿2")

  // A wider label is nearer on the row above.
  player = Game.playing(season_among(:moor, patches))
  _ = player.press("dddddd ey{down}\rey\rey\rey")
  map = player.map_without_caption()
  [find] = map.cells_with('✿') else panic("the clover was found")
  expect map.find("2,3,4") == [Cell { column: find.column - 2, row: find.row - 1 }]
}

test "looking back, the map points to the page's patch from that day's hives" {
  (keys, flower) = each(("n]", Flower.borage), ("n]]", :lime))
  var player = season_over(large)
  expect player.map().glyphs.all(glyph => glyph.color != palette.sky)

  _ = player.press(keys)
  pane = player.map()
  patch = player.patches().first_where(patch => patch.flower == flower) else panic("it grows here")
  symbol = pane.glyphs.first_where(
    glyph => glyph.char is '✿' | '○' and glyph.color == palette.color_of(flower)
  ) else panic("it's drawn")
  center = pane.cells_with('1').first()?.middle() else panic("day 1 is drawn")
  dots = (symbol.cell.middle().x - center.x).hypot(symbol.cell.middle().y - center.y)
  map = Ruler { pane, hives: origin, center, scale: F64(origin.distance_to(patch.place)) / dots }

  expect map.points_at(patch.place, patch_radius)
  expect map.dots(palette.sky).any(dot => origin.distance_to(dot) <= 2 * within_a_cell)
}
