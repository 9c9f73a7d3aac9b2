// Every word and number on the map is whole, and is left out only for want of room.
import ./chart { Chart, ExtraColumns, ExtraRows, chalk_at, charts_of_season }
import ./daylight { hour }
import ./flowers { Flower, Patch }
import ./game { Game }
import ./geometry { Point }
import ./levels { Level }
import ./pane { Cell, Pane, Word }
import ./scenes { borage_at_the_sun, clover_at_the_sun, second_day }
import ./season { season_among }

fn Word.cells(self) -> List<Cell> {
  List.filled_by(@text.char_count(), index => @cell.moved(index))
}

fn Word.touches(self, other: Word) -> Bool {
  @cells().any(cell => other.cells().any(beside => cell.distance_to(beside) <= 1))
}

// The legend, or else the count of markers left and any "page's sun".
fn Chart.captions(self) -> List<Word> {
  (columns, last_row) = (@pane.columns, @pane.rows - 1)
  if @is_at_dusk() {
    return [Word { text: "···◇ toward new flowers", cell: Cell { column: 1, row: last_row } }]
  }

  var captions: List<Word> = [
    Word { text: "▲ {@season.markers_left()} left", cell: Cell { column: columns - 9, row: 0 } },
  ]
  if @chalk is not none and @sun() is some(bearing) {
    text = "page's sun {bearing}°"
    captions.push(Word { text, cell: Cell { column: columns - text.char_count(), row: last_row } })
  }

  captions
}

fn Chart.compass(self) -> List<Word> {
  List.filled_by(12, index => {
    text = "N 30 60 E 120 150 S 210 240 W 300 330".words().list()[index]
    rim = @rim(30 * index)
    Word { text, cell: rim.moved(-(text.size / 2)) }
  })
}

// For each blooming find on the map, its name on the far side from the hives and on the near side.
fn Chart.names(self) -> List<(Word, Word)> {
  @season.markers.all.filter_map(marker => {
    :found(patch) = marker.outcome else return none
    (cell, text) = (@cell_of(patch.place), patch.flower.name)
    if patch.bloom_on(@season.day()) is none or @pane.at(cell) is none { return none }

    column = (cell.column - text.size / 2).clamp(0, @pane.columns - text.size)
    outward = if patch.place.north > @season.hives().north { -1 } else { 1 }
    (
      Word { text, cell: Cell { column, row: cell.row + outward } },
      Word { text, cell: Cell { column, row: cell.row - outward } },
    )
  })
}

fn Chart.has_room_for(self, word: Word, others: [Word]) -> Bool {
  word.cells().all(cell => @pane.at(cell) is some(char) and not "⌂△☼✿×◇".char_list().has(char))
    and not others.any(other => word.touches(other))
}

fn expect_whole_words(map: Chart) {
  captions = map.captions()
  for caption in captions {
    expect caption.cells().filter_map(cell => map.pane.at(cell)) == caption.text.char_list()
  }

  // Any other word is a whole compass label or a whole name, where that belongs.
  captioned = captions.flat_map(caption => caption.cells())
  words = map.pane.words().filter(word => not word.cells().all(cell => captioned.has(cell)))
  (compass, sides) = (map.compass(), map.names())
  names = words.filter(word => not compass.has(word))
  for name in names {
    expect sides.any(((far, near)) => name == far or name == near)
    expect not captions.any(caption => name.touches(caption))
  }

  for (far, near) in sides {
    if names.has(far) { continue }
    expect not map.has_room_for(far, captions + names)
    expect names.has(near) or not map.has_room_for(near, captions + names)
  }

  for label in compass {
    expect words.has(label) == map.has_room_for(label, captions + names)
  }

  // Only a caption, or a symbol that comes before it in this order, may hide a symbol.
  for (cell, symbol) in map.symbols() {
    shown = map.pane.at(cell) else continue
    order = "⌂△☼✿×".char_list()
    expect captioned.has(cell) or (order.find(shown) is some(rank) and order[rank..].has(symbol))
  }
}

test "every word on the map is whole, hides no symbol, and shows if it has room" (
  level: Level,
  seed: u64,
  extra: (ExtraColumns, ExtraRows),
) {
  for map in charts_of_season(level, seed, extra) { expect_whole_words(map) }
}

test "the same goes for a find and a miss anywhere around the map's edges" {
  (flower, extra) = each((Flower.buckwheat, (0, 0)), (:lime, (1, 1)), (:poppy, (10, 1)))
  for east in -3200..=3200 by 200 {
    for north in -3000..=3000 by 200 {
      if max(east.abs(), north.abs()) < 2000 { continue }

      // This patch is fading on day 2, so dusk's map doesn't widen to take it in.
      patch = Patch { flower, place: Point { east, north }, first_day: 0 }
      var season = season_among(:orchard, [patch])
      for place in [patch.place, Point { east: -east, north }] { _ = season.mark(place) }
      season.end_day()
      season.start_next_day(none)
      expect_whole_words(Chart.by_day(season, chalk_at(4 * hour), extra))
      season.end_day()
      expect_whole_words(Chart.at_dusk(season, season.hives(), extra))
    }
  }
}

test "a name leaves no piece of a compass label, and the names that had room stay where they were" {
  player = clover_at_the_sun()
  expect player.map().words_on(17) == "210"
  words = player.map().words()
  for (text, column, row) in [("borage", 4, 7), ("poppy", 25, 7), ("borage", 17, 10)] {
    expect words.has(Word { text, cell: Cell { column, row } })
  }

  expect words.any(word => word.text == "clover")
}

test "a name slides in from the map's edge" {
  player = borage_at_the_sun()
  expect player.map().words_on(19) == "mustard borage"
}

test "a name keeps off dusk's legend" {
  var player =
    second_day(:orchard, 237, [(177, 1700), (6, 1650), (129, 1400), (327, 1650)], "mustard, 1.65")
  player.mark_all([(159, 1300), (111, 1350), (255, 1350)])
  expect player.press("ey").contains(" ···◇ toward new flowers")
}

test "a find isn't hidden by its neighbor's name" {
  var player = Game(:meadow, 176)
  for patch in player.patches()[..4].filter(patch => patch.flower is :borage | :lavender) {
    player.mark(patch.place)
  }

  expect player.press("ey").count("+10") == 2
  expect player.map_without_caption().count('✿') == 2
}

// Finds primroses at these places, on the smallest terminal.
fn finding_primroses(places: [(Int, Int)], keys: Str) -> Game {
  patches = places.map(((east, north)) => Patch {
    flower: :primrose,
    place: Point { east, north },
    first_day: 1,
  })

  var played = season_among(:moor, patches)
  for patch in patches { _ = played.mark(patch.place) }
  var player = Game.playing(played)
  _ = player.press(keys)
  player
}

// The compass's labels have no small letters.
fn names_on(map: Pane) -> List<Text> {
  map.words().map(word => word.text).filter(text => text != text.upper_ascii())
}

test "a name that would touch another is moved, or else left out" {
  keys = each("e", "e\r")
  row = [(-500, 1200), (500, 1200), (0, 1200), (100, -1200)]
  map = finding_primroses(row, keys).map_without_caption()
  expect names_on(map) == ["primrose", "primrose", "primrose"]
}

type Offset = Int where -900 <= it <= 900

// A real country keeps its patches apart, so the random seasons above are never this crowded.
test "names never run together, however crowded the map is" (offsets: [(Offset, Offset); 4]) {
  places: List<(Int, Int)> = offsets.map(((east, north)) => (east, 1000 + north / 2))
  for keys in ["e", "e\r"] {
    words = names_on(finding_primroses(places, keys).map_without_caption())
    expect not words.is_empty() and words.all(word => word == "primrose")
  }
}
