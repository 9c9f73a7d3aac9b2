// Reads the comb back from the screen. The claims stop at a dance's runs, and these are what the
// player has to go by. On the dial, "north" is up and a meter is a millisecond.
import extra/tui { Color }
import ./dance { Dance, Run }
import ./daylight { hour, sun_at }
import ./flowers { Patch }
import ./game { Game }
import ./geometry { Point, nearest, origin, turn, turn_between }
import ./levels { Level }
import ./ruler { Ruler }
import ./scenes { season_over, three_pages }
import ./season { season_among }

// On a terminal this large, a cell of the dial is about 30 ms wide and 60 ms high.
const large = (320, 84)
const within_a_cell = 45

const borage = Patch { flower: :borage, place: Point { east: 1200, north: 1200 }, first_day: 1 }

fn game_on(level: Level, size: (Int, Int) = large) -> Game {
  Game.playing(season_among(level, [borage]), size)
}

fn read_dial(player: Game) -> Ruler {
  comb = player.comb()
  Ruler.by_rings(comb, origin, comb.center, glyph => glyph.color == dial.color)
}

fn is_near_any(place: Point, others: [Point], distance: Int) -> Bool {
  others.any(other => place.distance_to(other) <= distance)
}

test "the dial has the sun at the top, and its numbers go clockwise" {
  var player = game_on(:valley)
  _ = player.press("z\t")
  comb = read_dial(player)
  expect comb.lie_toward(comb.places(glyph => glyph.char == '☼'), 0)
  for degrees in [30, 60, 90, 120, 150] {
    expect comb.lie_toward(comb.labels("+{degrees}"), degrees)
    expect comb.lie_toward(comb.labels("-{degrees}"), -degrees)
  }
}

test "each run is chalked at its own angle and length, and timed" {
  var player = game_on(each(Level.valley, Level.moor))
  dance = player.follow_new_dance(each(0, 5, 10) * hour, by_bee: 0)
  player.wait_until(dance.end)
  comb = read_dial(player)

  // A small ring marks the end of each run.
  tips = dance.runs.map(run => origin.toward(run.angle, run.duration))
  rings = comb.dots(palette.color_of(:borage))
  expect are_ringed(tips, rings)

  lines = dance.runs.flat_map(run => {
    List.filled_by(51, step => origin.toward(run.angle, run.duration * step / 50))
  })

  chalked = comb.dots(fresh_chalk.color)
  expect chalked.all(dot => is_near_any(dot, lines, within_a_cell))
  expect lines.all(place => is_near_any(place, chalked + rings, 2 * within_a_cell))

  stopwatch = player.stopwatch()
  expect stopwatch.size == dance.runs.size
  for index, run in dance.runs {
    expect (nearest(1000.0 * stopwatch[index]) - run.duration).abs() <= 50
  }
}

fn middle_of(places: [Point]) -> Point {
  Point {
    east: places.sum(place => place.east) / places.size,
    north: places.sum(place => place.north) / places.size,
  }
}

// Finds the first forager as each of her runs begins and ends, and checks the way that she went.
fn expect_her_runs(edit player: Game, dance: Dance, find_her: fn(Ruler) -> Point) {
  for run in dance.runs {
    // She's in the middle of a waggle every 100 ms.
    ends = [run.start.round_up(100), (run.end() - 100).round_up(100)].map(time => {
      player.wait_until(time)
      find_her(Ruler {
        pane: player.comb(),
        hives: origin,
        center: Spot { x: 0.0, y: 0.0 },
        scale: 10.0,
      })
    })

    expect ends[0].distance_to(ends[1]) > 200
    expect turn_between(run.angle, ends[0].bearing_to(ends[1])).abs() <= 5
  }
}

test "a dancer who is followed walks each run while it lasts" {
  var player = game_on(:valley)
  dance = player.follow_new_dance(0, by_bee: 0)
  expect_her_runs(edit player, dance, comb => middle_of(comb.dots(palette.cream)))
}

test "a dancer in the crowd walks her runs too, beside a number in her pollen's color" {
  var player = game_on(:valley)
  dance = player.wait_for_dance(0, by_bee: 0).dance
  tags = player.comb().glyphs.filter(glyph => glyph.char == '1')
  expect tags[0].color == palette.color_of(:borage)

  // She dances in the top left.
  expect_her_runs(edit player, dance, comb => {
    middle_of(comb.dots(palette.cream).filter(dot => dot.east < 1100 and dot.north > -1400))
  })
}

// Works out a place as a player would, from the chalk and the words beside it.
fn read_from_screen(player: Game, pollen: Color) -> Point {
  suns = player.comb().last_line().cut_text("°").0.split('-').filter_map(word => word.to_int())
  seconds = player.stopwatch()
  angle = origin.bearing_to(middle_of(read_dial(player).dots(pollen)))
  origin.toward(turn(suns.sum() / 2, angle), nearest(1000.0 * seconds.sum() / F64(seconds.size)))
}

test "a patch can be found from nothing but the screen, at any hour" {
  var player = Game(:valley, each(1, 2, 3))
  _ = player.press("z".repeat(each(0, 5, 10)))
  colony = player.app.season.colony
  bee = [0, 1, 2, 3, 4, 5].first_where(bee => colony.dance_of(bee) is none) else 0
  dance = player.follow_new_dance(colony.now, by_bee: bee)
  while player.app.season.colony.now < dance.end { player.app.tick() }

  player.mark(read_from_screen(player, palette.color_of(dance.visit.patch.flower)))
  _ = player.press("ey")
  expect player.app.season.markers.has_found(dance.visit.patch)
}

test "a run is chalked if it ends while she's being followed, and not before it ends" {
  var player = game_on(:valley, (80, 24))
  runs = player.wait_for_dance(0, by_bee: 0).dance.runs
  player.wait_until(runs[1].start + 500)
  _ = player.press("1")
  dancer = player.followed() else panic("she's dancing")
  player.wait_until(runs[1].end() - daylight.tick)
  expect player.app.notebook.pages.is_empty()
  player.wait_until(runs[1].end())
  expect player.app.chalk()?.runs == runs[1..2]
  player.wait_until(dancer.dance.end)
  expect player.app.chalk()?.runs == runs[1..]
}

test "chalk that was drawn as the clouds came over keeps its time, and doesn't give away the sun" {
  var player = Game.playing(season_among(:moor, [Patch { ..borage, first_day: 0 }]))
  dance = player.wait_for_dance(0, by_bee: 0).dance
  last = dance.runs[dance.runs.size - 1]
  expect dance.runs[0].start < hour < last.start

  _ = player.press("1zzzz")
  comb = player.comb()
  average = dance.runs.sum(run => run.start) / dance.runs.size
  expect comb.text().contains("seen at") and not comb.text().contains("sun was")
  expect comb.last_line().starts_with(clock_text(average))
}

// Whether there are dots around each of these tips, and nowhere else.
fn are_ringed(tips: [Point], dots: [Point]) -> Bool {
  tips.all(tip => is_near_any(tip, dots, 50 + within_a_cell))
    and dots.all(dot => is_near_any(dot, tips, 50 + within_a_cell))
}

fn tips_at(angles: [Int], runs: [Run]) -> List<Point> {
  List.filled_by(runs.size, i => origin.toward(turn(0, angles[i]), runs[i].duration))
}

test "pinned pages are drawn fainter, turned, and with tips in their own pollen's color" {
  var player = three_pages(large)
  pages = copy player.app.notebook.pages
  (lime, blue) = (palette.color_of(:lime), palette.color_of(:borage))
  expect read_dial(player).dots(pinned_chalk.color).is_empty()

  _ = player.press("k[k[k")
  comb = read_dial(player)
  own = tips_at([75, 80, 80], pages[0].chalk().runs)
  third = tips_at([79, 70, 78, 71, 71, 77, 82], pages[2].chalk().runs)
  runs = pages[1].chalk().runs
  second = tips_at(runs.map(run => run.angle + sun_at(run.start) - 122), runs)
  expect are_ringed(
    own,
    comb.places(glyph => glyph.is_dots() and glyph.color == lime and not glyph.is_dim),
  )
  expect are_ringed(own + third, comb.dots(lime)) and are_ringed(second, comb.dots(blue))
  expect comb.pane.glyphs.all(
    glyph => glyph.is_dim or (glyph.color != blue and glyph.color != pinned_chalk.color)
  )
  expect second.all(
    tip => is_near_any(middle_of([origin, tip]), comb.dots(pinned_chalk.color), within_a_cell)
  )

  // They aren't drawn in close-up.
  _ = player.press("\t")
  expect read_dial(player).dots(pinned_chalk.color).is_empty()
}

test "looking back, the dial shows the perfect run" {
  var player = season_over((80, 24))
  _ = player.press("n]]")
  tips = read_dial(player).places(glyph => glyph.char == '+' and glyph.color == palette.sky)
  expect tips.size == 1 and tips[0].distance_to(origin.toward(44, 1425)) <= 160  // That's a cell.
}
