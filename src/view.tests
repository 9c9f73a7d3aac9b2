import ./game { Game, down, escape, has_all, left, right, time_at, up }
import ./geometry { Point, turn, turn_between }
import ./levels { Level }

test "the clock and the sun move, unless the game is paused" {
  var game = Game()
  expect game.screen().contains("06:00   ☼ sun 90°")
  expect game.watch(2s).contains("06:05   ☼ sun 91°")
  paused = game.press("p")
  expect game.watch(1s) == paused
  expect game.press("z").contains("07:05   ☼ sun 106°")
}

test "each dancer is numbered" {
  var game = Game()
  _ = game.press("z")
  comb = game.comb().text()
  for bee in 0..6 {
    expect comb.contains(" {bee + 1} ") == (game.app.season.colony.dance_of(bee) is not none)
  }
}

test "the day waits while the terminal is too small" {
  var game = Game()
  game.session.resize((79, 24))
  expect game.frame().text().contains("80 by 24")
  _ = game.watch(1s)
  expect game.app.season.colony.now == 0
}

test "a terminal that's a row too short says so, and q quits" {
  var game = Game()
  game.session.resize((80, 23))
  expect game.screen().trim() == "The bees need a terminal of 80 by 24. Enlarge it, or press q."
  _ = game.press("q")
  expect game.session.has_quit()
}

test "following a dancer times the runs that are seen, and keeps them after she has gone" {
  var game = Game()
  _ = game.press("\t")
  expect game.followed() is none

  _ = game.watch(12s)
  expect game.press("1").contains("no runs timed")
  dancer = game.followed() else panic("she's dancing by now")
  screen = game.watch(25s)
  expect screen.contains("she has gone") and screen.contains(dancer.dance.visit.patch.flower.name)

  seen = game.app.notebook.chalk_of(dancer).runs
  expect 0 < seen.size < dancer.dance.runs.size
  expect screen.contains("{sun_at(seen[0].start)}-{sun_at(seen[seen.size - 1].start)}°")
  expect screen.contains("{(F64(seen[0].duration) / 1000.0).to_fixed(1)} ")
  expect game.press(escape).contains("runs err by up to 8° and 8%")
}

const no_hurry = "Her chalk keeps in the notebook until dusk. Tab finds a dancer."

test "the advice says when nobody is dancing, when the game is paused, and how to follow" {
  var game = Game(:meadow, 7)
  expect game.screen().contains("06:00")
  expect game.advice()
    == "Nobody is dancing. The foragers are out, or no flowers are open in range."
  _ = game.press("p")
  expect game.advice() == "Paused. You can still aim and mark. Press p to go on."
  _ = game.press("zp")
  expect game.advice() == "Press a dancer's number to follow her. Its color shows her pollen."
}

test "the advice says when I caught no run of a dance" {
  var game = Game(:meadow, 7)
  screen = game.press("pz1zp")
  expect screen.contains("she has gone") and screen.contains("no runs timed")
  expect game.advice() == "You caught only the end of her dance. Tab finds another dancer."
}

test "on a page, the advice says what pinning does" {
  var game = Game(:meadow, 7)
  _ = game.press("pzz2znp")
  expect game.advice() == "Pin a page to see its runs on the others, turned to allow for the sun."
}

test "in close-up, each level has its own advice" {
  (level, words) = each(
    (Level.meadow, "Steer the blue + into the middle of her runs, and mark. a d w s move it fast."),
    (:orchard, "Judge her angle on the dial, and aim to match it. A second is a kilometer."),
    (:valley, "Add her angle to where the sun was. Each second of waggling is a kilometer."),
    (:moor, "The sun is at 90° at 06:00 and 180° at noon, and turns 15° an hour."),
  )

  var game = Game(level, 7)
  _ = game.press("pz\tp")
  expect game.advice() == words
}

test "once a dancer has gone, the advice doesn't hurry me" {
  var game = Game()
  screen = game.press("pz2zp")
  expect screen.contains("she has gone") and game.advice() == no_hurry
}

type Hours = Int where 1 <= it <= 9

test "the advice says that her chalk keeps just when she has left some, and it does keep" (
  level: Level,
  seed: u64,
  start: Hours,
) {
  var game = Game(level, seed)
  screen = game.press("{"z".repeat(start)}\tzz")
  chalk = game.app.chalk() else return
  has_left_chalk = screen.contains("she has gone") and not chalk.runs.is_empty()
  expect (game.advice() == no_hurry) == has_left_chalk
  if not has_left_chalk { return }

  _ = game.press(escape)
  game.wait_until(daylight.dusk - tick)
  _ = game.press("n")
  expect game.app.chalk() == chalk
}

test "Tab goes to the next dancer, and her own number doesn't wipe the chalk" {
  var game = Game()
  _ = game.watch(12s)
  _ = game.press("\t\t")
  expect game.followed()?.bee == 1
  before = game.watch(3s)
  expect game.press("2") == before
}

test "a marker goes where the aim is, and can be taken back" {
  var game = Game()
  expect game.press("ddddddd{left.repeat(5)}w{up}").contains("aim 90°, 1.30 km")
  _ = game.press(" ")
  map = game.map().text()
  expect game.app.season.markers.all.map(marker => marker.place) == [Point { east: 1300, north: 0 }]
  expect map.lines().any(line => line.cut_text("⌂").1?.contains("△") == true)
  expect map.contains("2 left")

  expect game.press("    ").contains("Every marker is out")
  expect game.press("u").contains("1 left")
}

test "after a move, the aim is measured from where the hives are now" {
  var game = Game()
  _ = game.press("dddddd ey{down}\r")
  expect game.app.season.hives() == Point { east: 1000, north: 0 }
  expect game.press("w ").contains("aim 0°, 1.25 km")
  expect game.app.season.todays_markers()[0].place == Point { east: 1000, north: 1250 }
}

test "dusk shows what the markers found, and the hives move to the one that's chosen" {
  var game = Game()
  patch = game.patches()[2]
  for _ in 0..2 { game.mark(patch.place) }
  screen = game.press("z1ey")
  expect screen.contains("{patch.flower.name}, just opening") and screen.contains("found already")
  for other in game.patches() {
    expect screen.contains(other.flower.name) == (other == patch)
  }

  expect not screen.contains("○")

  expect game.press(down).contains("▸ {patch.flower.name}")
  expect game.press("\r").contains("day 2 of 2   06:00") and game.followed() is none
  expect game.app.season.hives() == game.app.season.markers.all[0].place
}

test "the season ends with a verdict, and the patches that were missed" {
  var game = Game()
  screen = game.press("ey\rey")
  expect screen.contains("A lean season") and screen.contains("0 of 6 patches found")
  expect screen.count("○") == 7  // One is in the legend.
}

test "README.md's first find goes as it says, however late before 06:07 I pause" {
  var game = Game { app: App.new(7), session: ui.Session.new((80, 24)) }
  expect game.screen().contains("▸ Clover Meadow")
  _ = game.press("\r")
  game.wait_until(each(0..time_at(6, 7) / tick) * tick)
  expect game.press("pzzz").contains(" 6 ")
  expect has_all(game.press("6zz"), [
    "6 clover",
    "she has gone",
    "  1.7 1.6 1.6 1.7 1.7 1.6 1.6 1.6 s",
    "page's sun 142°",
  ])
  expect game.press("ddd{right.repeat(2)}ww{up.repeat(3)}")
    .contains("aim 51°, 1.65 km, -91 on the dial")
  _ = game.press(" ey")
  expect game.report().prose()[1] == "✿ clover, in full bloom, 29 m off +10"
}

test "a season can be won from the keyboard" {
  var game = Game()
  for patch in game.patches()[1..4] { game.mark(patch.place) }
  _ = game.press("e{down}{down}\r")
  for patch in game.patches()[4..] { game.mark(patch.place) }
  expect game.press("ey").contains("A good season!")
  expect game.press("\r").contains("▸ Orchard Hills")
  expect game.app.best_honey.get(:meadow) is some(jars)
    and game.screen().contains("best {jars} of 50")
}

test "the needle for one place turns as the sun moves" {
  var game = Game()
  expect game.press("zdddddddw\t").contains("aim 105°, 1.25 km, 0 on the dial")
  expect needle_column(game) == 20
  expect game.press("zzzzzz\t").contains("aim 105°, 1.25 km, -90 on the dial")
  expect needle_column(game) == 10
}

test "the needle for the right place stays on the chalk, however old that is" {
  var game = Game(:meadow, each(1, 2, 3))
  _ = game.watch(8s)
  _ = game.press("\tzzzz")
  dancer = game.followed() else panic("somebody was dancing")
  game.mark(dancer.dance.visit.patch.place)
  seen = game.app.notebook.chalk_of(dancer).runs
  needle = turn(0, game.app.aim_on_dial())

  // This allows for the level's error, and for the arrows' steps of 3 degrees.
  expect (seen.sum(run => turn_between(needle, run.angle)) / seen.size).abs() <= 8 + 3
}

// Looks for a + that isn't the sign of one of the dial's numbers.
fn needle_column(game: Game) -> Int? {
  comb = game.comb()
  comb.cells_with('+').first_where(cell => comb.at(cell.moved(1))?.is_digit() != true)?.column
}

test "later levels give less help" {
  var orchard = Game(:orchard), valley = Game(:valley)
  expect orchard.press("z\t").contains("on the dial") and needle_column(orchard) is none
  expect not valley.press("z\t").contains("on the dial")
}

test "clouds hide the sun from the header, the map and the chalk" {
  var game = Game(:moor)
  expect game.map().text().contains("☼")
  _ = game.press("z\t")
  screen = game.watch(6s)
  expect screen.contains("sun hidden") and not game.map().text().contains("☼")
  expect screen.contains("seen at") and not screen.contains("sun was")
  expect game.press("zz").contains("☼ sun 138°")
}

test "the clock stops for help and for questions" {
  for (key, title) in [("?", "How to read"), ("e", "End the day"), ("q", "Give up")] {
    var game = Game()
    expect game.press(key).contains(title)
    _ = game.watch(1s)
    expect not game.press(escape).contains(title) and game.app.season.colony.now == 0
  }
}

test "q closes the help, and doesn't ask about giving up" {
  var game = Game()
  day = game.screen()
  expect game.press("?").contains("How to read a dance")
  expect game.press("q") == day and not day.contains("Give up this season?")
}

test "giving up returns to the menu with no score, and the next country is new" {
  var game = Game()
  patches = game.patches()
  expect game.press("qy").contains("▸ Clover Meadow") and game.app.best_honey.is_empty()
  _ = game.press("\r")
  expect game.patches() != patches
  _ = game.press("qyq")
  expect game.session.has_quit()
}

test "the bounds that the player is told are the level's own" {
  level = each(Level.all)
  var game = Game(level)
  bounds = "err by up to {level.degrees}° and {level.percent}%"
  expect game.screen().contains(bounds)
  expect game.screen().contains("▲ {if level == :meadow { 3 } else { 4 }} left")

  _ = game.press("qy")
  menu_words = game.menu().prose().join(" ")
  expect menu_words.contains("{level.days} days to gather {level.goal} jars. Runs {bounds}.")
  expect menu_words.contains("within {level.reach} m")
}

test "each key moves the aim as far as the help says" {
  (key, reading) = each(
    (left, "357°, 1.00"),
    (right, "3°, 1.00"),
    (up, "0°, 1.05"),
    (down, "0°, 0.95"),
    ("a", "345°, 1.00"),
    ("d", "15°, 1.00"),
    ("w", "0°, 1.25"),
    ("s", "0°, 0.75"),
  )

  var game = Game()
  expect game.press(key).contains("aim {reading} km")
}

test "the seed that's shown at the end gives the same country again" {
  var game = Game(:meadow, 41)
  expect game.press("qy\rey\rey").contains("--seed 42")
  expect game.patches() == Game(:meadow, 42).patches()
  expect game.patches() == Season.new(:meadow, 42).colony.around.patches
}

test "the longest seed is shown in full" {
  var game = Game(:meadow, 18446744073709551615)
  expect game.press("ey\rey").contains("18446744073709551615")
}

test "the seed after the longest is 0, and q leaves a finished season with no question" {
  var game = Game(:meadow, 18446744073709551615)
  expect game.press("qy\rey\rey").contains("Replay it with --seed 0 ")
  screen = game.press("q")
  expect screen.contains("▸ Clover Meadow") and screen.contains("best 4 of 50")
  expect not screen.contains("Give up") and not game.session.has_quit()
}

test "the menu goes around from the first level to the last, and back" {
  var game = Game { app: App.new(1), session: ui.Session.new((80, 24)) }
  screen = game.press(up)
  expect screen.contains("▸ Cloudy Moor") and screen.contains("4 days to gather 150 jars")
  expect game.press(down).contains("▸ Clover Meadow")
}

test "the bees behind the menu never stop" {
  var app = App.new(1)
  for _ in 0..2 * daylight.dusk / tick { app.tick() }
  expect app.is_in_menu and app.is_clock_running()
}

type Columns = Int where 0 <= it <= 130
type Rows = Int where 0 <= it <= 40
type Step = key(u8) | wait | end_day | resize(Columns, Rows)

test "no keys or window sizes break the game" (level: Level, seed: u64, steps: List<Step>) {
  var game = Game(level, seed)
  for step in steps.first_items(40) {
    match step {
      :key(choice) => {
        events = game.session.active_events()
        if not events.is_empty() { game.session.send_event(events[choice % events.size]) }
      }
      :wait => game.session.advance(1s)
      :end_day => game.session.send_keys("z\t ey{down}\r")
      :resize(columns, rows) => game.session.resize((columns, rows))
    }

    _ = game.frame()
    expect 0 <= game.app.season.markers_left() <= game.app.season.level().markers
  }
}

test "nothing is cut short on the smallest screen" {
  var game = Game(each(Level.all), each(1, 2, 3))
  expect not game.press("?").contains("…") and not game.press("?").contains("…")
  for day in 1..=game.app.season.level().days {
    for keys in ["z", "n", "\t", "p", "pz", "n", "k u"] {
      expect not game.press(keys).contains("…")
    }

    // Finding the opening patches, and then one more, makes for the longest evening.
    for patch in game.patches().filter(patch => patch.first_day == day) { game.mark(patch.place) }
    game.mark(game.patches()[0].place)
    expect not game.press("ey").contains("…")
    if game.app.season.phase is :over {
      for keys in ["n", "]", "]]]"] { expect not game.press(keys).contains("…") }
    }

    expect not game.press("\r").contains("…")
  }
}

test "help explains the notebook, and all of it is on the smallest screen" {
  var game = Game()
  screen = game.press("?")
  for words in ["How to read", "gets a page", "the truth.", "n [ ] k", "Esc close", "╯"] {
    expect screen.contains(words)
  }
}
