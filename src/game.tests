// Plays the game by its keys, and finds the parts of its screen. A Session runs the view with no
// terminal.
import extra/term_ui as ui
import extra/tui
import ./app { App, app_playing }
import ./colony { forager_count }
import ./dance { Dance }
import ./dancer { Dancer }
import ./daylight { Millis, dusk, hour, minute, tick }
import ./flowers { Patch }
import ./geometry { Angle, Point, turn_between }
import ./levels { Level }
import ./pane { Cell, Pane }
import ./season { Season }
import ./view { show }

pub const up = "\x1b[A"
pub const down = "\x1b[B"
pub const right = "\x1b[C"
pub const left = "\x1b[D"
pub const escape = "\x1b"

// A distance that the bees fly, and that the aim reaches.
pub type Flight = Int where 200 <= it <= 2000

pub fn time_at(hours: Int, minutes: Int = 0) -> Millis { (hours - 6) * hour + minutes * minute }

pub fn has_all(screen: Str, texts: [Str]) -> Bool { texts.all(text => screen.contains(text)) }

pub data Game { app: App, session: ui.Session }

pub fn Game.new(level: Level = :meadow, seed: u64 = 1) -> Game {
  var game = Game { app: App.new(seed), session: ui.Session.new((80, 24)) }
  _ = game.press(down.repeat(Int(level)) + "\r")
  game
}

pub fn Game.playing(take season: Season, size: (Int, Int) = (80, 24)) -> Game {
  Game { app: app_playing(season), session: ui.Session.new(size) }
}

// Handles whatever keys and time are waiting, and draws the screen.
pub fn Game.frame(edit self) -> tui.Frame {
  edit app = @app
  @session.render((edit provider) => with ui.View = edit provider { show(edit app) })
}

// Draws a copy, so that looking changes nothing.
fn Game.look(self) -> tui.Frame {
  var other = copy self
  other.frame()
}

pub fn Game.screen(self) -> Text { @look().text() }

// Each of these returns the screen afterward.
pub fn Game.press(edit self, keys: Str) -> Text {
  @session.send_keys(keys)
  @frame().text()
}

pub fn Game.watch(edit self, time: Duration) -> Text {
  for _ in 0..time.ms() / tick {
    @session.advance(Duration.from_ms(tick))
    _ = @frame()
  }

  @screen()
}

// Lets time pass without drawing it.
pub fn Game.wait_until(edit self, time: Millis) {
  require time < dusk

  while @app.season.colony.now < time { @app.tick() }
}

// Waits for a dance to begin, at this time or later. It's this bee's, or else anyone's.
pub fn Game.wait_for_dance(edit self, time: Millis, by_bee: Size? = none) -> Dancer {
  for now in time..dusk by tick {
    @wait_until(now)
    for bee in 0..forager_count {
      dance = @app.season.colony.dance_of(bee) else continue
      if dance.runs[0].start == now and bee == (by_bee else bee) { return Dancer { bee, dance } }
    }
  }

  panic("nobody danced")
}

// The same, and follows her from her first run.
pub fn Game.follow_new_dance(edit self, time: Millis, by_bee: Size? = none) -> Dance {
  dancer = @wait_for_dance(time, by_bee)
  _ = @press("{dancer.bee + 1}")
  dancer.dance
}

// Steers the aim as near to a place as the arrows go, and marks it.
pub fn Game.mark(edit self, place: Point) {
  hives = @app.season.hives()
  @mark_all([(hives.bearing_to(place), hives.distance_to(place))])
}

// The same for each of these bearings and distances.
pub fn Game.mark_all(edit self, aims: [(Angle, Int)]) {
  for (bearing, distance) in aims {
    turns = turn_between(@app.aim.bearing, bearing) / 3
    steps = (distance - @app.aim.distance) / 50
    _ = @press((if turns > 0 { right } else { left }).repeat(turns.abs()))
    _ = @press((if steps > 0 { up } else { down }).repeat(steps.abs()) + " ")
  }
}

// At dusk, takes the move whose line begins with these words, and pauses the next day.
pub fn Game.move_to(edit self, words: Str) {
  for _ in @app.season.destinations() {
    if @press(down).contains("▸ {words}") {
      _ = @press("\rp")
      return
    }
  }

  panic("there's no move to {words}")
}

pub fn Game.patches(self) -> List<Patch> { @app.season.colony.around.patches }

pub fn Game.followed(self) -> Dancer? {
  if @app.showing is :close_up(dancer) { dancer } else { none }
}

pub fn Game.open_page(self) -> Size? {
  if @app.showing is :page(open) { open } else { none }
}

// The game as Esc would leave it. This one goes on as it was.
pub fn Game.without_chalk(self) -> Game {
  var other = copy self
  other.app.step_back()
  other
}

// The same game on another terminal.
pub fn Game.resized(self, size: (Int, Int)) -> Game {
  var other = copy self
  other.session.resize(size)
  other
}

// Where each part is. A season's screen has the header at its top and the keys at its
// foot. By day the advice is above the keys, and each drawing has a line of readings below it.
const header_rows = 1
const key_rows = 1
const advice_rows = 1
const reading_rows = 1
const rows_below_by_day = reading_rows + advice_rows + key_rows

// From dusk on, the report is on the left. A page takes its place, inside a margin and above its
// readings and its answer.
const report_columns = 43
const page_margin = 1
const answer_rows = 3

const menu_columns = 40

// The whole comb, a close-up or a page.
pub fn Game.comb(self) -> Pane {
  frame = @look()
  if @app.season.phase is :daytime {
    return Pane(frame, right: map_columns(frame), top: header_rows, bottom: rows_below_by_day)
  }

  Pane(
    frame,
    left: page_margin,
    right: frame.columns - report_columns + page_margin,
    top: header_rows,
    bottom: reading_rows + answer_rows + key_rows,
  )
}

pub fn Game.map(self) -> Pane {
  frame = @look()
  if @app.season.phase is :daytime {
    Pane(
      frame,
      left: frame.columns - map_columns(frame),
      top: header_rows,
      bottom: rows_below_by_day,
    )
  } else {
    Pane(frame, left: report_columns, top: header_rows, bottom: key_rows)
  }
}

// The caption has symbols of its own. By day it's the count of markers left, and from dusk on it's
// the legend, which has the last row.
pub fn Game.map_without_caption(self) -> Pane {
  var map = @map()
  if @app.season.phase is :daytime {
    caption = "▲ {@app.season.markers_left()} left"
    map.erase(map.find(caption).first() else panic("the count is whole"), caption.char_count())
  } else {
    map.erase(Cell { column: 0, row: map.rows - 1 }, map.columns)
  }

  map
}

// By day, the map has half of the screen, and any odd column.
fn map_columns(frame: tui.Frame) -> Size { frame.columns.ceil_div(2) }

pub fn Game.report(self) -> Pane {
  frame = @look()
  Pane(frame, right: frame.columns - report_columns, top: header_rows, bottom: key_rows)
}

pub fn Game.menu(self) -> Pane {
  frame = @look()
  Pane(frame, left: frame.columns - menu_columns, bottom: key_rows)
}

pub fn Game.key_line(self) -> Text { Pane(@look()).last_line().trim() }
pub fn Game.advice(self) -> Text { Pane(@look(), bottom: key_rows).last_line().trim() }

// The seconds that are listed below the dial, by day.
pub fn Game.stopwatch(self) -> List<F64> {
  frame = @look()
  readings = Pane(frame, right: map_columns(frame), bottom: advice_rows + key_rows).last_line()
  readings.words().filter_map(word => word.to_float())
}

test "the comb and the map are found whole, on a terminal of any shape" {
  var player = Game()
  player.session.resize((each(80, 81, 200), each(24, 25)))
  _ = player.press("zz2zn")
  expect player.comb().line(0).starts_with(" 2 ") and player.comb().line(0).ends_with("1 of 1")
  expect player.comb().last_line().contains("°")
  expect player.map().line(0).ends_with("left ") and player.map().last_line().ends_with("°")
  expect player.comb().columns + player.map().columns == player.frame().columns

  _ = player.press("ey\reyn")
  expect player.comb().line(0).starts_with(" 2 ") and player.comb().line(0).ends_with("1 of 1")
  expect player.comb().last_line().contains("°")
    and player.map().last_line().starts_with(" ✿ found")
}
