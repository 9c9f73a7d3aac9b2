// Plays the game by its keys, for the tests of the screen. A Session runs the view with no
// terminal.
import extra/term_ui as ui
import extra/tui
import ./app { App, app_playing }
import ./daylight { Millis, dusk, tick }
import ./flowers { Patch }
import ./geometry { Angle, Point, turn_between }
import ./levels { Level }
import ./season { Season }
import ./view { show }

pub const up = "\x1b[A"
pub const down = "\x1b[B"
pub const right = "\x1b[C"
pub const left = "\x1b[D"

pub data Game { app: App, session: ui.Session }

pub fn Game.new(level: Level = :meadow, seed: u64 = 1) -> Game {
  var game = Game { app: App.new(seed), session: ui.Session.new((80, 24)) }
  _ = game.press(down.repeat(Int(level)) + "\r")
  game
}

pub fn Game.playing(take season: Season, size: (Int, Int) = (80, 24)) -> Game {
  Game { app: app_playing(season), session: ui.Session.new(size) }
}

pub fn Game.frame(edit self) -> tui.Frame {
  edit app = @app
  @session.render((edit provider) => with ui.View = edit provider { show(edit app) })
}

pub fn Game.screen(edit self) -> Text { @frame().text() }

// Each of these returns the screen afterward.
pub fn Game.press(edit self, keys: Str) -> Text {
  @session.send_keys(keys)
  @screen()
}

pub fn Game.watch(edit self, time: Duration) -> Text {
  for _ in 0..time.ms() / tick {
    @session.advance(Duration.from_ms(tick))
    _ = @screen()
  }

  @screen()
}

// Lets time pass without drawing it.
pub fn Game.wait_until(edit self, time: Millis) {
  require time < dusk

  while @app.season.colony.now < time { @app.tick() }
}

// Steers the aim as near to a place as the arrows go, and marks it.
pub fn Game.mark(edit self, place: Point) {
  hives = @app.season.hives()
  @mark_all([(hives.bearing_to(place), hives.distance_to(place))])
}

// The same for each of these bearings and distances.
pub fn Game.mark_all(edit self, aims: [(Angle, Int)]) {
  for (bearing, distance) in aims {
    turns = turn_between(@app.aim.bearing, bearing) / 3
    steps = (distance - @app.aim.distance) / 50
    _ = @press((if turns > 0 { right } else { left }).repeat(turns.abs()))
    _ = @press((if steps > 0 { up } else { down }).repeat(steps.abs()) + " ")
  }
}

// At dusk, takes the move whose line begins with these words, and pauses the next day.
pub fn Game.move_to(edit self, words: Str) {
  for _ in @app.season.destinations() {
    if @press(down).contains("▸ {words}") {
      _ = @press("\rp")
      return
    }
  }

  panic("there's no move to {words}")
}

pub fn Game.patches(self) -> List<Patch> { @app.season.colony.around.patches }

// The drawing that begins at this column: 0 for the comb, or 40 for the map.
pub fn half(screen: Str, column: Size) -> Text {
  var text = ""
  for line in screen.lines()[1..21] {
    for char in line.pad_end(80).char_list()[column..column + 40] { text.push_char(char) }
    text.add("\n")
  }

  text
}

// The screen as Esc would leave it. The game itself goes on as it was.
pub fn Game.frame_without_chalk(self) -> tui.Frame {
  var other = Game { app: @app, session: ui.Session.new((80, 24)) }
  other.app.step_back()
  other.frame()
}

pub fn Game.map_without_chalk(self) -> Text { half(@frame_without_chalk().text(), 40) }
