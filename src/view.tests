// A Session runs the view with no terminal.
import ./levels { Level }

type Game { app: App, session: ui.Session }

fn Game.new(level: Level = :meadow, seed: u64 = 1) -> Game {
  var game = Game { app: App.new(level, seed), session: ui.Session.new((80, 24)) }
  _ = game.screen()
  game
}

fn Game.screen(edit self) -> Text {
  edit app = @app
  @session.render((edit provider) => with ui.View = edit provider { show(edit app) }).text()
}

// Each of these returns the screen afterward.
fn Game.press(edit self, keys: Str) -> Text {
  @session.send_keys(keys)
  @screen()
}

fn Game.watch(edit self, time: Duration) -> Text {
  for _ in 0..time.ms() / tick {
    @session.advance(Duration.from_ms(tick))
    _ = @screen()
  }

  @screen()
}

test "the clock and the sun move, unless the game is paused" {
  var game = Game()
  expect game.screen().contains("06:00   ☼ sun 90°")
  expect game.watch(2s).contains("06:05   ☼ sun 91°")
  paused = game.press("p")
  expect game.watch(1s) == paused
  expect game.press("z").contains("07:05   ☼ sun 106°")
}

test "each dancer is numbered" {
  var game = Game()
  comb = game.press("z").lines()[1..21].join("\n")
  for bee in 0..6 {
    expect comb.contains(" {bee + 1} ") == (game.app.season.colony.dance_of(bee) is not none)
  }
}

test "the day waits while the terminal is too small" {
  var game = Game()
  game.session.resize((79, 24))
  expect game.screen().contains("80 by 24")
  _ = game.watch(1s)
  expect game.app.season.colony.now == 0
}

test "following a dancer times the runs that are seen, and keeps them after she has gone" {
  var game = Game()
  _ = game.press("\t")
  expect game.app.tracing is none

  _ = game.watch(12s)
  expect game.press("1").contains("no runs timed")
  tracing = game.app.tracing else panic("she's dancing by now")
  screen = game.watch(25s)
  expect screen.contains("she has gone") and screen.contains(tracing.dance.visit.patch.flower.name)

  seen = tracing.runs_seen(game.app.season.colony.now)
  expect 0 < seen.size < tracing.dance.runs.size
  expect screen.contains("{sun_at(seen[0].start)}-{sun_at(seen[seen.size - 1].start)}°")
  expect screen.contains("{(F64(seen[0].duration) / 1000.0).to_fixed(1)} ")
  expect game.press("\x1b").contains("runs err by up to 8° and 8%")
}

test "Tab goes to the next dancer, and her own number doesn't wipe the chalk" {
  var game = Game()
  _ = game.watch(12s)
  _ = game.press("\t\t")
  expect game.app.tracing?.bee == 1
  before = game.watch(3s)
  expect game.press("2") == before
}
