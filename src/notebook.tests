import ./daylight { hour, minute }
import ./game { Game }

const escape = "\x1b"

fn at(hours: Int, minutes: Int = 0) -> Millis { (hours - 6) * hour + minutes * minute }

test "a run is written down as it ends, and not a millisecond sooner, and only once" {
  var player = Game(:meadow, 7)
  _ = player.press("z1")
  tracing = player.app.tracing else panic("she's dancing")
  runs = tracing.dance.runs

  var notebook = Notebook.new()
  notebook.record(tracing, runs[0].end(), runs[1].end() - 1)
  expect notebook.pages.is_empty()
  for _ in 0..2 { notebook.record(tracing, runs[1].end() - 1, runs[1].end()) }
  expect notebook.pages.map(page => page.runs) == [copy runs[1..2]]
}

test "following a dance again brings its chalk back, without the runs that were missed" {
  var player = Game(:meadow, 7)
  player.wait_until(at(8))
  _ = player.press("6")
  player.wait_until(at(8, 8))
  _ = player.press(escape)
  player.wait_until(at(8, 23))
  expect player.press("6").contains(" 1.6 s")

  screen = player.press("z")
  expect screen.contains("she has gone") and screen.contains(" 6 clover ")
  expect screen.contains("  1.6 1.6 1.7 s") and player.app.notebook.pages.size == 1
}

test "her next dance gets a new page" {
  var player = Game(:meadow, 7)
  _ = player.press("zz2z")
  first = copy player.app.notebook.pages
  while player.app.season.colony.dance_of(1) is none { player.app.tick() }
  expect player.press("2").contains("no runs timed")

  _ = player.press("z")
  pages = player.app.notebook.pages
  expect pages.size == 2 and pages[..1] == first and pages[1].chalk().bee == 1
}

test "leaving the season discards the notebook" {
  var player = Game(:meadow, 7)
  _ = player.press("zz2z")
  expect player.app.notebook.pages.size == 1
  _ = player.press(each("qy", "ey\rey\r"))
  expect player.app.is_in_menu and player.app.notebook.pages.is_empty()
}
