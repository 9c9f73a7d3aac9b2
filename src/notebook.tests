import random
import ./app { replace_notebook }
import ./dance { Dance, Visit }
import ./daylight { clock_text, sun_at }
import ./flowers { Patch }
import ./game { Game, down, escape, has_all, time_at }
import ./geometry { turn, turn_between }
import ./levels { Level }
import ./notebook_model { Model, Step, play_beside_model }
import ./palette
import ./scenes { aim_at_lime, season_over, three_pages }
import ./season { season_among }

test "a run is written down as it ends, and not a millisecond sooner, and only once" {
  var player = Game(:meadow, 7)
  _ = player.press("z1")
  dancer = player.followed() else panic("she's dancing")
  runs = dancer.dance.runs

  var notebook = Notebook.new()
  notebook.record(dancer, runs[0].end(), runs[1].end() - 1)
  expect notebook.pages.is_empty()
  for _ in 0..2 { notebook.record(dancer, runs[1].end() - 1, runs[1].end()) }
  expect notebook.pages.map(page => page.runs) == [copy runs[1..2]]
}

test "following a dance again brings its chalk back, without the runs that were missed" {
  var player = Game(:meadow, 7)
  player.wait_until(time_at(8))
  _ = player.press("6")
  player.wait_until(time_at(8, 8))
  _ = player.press(escape)
  player.wait_until(time_at(8, 23))
  expect player.press("6").contains(" 1.6 s")

  screen = player.press("z")
  expect screen.contains("she has gone") and screen.contains(" 6 clover ")
  expect screen.contains("  1.6 1.6 1.7 s") and player.app.notebook.pages.size == 1
}

test "her next dance gets a new page" {
  var player = Game(:meadow, 7)
  _ = player.press("zz2z")
  first = copy player.app.notebook.pages
  while player.app.season.colony.dance_of(1) is none { player.app.tick() }
  expect player.press("2").contains("no runs timed")

  _ = player.press("z")
  pages = player.app.notebook.pages
  expect pages.size == 2 and pages[..1] == first and pages[1].chalk().bee == 1
}

test "leaving the season discards the notebook" {
  var player = Game(:meadow, 7)
  _ = player.press("zz2z")
  expect player.app.notebook.pages.size == 1
  _ = player.press(each("qy", "ey\rey\r"))
  expect player.app.is_in_menu and player.app.notebook.pages.is_empty()
}

fn angles(runs: [Run]) -> List<Int> { runs.map(run => turn_between(0, run.angle)) }

test "with no pages, the notebook says so until the next key, and changes nothing else" {
  var player = Game(:meadow, 7)
  before = player.press("pz1z")
  advice = player.advice()
  after = player.press("n")
  expect player.advice().contains("no pages") and after == before.replace(advice, player.advice())
  expect player.followed()?.bee == 0 and player.press("n") == after
  expect player.press("[") == before
  expect player.press("nd").contains("aim 15°") and not player.screen().contains("no pages")
}

test "the notice that there are no pages goes when there is one" {
  var player = Game(:meadow, 7)
  expect player.press("zz2n").contains("no pages")
  expect not player.watch(4s).contains("no pages") and player.app.notebook.pages.size == 1
}

test "the notebook opens at the newest page, and turns as far as its ends" {
  var player = three_pages()
  last = player.screen()
  expect has_all(last, ["11:00", "page 3 of 3", " 4 lime ", " 1.4 1.5 1.4 1.5 1.4 1.5 1.5 s"])
  expect player.followed() is none and player.press("]") == last
  expect has_all(player.press("["), ["page 2 of 3", " 3 borage ", "  1.7 1.8 1.7 1.7 s"])

  first = player.press("[")
  expect has_all(first, ["page 1 of 3", " 2 lime ", "  1.3 1.4 1.3 s", "sun was", "120-124°"])
  expect angles(player.app.notebook.pages[0].runs) == [75, 80, 80]
  expect player.press("[") == first and player.press("]]") == last
}

test "n and Esc go back to the whole comb, and following a dancer closes the notebook" {
  for key in ["n", escape] {
    var player = three_pages()
    expect player.press(key).contains("runs err by") and player.open_page() is none
  }

  var player = three_pages()
  expect not player.press("\t").contains("page 3") and player.followed() is not none

  // A number whose bee isn't dancing follows nobody.
  away = [0, 1, 2, 3, 4, 5].first_where(bee => player.app.season.colony.dance_of(bee) is none)
  expect player.press("n{(away else panic("one is out")) + 1}").contains("page 3 of 3")
}

test "the clock runs while I read, and the runs that end then aren't written down" {
  var player = Game(:meadow, 7)
  player.wait_until(time_at(8))
  _ = player.press("6")
  player.wait_until(time_at(8, 8))
  _ = player.press("n")
  expect has_all(player.watch(6s), ["08:23", "page 1 of 1"])
  expect has_all(player.press("6zn"), ["page 1 of 1", " 6 clover ", "  1.6 1.6 1.7 s"])
  expect has_all(player.press("z"), ["10:23", "page 1 of 1"])
}

test "the aim falls on the dial by the open page's sun" {
  var player = three_pages()
  expect player.press(aim_at_lime).contains("198°, 1.40 km, +43 on")
  expect player.press("[[").contains("198°, 1.40 km, +76 on the dial")
}

test "each day has its own pages, and dusk closes the notebook" {
  var player = three_pages()
  dusk = player.press(each("ey", "zzzzzzz"))
  expect dusk.contains("Dusk on day 1") and player.press("n") == dusk
  expect player.press("\rn").contains("no pages")
  expect player.press("z\tzn").contains("page 1 of 1") and player.screen() == player.press("[")
}

test "answering no to a question leaves the notebook as it was" {
  var player = three_pages()
  page = player.screen()
  expect player.press("en") == page and player.press("q{escape}") == page
}

test "the line of keys offers the notebook, and fits" {
  var player = Game(:meadow, 7)
  for (keys, offer) in [("", "n notebook"), ("zz2z", "n notebook"), ("n", "[] turn  k pin")] {
    _ = player.press(keys)
    expect has_all(player.key_line(), [offer, "q leave"])
  }
}

fn angles_behind(player: Game) -> List<List<Int>> {
  player.app.sheet(player.open_page() else panic("a page is open")).behind
    .map(chalk => angles(chalk.runs))
}

test "other pinned pages are turned to the open page's sun" {
  var player = three_pages()
  pages = player.app.notebook.pages
  expect sun_at(pages[0].time()) == 122 and sun_at(pages[2].time()) == 155
  expect player.press("[[k").contains("pinned") and angles_behind(player).is_empty()

  screen = player.press("]]")
  expect not screen.contains("pinned") and screen.contains(" 1.4 1.5 1.4 1.5 1.4 1.5 1.5 s")
  expect player.app.chalk().map(chalk => angles(chalk.runs)) == [51, 40, 46, 38, 36, 40, 43]
  expect angles_behind(player) == [[40, 47, 49]]

  _ = player.press("k[[")
  expect player.app.chalk().map(chalk => angles(chalk.runs)) == [75, 80, 80]
  expect angles_behind(player) == [[79, 70, 78, 71, 71, 77, 82]]
}

test "a pin lasts until it's taken out or the day ends, and k does nothing without a page" {
  var player = three_pages()
  page = player.screen()
  expect player.press("knkn").contains("pinned") and player.press("k") == page
  _ = player.press("key\rz\tzn")
  expect not player.screen().contains("pinned") and angles_behind(player).is_empty()
}

test "a page that was seen under cloud never gives the sun" {
  var player = Game(:moor, each(1, 2, 7))
  player.wait_until(time_at(6, 30))
  _ = player.press("\t")
  player.wait_until(time_at(6, 55))
  expect has_all(player.press("nkn"), ["06:55", "runs err by"])
  _ = player.follow_new_dance(time_at(7))
  player.wait_until(time_at(8, 30))
  _ = player.press(escape)
  player.wait_until(time_at(9, 30))

  screen = player.press("n")
  page = player.app.notebook.pages[1]
  expect page.runs.all(run => time_at(7) <= run.start < time_at(9))
  expect has_all(screen, ["☼ sun 142°", "page 2 of 2", "seen at", clock_text(page.time())])
  expect angles_behind(player).size == 1 and screen.count("°") == 2  // The other is the aim's.
}

// Whether each of the three pages says "marked". This leaves the last one open.
fn pages_marked(edit player: Game) -> List<Bool> {
  ["[[", "]", "]"].map(keys => player.press(keys).contains("marked"))
}

test "a marker belongs to the open page, until it's taken back" {
  var player = three_pages()
  _ = player.press("{aim_at_lime} ")
  expect player.map_without_caption().symbols(['▲', '△']) == [('▲', palette.color_of(:lime))]
  expect pages_marked(edit player) == [false, false, true]
  _ = player.press("u")
  expect pages_marked(edit player) == [false, false, false]

  // A page stays marked while it has any.
  _ = player.press("  u")
  expect pages_marked(edit player) == [false, false, true]
  expect player.press("ey").contains("lime, in full bloom, 35 m off")
    and player.app.season.markers.reward() == 10
  expect has_all(player.press("{down}\rn"), ["day 2", "no pages"])
}

test "a marker belongs to the page of the dance in close-up, and others are plain" {
  var player = Game(:meadow, 7)

  // The second is placed before any of her runs has ended, and the third after she has gone.
  _ = player.press("pzz ww2 zww ")
  plain = ('△', palette.cream)
  expect player.map_without_caption().symbols(['▲', '△'])
    == [('▲', palette.color_of(:lime)), plain, plain]
  expect player.press("n").contains("marked") and not player.press("u").contains("marked")
}

test "a marker for buckwheat, which is nearly white, differs from a plain one by its shape" {
  buckwheat = Patch { flower: :buckwheat, place: Point { east: 1000, north: 0 }, first_day: 1 }
  var player = Game.playing(season_among(:moor, [buckwheat]))
  _ = player.follow_new_dance(0)
  _ = player.press("z {escape}")
  expect player.press("ww ").contains("▲ 2 left")
  expect player.map_without_caption().symbols(['▲', '△'])
    == [('△', palette.cream), ('▲', palette.color_of(:buckwheat))]
}

test "a marker finds a patch whatever its own pollen" {
  var player = three_pages()
  _ = player.press("[{aim_at_lime} ")
  expect player.map_without_caption().symbols(['▲', '△']) == [('▲', palette.color_of(:borage))]
  expect player.press("ey").contains("lime, in full bloom, 35 m off")
    and player.app.season.markers.reward() == 10
}

test "once the season is over, each page gives the truth, in place of the report" {
  var player = season_over()
  report = player.screen()
  expect report.contains("n notebook")
  first = player.press("n")
  expect has_all(first, ["page 1 of 3", "day 1:", " 2 lime ", "120-124°", "no marker"])
  expect not first.contains("Dusk") and player.press("[") == first
  expect has_all(player.press("]"), [
    "page 2 of 3",
    "day 1: the patch was at 278°, 1780 m",
    "no marker",
  ])

  last = player.press("]")
  expect has_all(last, ["page 3 of 3", "day 1: the patch was at 199°, 1425 m", "marker 35 m off"])
  expect has_all(last, ["perfect run +44", "marked", " 1.4 1.5 1.4 1.5 1.4 1.5 1.5 s"])
  expect player.press("]k") == last
    and not last.contains("pinned")
    and angles_behind(player).is_empty()
  expect player.press(each("n", escape)) == report and player.press("n") == first
}

test "looking back goes through every day, from that day's hives" {
  var player = three_pages()
  _ = player.press("{aim_at_lime} ey{down}\r")
  _ = player.follow_new_dance(0)
  _ = player.press("zn  w ")

  // The last dusk closes the page that was open.
  expect player.press(each("e", "z".repeat(11))).contains("Dusk on day 2")
  screen = player.press("n]]]")
  (hives, patch) =
    (player.app.season.hives(), player.app.notebook.pages[3].dancer.dance.visit.patch.place)
  nearest = min(hives.toward(0, 1000).distance_to(patch), hives.toward(0, 1250).distance_to(patch))
  expect has_all(screen, [
    "page 1 of 1",
    "day 2: the patch was at {hives.bearing_to(patch)}°, {hives.distance_to(patch)} m",
    "marker {nearest} m off",
  ])

  expect has_all(player.press("["), ["page 3 of 3", "day 1:"])
}

test "a season with no pages says so at its end" {
  var player = Game(:meadow, 7)
  expect has_all(player.press("ey\reyn"), ["no pages", "A lean season"])
  expect not player.press("\r\r").contains("no pages")
}

test "by day, a page looks the same wherever its patch is, and whatever runs I missed" {
  var player = three_pages(), other = three_pages()
  var notebook = copy other.app.notebook, rng = random.new(1)
  for edit page in notebook.pages {
    real = page.dancer.dance
    patch = Patch { ..real.visit.patch, place: Point { east: 300, north: 400 } }
    visit = Visit.of(patch, 1, real.visit.time) else panic("it's open")
    page.dancer.dance = Dance.new(visit, real.hives, real.level, real.runs[0].start, edit rng)
  }

  replace_notebook(edit other.app, notebook)
  for keys in ["k", "[ ", "k[", "dd]"] {
    expect player.press(keys) == other.press(keys) and player.frame().runs() == other.frame().runs()
  }
}

test "a day has any number of pages, and all of them can be pinned" {
  var player = Game(:moor, 7)
  while player.app.season.colony.now < time_at(17, 55) {
    player.app.follow_next()
    for _ in 0..5 { player.app.tick() }
  }

  count = player.app.notebook.pages.size
  expect count > 40 and player.press("n").contains("page {count} of {count}")
  expect has_all(player.press("k[".repeat(count)), ["page 1 of {count}", "pinned"])
  expect angles_behind(player).size == count - 1
}

// The compass bearing and the distance that each run gives, under this sun or else its own.
fn places(runs: [Run], sun: Angle? = none) -> List<(Angle, Size)> {
  runs.map(run => (turn(sun else sun_at(run.start), run.angle), run.duration))
}

fn expect_open_page(player: Game, model: Model, open: Size) {
  names = model.names()
  runs = model.runs_of(names[open])
  time = runs.sum(run => run.start) / runs.size
  sheet = player.app.sheet(open)
  expect names[open].day == model.season.day() and sheet.chalk.runs == runs

  others = player.app.pinned_pages.filter(index => index != open)
  expect others.all(index => names[index].day == model.season.day())
  expect sheet.behind.map(chalk => places(chalk.runs, sun_at(time)))
    == others.map(index => places(model.runs_of(names[index])))

  // The sun is given only if it showed as every run began.
  comb = player.comb().text()
  if runs.all(run => model.season.level().shows_sun(run.start)) {
    expect comb.contains("sun was")
  } else {
    expect not comb.contains("°") and comb.contains(clock_text(time))
  }
}

test "the notebook has what I watched, and pinned runs point where they did" (
  level: Level,
  seed: u64,
  steps: List<Step>,
) {
  play_beside_model(level, seed, steps, (player, model) => {
    expect player.app.notebook.pages.map(page => (page.day(), page.chalk().bee, page.chalk().runs))
      == model.names().map(name => (name.day, name.bee, model.runs_of(name)))
    if player.open_page() is some(open) { expect_open_page(player, model, open) }
  })
}
