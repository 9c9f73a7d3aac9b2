// Plays at random, and compares the notebook with a plain model of what the player watched.
import ./dance { Run }
import ./daylight { clock_text, sun_at }
import ./flowers { Day }
import ./game { Game, down, escape }
import ./geometry { Angle, turn }
import ./levels { Level }
import ./season { Season }

type Bee = Int where 0 <= it <= 5
type Ticks = Int where 1 <= it <= 150

type Step =
  | follow(Bee)
  | glance(Bee, Ticks)
  | watch(Ticks)
  | wait
  | escape
  | notebook
  | back
  | forward
  | pin
  | next_day

// A dance is known by its day, its bee and when it began.
data Name { day: Day, bee: Size, began: Size }
data Sighting { name: Name, run: Run }

// It has a season of its own, which it watches a tick at a time.
data Model { season: Season, following: Name? = none, seen: List<Sighting> = [] }

fn Model.name_of(self, bee: Size) -> Name? {
  Name { day: @season.day(), bee, began: (try @season.colony.dance_of(bee)).runs[0].start }
}

fn Model.watch(edit self, ticks: Size) {
  for _ in 0..ticks {
    before = @season.colony.now
    @season.advance()
    name = @following else continue
    if @name_of(name.bee) != name { continue }
    for run in (@season.colony.dance_of(name.bee) else panic("she's dancing")).runs {
      if before < run.start + run.duration <= @season.colony.now {
        @seen.push(Sighting { name, run })
      }
    }
  }
}

// The dances that have pages, in order.
fn Model.names(self) -> List<Name> {
  var names = List<Name>()
  for sighting in @seen { names.push_unique(sighting.name) }
  names
}

fn Model.runs_of(self, name: Name) -> List<Run> {
  @seen.filter(sighting => sighting.name == name).map(sighting => sighting.run)
}

fn take_step(edit player: Game, edit model: Model, step: Step) {
  match step {
    :follow(bee) => {
      _ = player.press("{bee + 1}")
      model.following = model.name_of(bee) else model.following
    }
    :glance(bee, ticks) => for part in [Step.follow(bee), :watch(ticks), :notebook, :pin] {
      if model.season.phase is :daytime { take_step(edit player, edit model, part) }
    }
    :watch(ticks) => {
      for _ in 0..ticks { player.app.tick() }
      model.watch(ticks)
    }
    :wait => {
      _ = player.press("z")
      model.watch(daylight.hour / daylight.tick)
    }
    :escape => {
      _ = player.press(escape)
      model.following = none
    }
    :notebook => {
      _ = player.press("n")
      if model.names().any(name => name.day == model.season.day()) { model.following = none }
    }
    :back => _ = player.press("[")
    :forward => _ = player.press("]")
    :pin => _ = player.press("k")
    :next_day => {
      _ = player.press(" ey")
      _ = model.season.mark(player.app.aim.place(model.season.hives()))
      model.season.end_day()
    }
  }
}

// The compass bearing and the distance that each run gives, under this sun or else its own.
fn places(runs: [Run], sun: Angle? = none) -> List<(Angle, Size)> {
  runs.map(run => (turn(sun else sun_at(run.start), run.angle), run.duration))
}

fn expect_open_page(player: Game, model: Model, open: Size) {
  names = model.names()
  runs = model.runs_of(names[open])
  time = runs.sum(run => run.start) / runs.size
  sheet = player.app.sheet() else panic("a page is open")
  expect names[open].day == model.season.day() and sheet.chalk.runs == runs

  others = player.app.pinned_pages.filter(index => index != open)
  expect others.all(index => names[index].day == model.season.day())
  expect sheet.behind.map(chalk => places(chalk.runs, sun_at(time)))
    == others.map(index => places(model.runs_of(names[index])))

  // The sun is given only if it showed as every run began.
  comb = player.comb().text()
  if runs.all(run => model.season.level().shows_sun(run.start)) {
    expect comb.contains("sun was")
  } else {
    expect not comb.contains("°") and comb.contains(clock_text(time))
  }
}

// The map has the sun of the page that's open or in close-up, or else the present one, if it
// showed.
fn expect_map_sun(player: Game, model: Model) {
  name = player.app.open_page.map(open => model.names()[open]) else model.following
  runs = name.map(dance => model.runs_of(dance)) else []
  time = if runs.is_empty() {
    model.season.colony.now
  } else {
    runs.sum(run => run.start) / runs.size
  }

  showed = model.season.level() != :moor or [6, 9, 12, 15].has(daylight.hour_of(time))

  map = player.map().text()
  expect map.count("☼") == if showed { 1 } else { 0 }
  if showed and not runs.is_empty() {
    expect map.contains("page's sun {sun_at(time)}°")
  } else {
    expect not map.contains("page's sun")
  }
}

test "the notebook has what I watched, and pinned runs point where they did" (
  level: Level,
  seed: u64,
  steps: List<Step>,
) {
  var player = Game(level, seed), model = Model { season: Season.new(level, seed) }
  for step in [Step.watch(150)] + steps.first_items(40) {
    take_step(edit player, edit model, step)
    expect player.app.notebook.pages.map(page => (page.day(), page.chalk().bee, page.chalk().runs))
      == model.names().map(name => (name.day, name.bee, model.runs_of(name)))
    if player.app.open_page is some(open) { expect_open_page(player, model, open) }
    if model.season.phase is :daytime { expect_map_sun(player, model) }

    if model.season.phase is :over { return }
    if model.season.phase is :evening {
      _ = player.press("{down}\r")
      model.season.start_next_day(model.season.destinations().first())
      model.following = none
    }
  }
}
