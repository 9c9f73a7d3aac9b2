// A plain model of what the player watched, for random play to be compared with. It shares no code
// with the notebook.
import ./dance { Run }
import ./daylight
import ./flowers { Day }
import ./game { Game, down, escape }
import ./levels { Level }
import ./season { Season }

type Bee = Int where 0 <= it <= 5
type Ticks = Int where 1 <= it <= 150

pub type Step =
  | follow(Bee)
  | glance(Bee, Ticks)
  | watch(Ticks)
  | wait
  | escape
  | notebook
  | back
  | forward
  | pin
  | next_day

// A dance is known by its day, its bee and when it began.
pub data Name { day: Day, bee: Size, began: Size }
pub data Sighting { name: Name, run: Run }

// It has a season of its own, which it watches a tick at a time.
pub data Model { season: Season, following: Name? = none, seen: List<Sighting> = [] }

fn Model.name_of(self, bee: Size) -> Name? {
  Name { day: @season.day(), bee, began: (try @season.colony.dance_of(bee)).runs[0].start }
}

fn Model.watch(edit self, ticks: Size) {
  for _ in 0..ticks {
    before = @season.colony.now
    @season.advance()
    name = @following else continue
    if @name_of(name.bee) != name { continue }
    for run in (@season.colony.dance_of(name.bee) else panic("she's dancing")).runs {
      if before < run.start + run.duration <= @season.colony.now {
        @seen.push(Sighting { name, run })
      }
    }
  }
}

// The dances that have pages, in order.
pub fn Model.names(self) -> List<Name> {
  var names = List<Name>()
  for sighting in @seen { names.push_unique(sighting.name) }
  names
}

pub fn Model.runs_of(self, name: Name) -> List<Run> {
  @seen.filter(sighting => sighting.name == name).map(sighting => sighting.run)
}

fn take_step(edit player: Game, edit model: Model, step: Step) {
  match step {
    :follow(bee) => {
      _ = player.press("{bee + 1}")
      model.following = model.name_of(bee) else model.following
    }
    :glance(bee, ticks) => for part in [Step.follow(bee), :watch(ticks), :notebook, :pin] {
      if model.season.phase is :daytime { take_step(edit player, edit model, part) }
    }
    :watch(ticks) => {
      for _ in 0..ticks { player.app.tick() }
      model.watch(ticks)
    }
    :wait => {
      _ = player.press("z")
      model.watch(daylight.hour / daylight.tick)
    }
    :escape => {
      _ = player.press(escape)
      model.following = none
    }
    :notebook => {
      _ = player.press("n")
      if model.names().any(name => name.day == model.season.day()) { model.following = none }
    }
    :back => _ = player.press("[")
    :forward => _ = player.press("]")
    :pin => _ = player.press("k")
    :next_day => {
      _ = player.press(" ey")
      _ = model.season.mark(player.app.aim.place(model.season.hives()))
      model.season.end_day()
    }
  }
}

// Takes these steps in the game and in the model, and calls `check` after each.
pub fn play_beside_model(level: Level, seed: u64, steps: [Step], check: fn(Game, Model)) {
  var player = Game(level, seed), model = Model { season: Season.new(level, seed) }
  for step in [Step.watch(150)] + steps.first_items(40) {
    take_step(edit player, edit model, step)
    check(player, model)

    if model.season.phase is :over { return }
    if model.season.phase is :evening {
      _ = player.press("{down}\r")
      model.season.start_next_day(model.season.destinations().first())
      model.following = none
    }
  }
}
