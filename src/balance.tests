// Simulated players, who check that the levels' goals reward reading the dances.
import random { Rng }
import ./country { bloom_center, flight_range }
import ./dance { Dance }
import ./daylight { sun_at }
import ./geometry { Point, origin, turn, turn_between }
import ./levels { Level }
import ./season { Season }

// One who forgets the sun reads every dance as if it were still dawn. A veteran ignores the dances,
// but has learned where patches tend to grow.
type Player = perfect | reader | forgets_sun | guesser | veteran

const seasons = 40

// Averages the runs, with the slips of someone who does that by eye.
fn estimate(player: Player, dance: Dance, edit rng: Rng) -> Point {
  if player is :perfect { return dance.visit.patch.place }
  if player is :guesser {
    return dance.hives.toward(rng.below(360), rng.between(600, flight_range))
  }

  bearings = dance.runs.map(run => {
    turn(run.angle, sun_at(if player is :forgets_sun { 0 } else { run.start }))
  })

  mean_turn = bearings.sum(bearing => turn_between(bearings[0], bearing)) / bearings.size
  mean_duration = dance.runs.sum(run => run.duration) / dance.runs.size
  dance.hives.toward(
    turn(bearings[0], mean_turn + rng.between(-6, 6)),
    mean_duration + rng.between(-100, 100),
  )
}

// Looks over the dancers each hour, and marks one place that doesn't seem to be marked yet.
fn play_day(player: Player, edit game: Season, edit rng: Rng) {
  if player is :veteran { mark_likely_places(edit game, edit rng) }
  while game.phase is :daytime and game.markers_left() > 0 {
    game.wait_an_hour()
    places = game.colony.foragers.filter_map(activity => {
      if activity is :dancing(dance) { estimate(player, dance, edit rng) } else { none }
    })

    if places.first_where(place => not seems_marked(game, place)) is some(place) {
      _ = game.mark(place)
    }
  }

  game.end_day()
}

// Spaces the markers around where the day's new patches are scattered.
fn mark_likely_places(edit game: Season, edit rng: Rng) {
  center = bloom_center(game.spread, game.day())
  (first, distance) = if game.day() == 1 { (rng.below(360), 1500) } else { (game.spread, 1100) }
  count = game.markers_left()
  for index in 0..count {
    step = if game.day() == 1 { 360 * index / count } else { 180 * index / (count - 1) - 90 }
    place = center.toward(turn(first, step), distance)
    hives = game.hives()
    _ = game.mark(
      hives.toward(hives.bearing_to(place), min(hives.distance_to(place), flight_range))
    )
  }
}

fn seems_marked(game: Season, place: Point) -> Bool {
  game.markers.all.any(marker => {
    marker.outcome is :unchecked | :found(_) and marker.place.distance_to(place) < 500
  })
}

// Weighs tomorrow's known honey against keeping up with the bloom, as the beekeeper advises.
fn appeal(game: Season, place: Point) -> Int {
  game.forecast(place) - place.distance_to(game.next_bloom()) / 70
}

fn played(player: Player, level: Level, seed: u64) -> Season {
  var game = Season.new(level, seed), rng = random.new(seed + 1000)
  loop {
    play_day(player, edit game, edit rng)
    if game.phase is :over { return game }
    staying = appeal(game, game.hives())
    moves = game.destinations().filter(marker => appeal(game, marker.place) >= staying)
    game.start_next_day(moves.max_by(marker => appeal(game, marker.place)))
  }
}

fn wins(player: Player, level: Level) -> Int {
  List
    .filled_by(seasons, seed => played(player, level, u64(seed)))
    .count(game => { game.has_met_goal() })
}

test "reading the dances wins three seasons in four" {
  expect wins(:reader, each(Level.all)) >= seasons * 3 / 4
}

test "guessing, or forgetting that the sun moves, wins at most one season in ten" {
  expect wins(each(Player.guesser, Player.forgets_sun), each(Level.all)) <= seasons / 10
}

test "knowing where patches tend to grow wins at most one season in five" {
  expect wins(:veteran, each(Level.all)) <= seasons / 5
}

// Tries every move that the markers allow, and staying.
fn can_win(take game: Season, edit rng: Rng) -> Bool {
  play_day(:perfect, edit game, edit rng)
  if game.phase is :over { return game.has_met_goal() }

  (game.destinations().map(marker => some(marker)) + [none]).any(destination => {
    var next = copy game
    next.start_next_day(destination)
    can_win(next, edit rng)
  })
}

test "a perfect reader can win in every country" (level: Level, seed: u64) {
  var rng = random.new(seed)
  expect can_win(Season.new(level, seed), edit rng)
}
