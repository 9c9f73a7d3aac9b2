// The state of the interface, and what the player can do to it. It knows nothing about the screen.
import ./aim { Aim }
import ./colony { forager_count }
import ./geometry { Point }
import ./levels { Level }
import ./markers { Marker }
import ./season { Season }
import ./tracing { Tracing }

pub type App {
  pub readonly season: Season,
  pub readonly is_paused: Bool = false,
  pub readonly tracing: Tracing? = none,
  pub readonly aim: Aim = Aim {},
  // In the evening, 0 is to stay, and the rest count through the season's destinations.
  pub readonly choice: Size = 0,
}

pub fn App.new(level: Level, seed: u64) -> App { App { season: Season.new(level, seed) } }

pub fn App.tick(edit self) {
  if not @is_paused { @season.advance() }
}

pub fn App.toggle_pause(edit self) { @is_paused = not @is_paused }

pub fn App.wait_an_hour(edit self) { @season.wait_an_hour() }

// Does nothing if that bee isn't dancing, or if this dance is already being followed.
pub fn App.follow(edit self, bee: Size) {
  dance = @season.colony.dance_of(bee) else return
  if not @is_following(bee) { @tracing = Tracing { bee, dance, since: @season.colony.now } }
}

fn App.is_following(self, bee: Size) -> Bool {
  @tracing is some(current) and current.bee == bee and current.is_dancing(@season.colony.now)
}

// Follows the next dancer by number.
pub fn App.follow_next(edit self) {
  first = if @tracing is some(current) { current.bee + 1 } else { 0 }
  for step in 0..forager_count {
    bee = (first + step) % forager_count
    if @season.colony.dance_of(bee) is not none { return @follow(bee) }
  }
}

pub fn App.stop_following(edit self) { @tracing = none }

pub fn App.move_aim(edit self, degrees: Int, meters: Int) { @aim = @aim.moved(degrees, meters) }

// The advice line already says when the markers have run out.
pub fn App.place_marker(edit self) { _ = @season.mark(@aim.place(@season.hives())) }

pub fn App.take_back_marker(edit self) { _ = @season.take_back_marker() }

pub fn App.end_day(edit self) { @season.end_day() }

pub fn App.move_choice(edit self, step: Int) {
  @choice = (@choice + step).floor_mod(@season.destinations().size + 1)
}

fn App.chosen_marker(self) -> Marker? {
  if @choice == 0 { none } else { @season.destinations()[@choice - 1] }
}

pub fn App.chosen_place(self) -> Point { @chosen_marker()?.place else @season.hives() }

pub fn App.start_next_day(edit self) {
  // allow(slow-guard): it looks through a few markers, once a day.
  @season.start_next_day(@chosen_marker())
  (@tracing, @is_paused, @aim, @choice) = (none, false, Aim {}, 0)
}
