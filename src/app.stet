// The state of the interface, and what the player can do to it. It knows nothing about the screen.
import ./levels { Level }
import ./season { Season }

pub type App { pub readonly season: Season, pub readonly is_paused: Bool = false }

pub fn App.new(level: Level, seed: u64) -> App { App { season: Season.new(level, seed) } }

pub fn App.tick(edit self) {
  if not @is_paused { @season.advance() }
}

pub fn App.toggle_pause(edit self) { @is_paused = not @is_paused }

pub fn App.wait_an_hour(edit self) { @season.wait_an_hour() }
