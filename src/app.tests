import ./flowers { Patch }
import ./geometry { origin }
import ./season { season_among }

pub fn app_playing(take season: Season) -> App {
  App { chosen_level: season.level(), season, is_in_menu: false, seed: 0 }
}

pub fn replace_notebook(edit app: App, take notebook: Notebook) { app.notebook = notebook }

// A season that's over, in a country where the hives stand among this many patches.
fn finished(level: Level, patches: Size) -> Season {
  patch = Patch { flower: :clover, place: origin, first_day: 1 }
  var played = season_among(level, List.filled(patches, patch))
  for _ in 1..level.days {
    played.end_day()
    played.start_next_day(none)
  }

  played.end_day()
  played
}

test "only a win suggests the next level, and there's none after the last" {
  for (level, patches, next) in [
    (Level.orchard, 0, Level.orchard),
    (:orchard, 9, :valley),
    (:moor, 9, :moor),
  ] {
    var app = app_playing(finished(level, patches))
    app.leave_season()
    expect app.chosen_level == next
  }
}
