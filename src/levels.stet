// The four levels, each of which is one season.
import ./daylight { Millis, hour }
import ./flowers { Day, Flower }
import ./geometry { Meters }

// - `degrees` and `percent` are the most that a run's angle and duration are off by.
// - `reach` is how near to a patch a marker has to be.
// - `markers` and `new_patches` are for each day.
// - `goal` is the jars of honey that win the season. src/balance.tests checks that it's fair.
pub table Level | title: Str | days: Day | degrees: Int | percent: Int | reach: Meters
    | markers: Size | new_patches: Size | goal: Int {
  meadow  | "Clover Meadow" | 2 | 8  | 8  | 350 | 3 | 2 | 50
  orchard | "Orchard Hills" | 3 | 14 | 12 | 300 | 4 | 3 | 100
  valley  | "Twin Valley"   | 3 | 20 | 16 | 275 | 4 | 3 | 110
  moor    | "Cloudy Moor"   | 4 | 26 | 20 | 250 | 4 | 3 | 150
}

// How much the game helps the player to allow for the sun. Each is less help than the one before.
// - `needle`: the aim is also drawn on the comb, as the run that a bee would make for it.
// - `readout`: the map gives the angle that a bee would dance for the aim.
// - `clear_sky`: the map shows the sun.
// - `clouds`: the sun is often hidden, and has to be worked out from the clock.
pub type Help = needle | readout | clear_sky | clouds

pub table help_on(level: Level) -> Help {
  :meadow  => :needle
  :orchard => :readout
  :valley  => :clear_sky
  :moor    => :clouds
}

// Under clouds, the sun shows for one hour in three. The bees always know where it is.
pub fn Level.shows_sun(self, time: Millis) -> Bool {
  help_on(self) is not :clouds or time % (3 * hour) < hour
}

// With fewer kinds, several patches of one kind bloom at once.
pub table flowers_of(level: Level) -> List<Flower> {
  :meadow  => [:clover, :mustard, :borage, :lavender, :marigold, :lime]
  :orchard => [:clover, :mustard, :borage, :lavender, :marigold, :lime, :poppy, :buckwheat, :primrose]
  :valley  => [:clover, :mustard, :borage, :poppy]
  :moor    => [:lavender, :marigold, :lime, :buckwheat, :primrose]
}
