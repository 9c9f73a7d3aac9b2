// The four levels, each of which is one season.
import ./flowers { Day, Flower }
import ./geometry { Meters }

// - `degrees` and `percent` are the most that a run's angle and duration are off by.
// - `reach` is how near to a patch a marker has to be.
// - `markers` and `new_patches` are for each day.
// - `goal` is the jars of honey that win the season. src/balance.tests checks that it's fair.
pub table Level | title: Str | days: Day | degrees: Int | percent: Int | reach: Meters
    | markers: Size | new_patches: Size | goal: Int {
  meadow  | "Clover Meadow" | 2 | 8  | 8  | 350 | 3 | 2 | 50
  orchard | "Orchard Hills" | 3 | 14 | 12 | 300 | 4 | 3 | 100
  valley  | "Twin Valley"   | 3 | 20 | 16 | 275 | 4 | 3 | 110
  moor    | "Cloudy Moor"   | 4 | 26 | 20 | 250 | 4 | 3 | 150
}

// With fewer kinds, several patches of one kind bloom at once.
pub table flowers_of(level: Level) -> List<Flower> {
  :meadow  => [:clover, :mustard, :borage, :lavender, :marigold, :lime]
  :orchard => [:clover, :mustard, :borage, :lavender, :marigold, :lime, :poppy, :buckwheat, :primrose]
  :valley  => [:clover, :mustard, :borage, :poppy]
  :moor    => [:lavender, :marigold, :lime, :buckwheat, :primrose]
}
