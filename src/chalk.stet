// What the player has seen of one dance. There's no patch in here, so nothing that's drawn from
// chalk can give one away.
import ./dance { Run }
import ./daylight { Millis, sun_at }
import ./flowers { Flower }
import ./geometry { Angle }
import ./levels { Level }

pub data Chalk { bee: Size, pollen: Flower, runs: List<Run> = [] }

// The time that the chalk stands for, which is the average of its runs' starts.
pub fn Chalk.time(self) -> Millis? {
  if @runs.is_empty() { none } else { @runs.sum(run => run.start) / @runs.size }
}

// The sun's bearings as the first and the last runs began, if the player could see it then.
pub fn Chalk.suns_seen(self, level: Level) -> (Angle, Angle)? {
  (first, last) = (try @runs.first(), try @runs.last())
  if not (level.shows_sun(first.start) and level.shows_sun(last.start)) { return none }
  (sun_at(first.start), sun_at(last.start))
}
