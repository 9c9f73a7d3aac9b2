// What the player has seen of one dance. There's no patch in here, so nothing that's drawn from
// chalk can give one away.
import ./dance { Run }
import ./daylight { Millis, sun_at }
import ./flowers { Flower }
import ./geometry { Angle, turn }
import ./levels { Level }

pub data Chalk { bee: Size, pollen: Flower, runs: List<Run> = [] }

// The time that the chalk stands for, which is the average of its runs' starts.
pub fn Chalk.time(self) -> Millis? {
  if @runs.is_empty() { none } else { @runs.sum(run => run.start) / @runs.size }
}

// The sun's bearings as the first and the last runs began, if the player could see it then.
pub fn Chalk.suns_seen(self, level: Level) -> (Angle, Angle)? {
  (first, last) = (try @runs.first(), try @runs.last())
  if not (level.shows_sun(first.start) and level.shows_sun(last.start)) { return none }
  (sun_at(first.start), sun_at(last.start))
}

// The same runs, as she would have danced them at another time.
pub fn Chalk.turned_to(self, time: Millis) -> Chalk {
  runs = @runs.map(run => {
    Run { ..run, start: time, angle: turn(run.angle, sun_at(run.start) - sun_at(time)) }
  })

  Chalk { ..self, runs }
}

// All that's drawn on the dial for an open page. `behind` has the other pinned pages, turned to
// this one's sun.
pub data Sheet {
  chalk: Chalk,
  heading: Text,
  is_pinned: Bool,
  is_marked: Bool,
  behind: List<Chalk>,
}
