// What the player has seen of one dance. There's no patch in here, so nothing that's drawn from
// chalk can give one away.
import ./dance { Run }
import ./daylight { Millis, hour_of, sun_at }
import ./flowers { Flower }
import ./geometry { Angle, turn }
import ./levels { Level }

pub data Chalk { bee: Size, pollen: Flower, runs: List<Run> = [] }

// The time that the chalk stands for, which is the average of its runs' starts.
pub fn Chalk.time(self) -> Millis? {
  if @runs.is_empty() { none } else { @runs.sum(run => run.start) / @runs.size }
}

// The sun's bearings as the first and the last runs began, if the player could see it then.
pub fn Chalk.suns_seen(self, level: Level) -> (Angle, Angle)? {
  claim if result is some((first, last)) {
    saw_sun(@runs, level, first) and saw_sun(@runs, level, last)
  }

  (first, last) = (try @runs.first(), try @runs.last())
  if not (level.shows_sun(first.start) and level.shows_sun(last.start)) { return none }
  (sun_at(first.start), sun_at(last.start))
}

// The sun that the map shows beside this chalk, or else the present one. If the chalk's sun was
// hidden there's none, since the present one would send its runs the wrong way.
pub fn sun_for_map(chalk: Chalk?, level: Level, now: Millis) -> Angle? {
  spec moment = if chalk is some(drawn) and drawn.runs.size > 0 {
    drawn.runs.sum(run => run.start) / drawn.runs.size
  } else {
    now
  }

  claim (result is none) == (level == :moor and hour_of(moment) % 3 != 0)
  claim if result is some(sun) { sun == sun_at(moment) }

  // On the moor, it's never a bearing that the sun has while it's behind cloud.
  claim if level == :moor and result is some(sun) { sun % 45 < 15 }

  time = chalk?.time() else now
  if level.shows_sun(time) { sun_at(time) } else { none }
}

// On the moor, the sun shows only in the hours that begin at 06:00, 09:00, 12:00 and 15:00.
spec fn saw_sun(runs: [Run], level: Level, bearing: Int) -> Bool {
  any run in runs {
    sun_at(run.start) == bearing and (level != :moor or hour_of(run.start) % 3 == 0)
  }
}

// Whether these runs, all read by one sun, give the places that were danced.
pub spec fn point_alike(turned: [Run], sun: Int, danced: [Run]) -> Bool {
  turned.size == danced.size and every i, run in danced {
    turned[i].duration == run.duration
      and (sun + turned[i].angle).floor_mod(360) == (sun_at(run.start) + run.angle).floor_mod(360)
  }
}

// The same runs, as she would have danced them at another time.
pub fn Chalk.turned_to(self, time: Millis) -> Chalk {
  claim result.pollen == @pollen and point_alike(result.runs, sun_at(time), @runs)

  runs = @runs.map(run => {
    Run { ..run, start: time, angle: turn(run.angle, sun_at(run.start) - sun_at(time)) }
  })

  Chalk { ..self, runs }
}

// All that's drawn on the dial for an open page. `behind` has the other pinned pages, turned to
// this one's sun.
pub data Sheet {
  chalk: Chalk,
  heading: Text,
  is_pinned: Bool,
  is_marked: Bool,
  behind: List<Chalk>,
}
