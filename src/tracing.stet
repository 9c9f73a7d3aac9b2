// The chalk marks that the player makes on the glass while following a dancer.
import ./dance { Dance, Run }
import ./daylight { Millis }

// `since` is when the player began to follow her.
pub data Tracing { bee: Size, dance: Dance, since: Millis }

// The runs that the player has seen end.
pub fn Tracing.runs_seen(self, now: Millis) -> List<Run> {
  @dance.runs.filter(run => @since < run.end() <= now)
}

pub fn Tracing.is_dancing(self, now: Millis) -> Bool { now < @dance.end }

// The time that the chalk stands for, which is the average of its runs. With no chalk, it's now.
pub fn Tracing.time(self, now: Millis) -> Millis {
  seen = @runs_seen(now)
  if seen.is_empty() { now } else { seen.sum(run => run.start) / seen.size }
}
