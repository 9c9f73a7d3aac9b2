// A dance that the player follows, and the bee who dances it.
import ./chalk { Chalk }
import ./dance { Dance, Run }
import ./daylight { Millis }

pub data Tracing { bee: Size, dance: Dance }

pub fn Tracing.is_dancing(self, now: Millis) -> Bool { now < @dance.end }

pub fn Tracing.chalk(self, take runs: List<Run>) -> Chalk {
  Chalk { bee: @bee, pollen: @dance.visit.patch.flower, runs }
}
