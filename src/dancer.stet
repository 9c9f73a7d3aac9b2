// A bee and one dance of hers, which is what the player follows.
import ./chalk { Chalk }
import ./dance { Dance, Run }
import ./daylight { Millis }

pub data Dancer { bee: Size, dance: Dance }

pub fn Dancer.is_dancing(self, now: Millis) -> Bool { now < @dance.end }

pub fn Dancer.chalk(self, take runs: List<Run>) -> Chalk {
  Chalk { bee: @bee, pollen: @dance.visit.patch.flower, runs }
}
