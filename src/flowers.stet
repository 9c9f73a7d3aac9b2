// Kinds of flower, and the patches that they grow in.
import ./daylight { Millis, dusk, hour, hour_of }
import ./geometry { Point }

// The season's first day is 1. A patch may have opened the day before.
pub type Day = Int where 0 <= it <= 10

// A flower is open from the start of one hour of the clock to the start of another.
pub table Flower | opens: Int | closes: Int {
  clover         | 6          | 18
  mustard        | 6          | 18
  borage         | 6          | 18
  lavender       | 6          | 18
  marigold       | 6          | 18
  lime           | 6          | 18
  poppy          | 6          | 12
  buckwheat      | 6          | 13
  primrose       | 12         | 18
}

// A patch blooms for three days. Bees dance longest for the most nectar.
pub table Bloom | title: Str      | nectar: Int | runs: Size {
  opening       | "just opening"  | 8           | 6
  full          | "in full bloom" | 20          | 9
  fading        | "fading"        | 4           | 4
}

pub data Patch { flower: Flower, place: Point, first_day: Day }

// This is none before the patch opens, and after it has faded.
pub fn Patch.bloom_on(self, day: Day) -> Bloom? {
  claim (result is not none) == (@first_day <= day < @first_day + 3)

  match day - @first_day {
    0 => :opening
    1 => :full
    2 => :fading
    else => none
  }
}

pub fn Patch.is_open(self, day: Day, time: Millis) -> Bool {
  claim if time < dusk {
    result
      == (@first_day <= day < @first_day + 3 and match @flower {
        :poppy => time < 6 * hour
        :buckwheat => time < 7 * hour
        :primrose => time >= 6 * hour
        :clover | :mustard | :borage | :lavender | :marigold | :lime => true
      })
  }

  @bloom_on(day) is not none and @flower.opens <= hour_of(time) < @flower.closes
}
