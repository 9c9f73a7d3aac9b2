// Proves that the map gives away no patch: two seasons that differ only in what's hidden get the
// same drawing. Nothing calls these. They hold as long as map_view's helpers are passed only what
// the player knows, and not the whole season.
import ./aim { Aim }
import ./chalk { Chalk }
import ./geometry { Point }
import ./map_view
import ./season { Season }
import ./sketch { Sketch }

// All that the player is told. The patches aren't part of it, apart from those that markers found,
// and nor are the bees.
spec fn look_alike(a: Season, b: Season) -> Bool {
  a.markers.all == b.markers.all
    and a.level() == b.level()
    and a.day() == b.day()
    and a.colony.now == b.colony.now
    and a.hives() == b.hives()
    and a.spread == b.spread
}

// The chalk is of runs that the player watched.
pub fn day_map_hides_patches(
  blank: Sketch,
  a: Season,
  b: Season,
  aim: Aim,
  chalk: Chalk?,
) -> ProofOnly<Bool> {
  claim if look_alike(a, b) { result }

  var first = copy blank, second = copy blank
  map_view.draw_by_day(edit first, a, aim, chalk)
  map_view.draw_by_day(edit second, b, aim, chalk)
  proof_only(identical(first, second))
}

pub fn dusk_map_hides_patches(
  blank: Sketch,
  a: Season,
  b: Season,
  chosen: Point,
) -> ProofOnly<Bool> {
  claim if look_alike(a, b) { result }

  var first = copy blank, second = copy blank
  map_view.draw_at_dusk(edit first, a, chosen)
  map_view.draw_at_dusk(edit second, b, chosen)
  proof_only(identical(first, second))
}
