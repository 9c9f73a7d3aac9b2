// The left half of the screen, which shows the comb.
import extra/tui { Style }
import ./colony { Colony, forager_count }
import ./comb_art
import ./palette
import ./sketch { Sketch, Spot }

// Where each forager dances, as shares of the comb's width and height.
const dance_spots: [(F64, F64); forager_count] = [
  (0.2, 0.25),
  (0.52, 0.2),
  (0.8, 0.33),
  (0.2, 0.67),
  (0.48, 0.78),
  (0.8, 0.74),
]

// The whole comb, with a number beside each dancer in the color of her pollen.
pub fn draw_floor(edit sketch: Sketch, colony: Colony) {
  radius = sketch.radius()
  comb_art.draw_wax(edit sketch, radius * 0.16)
  comb_art.draw_crowd(edit sketch, 24, radius * 0.27, colony.now)

  for bee, (x, y) in dance_spots {
    dance = colony.dance_of(bee) else continue
    start = Spot { x: x * sketch.width(), y: y * sketch.height() }
    pose = comb_art.dancer_pose(dance, colony.now, start, radius * 0.00016)
    comb_art.draw_dancer(edit sketch, pose, radius * 0.3)

    tag = Style {
      color: palette.color_of(dance.visit.patch.flower),
      background: palette.night,
      bold: true,
      reverse: true,
    }

    sketch.label(start.toward(F64(dance.runs[0].angle), radius * -0.24), " {bee + 1} ", tag)
  }
}
