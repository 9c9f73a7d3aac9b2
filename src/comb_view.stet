// The left half of the screen, which shows the comb.
import extra/tui { Style }
import ./chalk { Chalk, Sheet }
import ./colony { Colony, forager_count }
import ./comb_art
import ./dancer { Dancer }
import ./daylight { Millis, clock_text }
import ./flowers { Flower }
import ./geometry { signed }
import ./levels { Level }
import ./palette { caption, faint, sunlit }
import ./sketch { Ink, Sketch, Spot }

// The dial's radius, in milliseconds of waggling. No run is longer.
pub const dial_span = 2400

const dial = Ink { color: :rgb(165, 150, 120), layer: 3 }
const fresh_chalk = Ink { color: :rgb(225, 235, 245), layer: 4 }
const pinned_chalk = Ink { color: :rgb(130, 140, 155), layer: 3, is_dim: true }

// Where each forager dances, as shares of the comb's width and height.
const dance_spots: [(F64, F64); forager_count] = [
  (0.2, 0.25),
  (0.52, 0.2),
  (0.8, 0.33),
  (0.2, 0.67),
  (0.48, 0.78),
  (0.8, 0.74),
]

// The whole comb, with a number beside each dancer in the color of her pollen.
pub fn draw_floor(edit sketch: Sketch, colony: Colony) {
  radius = sketch.radius()
  comb_art.draw_wax(edit sketch, radius * 0.16)
  comb_art.draw_crowd(edit sketch, 24, radius * 0.27, colony.now)

  for bee, (x, y) in dance_spots {
    dance = colony.dance_of(bee) else continue
    start = Spot { x: x * sketch.width(), y: y * sketch.height() }
    pose = comb_art.dancer_pose(dance, colony.now, start, radius * 0.00016)
    comb_art.draw_dancer(edit sketch, pose, radius * 0.3)

    behind = start.toward(F64(dance.runs[0].angle), radius * -0.14)
    sketch.label(behind, " {bee + 1} ", tag_style(dance.visit.patch.flower))
  }
}

fn tag_style(flower: Flower) -> Style {
  Style { color: palette.color_of(flower), background: palette.night, bold: true, reverse: true }
}

// One dancer, seen close up behind a dial. Each run that she finishes is left in chalk.
pub fn draw_close_up(edit sketch: Sketch, dancer: Dancer, chalk: Chalk, now: Millis) {
  // The crowd comes first, so that the dial darkens it. The wax is on a layer below it.
  comb_art.draw_crowd(edit sketch, 7, sketch.radius() * 0.4, now)
  draw_dial(edit sketch, chalk, [], dancer.dance.level)

  runs = dancer.dance.runs
  if dancer.is_dancing(now) {
    pose = comb_art.dancer_pose(dancer.dance, now, sketch.center(), dial_scale(sketch))
    comb_art.draw_dancer(edit sketch, pose, sketch.radius() * 0.44)
    sketch.write_right(0, "run {runs.count(run => run.start <= now)} of {runs.size}", caption)
  } else {
    sketch.write_right(0, "she has gone", caption)
  }
}

// A page of the notebook, which is the close-up without the bees.
pub fn draw_page(edit sketch: Sketch, sheet: Sheet, level: Level) {
  draw_dial(edit sketch, sheet.chalk, sheet.behind, level)
  sketch.write_right(0, sheet.heading, caption)
  if sheet.is_marked { sketch.write_right(sketch.rows - 2, "marked", caption) }
  if sheet.is_pinned { sketch.write_right(sketch.rows - 1, "pinned", caption) }
}

// The dial on its wax, with this chalk and its notes, and any pinned chalk behind.
fn draw_dial(edit sketch: Sketch, chalk: Chalk, behind: [Chalk], level: Level) {
  comb_art.draw_wax(edit sketch, sketch.radius() * 0.26)
  sketch.darken(sketch.center(), sketch.radius())
  draw_face(edit sketch)
  for other in behind { draw_chalk(edit sketch, other, pinned_chalk) }
  draw_chalk(edit sketch, chalk, fresh_chalk)
  draw_notes(edit sketch, chalk, level)
}

// How many dots long a run of this duration is on the dial.
fn dial_length(sketch: Sketch, duration: Int) -> F64 {
  sketch.radius() * F64(duration) / F64(dial_span)
}

// This is in dots to the millisecond. Multiplying by it rounds a little differently from
// dial_length, so swapping one for the other would move a few tips by a cell.
fn dial_scale(sketch: Sketch) -> F64 { dial_length(sketch, 1) }

fn draw_chalk(edit sketch: Sketch, chalk: Chalk, ink: Ink) {
  // The ends of the runs are what the player averages, so no line covers them, and nor does the
  // dancer.
  pollen = Ink { ..ink, color: palette.color_of(chalk.pollen), layer: ink.layer + 3 }
  for run in chalk.runs {
    tip = sketch.center().toward(F64(run.angle), dial_scale(sketch) * F64(run.duration))
    sketch.line(sketch.center(), tip, ink)
    sketch.ring(tip, sketch.radius() * 0.02, pollen)
  }
}

// Draws the run that a bee would make for a place: the one that's aimed at, or the true one.
pub fn draw_needle(edit sketch: Sketch, degrees: Int, meters: Int) {
  tip = sketch.center().toward(F64(degrees), dial_length(sketch, meters))
  sketch.line(sketch.center(), tip, Ink { color: palette.sky, layer: 3 }, spacing: 2.0)
  sketch.label(tip, "+", Style { color: palette.sky, bold: true })
}

// A ring for each second, the line to the sun, and the angles around the rim.
fn draw_face(edit sketch: Sketch) {
  (center, radius) = (sketch.center(), sketch.radius())
  for seconds in [1, 2] {
    sketch.ring(center, dial_scale(sketch) * F64(seconds * 1000), dial, spacing: 3.0)
  }

  sketch.line(
    center,
    center.toward(0.0, radius),
    Ink { color: palette.gold, layer: 3 },
    spacing: 3.0,
  )

  for degrees in -150..=180 by 30 {
    rim = center.toward(F64(degrees), radius - 1.0)
    if degrees == 0 {
      sketch.label(rim, "☼", sunlit)
    } else {
      sketch.label(rim, signed(degrees), faint)
    }
  }
}

// These go in the corners that the dial leaves free.
fn draw_notes(edit sketch: Sketch, chalk: Chalk, level: Level) {
  sketch.write(0, 0, " {chalk.bee + 1} {chalk.pollen.name} ", tag_style(chalk.pollen))

  // The chalk means what it meant when it was drawn, wherever the sun has gone since.
  bottom = sketch.rows - 1
  if chalk.suns_seen(level) is some((first, last)) {
    sketch.write(0, bottom - 1, "sun was", sunlit)
    sketch.write(0, bottom, "{first}-{last}°", sunlit)
  } else if chalk.time() is some(time) {
    sketch.write(0, bottom - 1, "seen at", caption)
    sketch.write(0, bottom, clock_text(time), caption)
  }
}

// The stopwatch's reading for each run.
pub fn timings(chalk: Chalk) -> Text {
  if chalk.runs.is_empty() { return "no runs timed" }
  chalk.runs.map(run => (F64(run.duration) / 1000.0).to_fixed(1)).join(" ") + " s"
}
