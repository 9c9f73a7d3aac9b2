// The left half of the screen, which shows the comb.
import extra/tui { Style }
import ./colony { Colony, forager_count }
import ./comb_art
import ./daylight { Millis, clock_text, sun_at }
import ./flowers { Flower }
import ./palette { caption, faint, sunlit }
import ./sketch { Ink, Sketch, Spot }
import ./tracing { Tracing }

// The dial's radius, in milliseconds of waggling. No run is longer.
pub const dial_span = 2400

const dial = Ink { color: :rgb(165, 150, 120), layer: 3 }
const chalk = Ink { color: :rgb(225, 235, 245), layer: 4 }

// Where each forager dances, as shares of the comb's width and height.
const dance_spots: [(F64, F64); forager_count] = [
  (0.2, 0.25),
  (0.52, 0.2),
  (0.8, 0.33),
  (0.2, 0.67),
  (0.48, 0.78),
  (0.8, 0.74),
]

// The whole comb, with a number beside each dancer in the color of her pollen.
pub fn draw_floor(edit sketch: Sketch, colony: Colony) {
  radius = sketch.radius()
  comb_art.draw_wax(edit sketch, radius * 0.16)
  comb_art.draw_crowd(edit sketch, 24, radius * 0.27, colony.now)

  for bee, (x, y) in dance_spots {
    dance = colony.dance_of(bee) else continue
    start = Spot { x: x * sketch.width(), y: y * sketch.height() }
    pose = comb_art.dancer_pose(dance, colony.now, start, radius * 0.00016)
    comb_art.draw_dancer(edit sketch, pose, radius * 0.3)

    behind = start.toward(F64(dance.runs[0].angle), radius * -0.14)
    sketch.label(behind, " {bee + 1} ", tag_style(dance.visit.patch.flower))
  }
}

fn tag_style(flower: Flower) -> Style {
  Style { color: palette.color_of(flower), background: palette.night, bold: true, reverse: true }
}

// One dancer, seen close up behind a dial. Each run that she finishes is left in chalk.
pub fn draw_close_up(edit sketch: Sketch, tracing: Tracing, now: Millis) {
  (center, radius) = (sketch.center(), sketch.radius())
  speed = radius / F64(dial_span)
  comb_art.draw_wax(edit sketch, radius * 0.26)
  comb_art.draw_crowd(edit sketch, 7, radius * 0.4, now)
  sketch.darken(center, radius)
  draw_dial(edit sketch, speed)

  // The ends of the runs are what the player averages, so not even the dancer covers them.
  pollen = Ink { color: palette.color_of(tracing.dance.visit.patch.flower), layer: 7 }
  for run in tracing.runs_seen(now) {
    tip = center.toward(F64(run.angle), speed * F64(run.duration))
    sketch.line(center, tip, chalk)
    sketch.ring(tip, radius * 0.02, pollen)
  }

  if tracing.is_dancing(now) {
    pose = comb_art.dancer_pose(tracing.dance, now, center, speed)
    comb_art.draw_dancer(edit sketch, pose, radius * 0.44)
  }

  draw_notes(edit sketch, tracing, now)
}

// Draws the run that a bee would make for the place that's aimed at.
pub fn draw_needle(edit sketch: Sketch, degrees: Int, meters: Int) {
  length = sketch.radius() * F64(meters) / F64(dial_span)
  tip = sketch.center().toward(F64(degrees), length)
  sketch.line(sketch.center(), tip, Ink { color: palette.sky, layer: 3 }, spacing: 2.0)
  sketch.label(tip, "+", Style { color: palette.sky, bold: true })
}

fn draw_dial(edit sketch: Sketch, speed: F64) {
  (center, radius) = (sketch.center(), sketch.radius())
  for seconds in [1, 2] {
    sketch.ring(center, speed * F64(seconds * 1000), dial, spacing: 3.0)
  }

  sketch.line(
    center,
    center.toward(0.0, radius),
    Ink { color: palette.gold, layer: 3 },
    spacing: 3.0,
  )

  for degrees in -150..=180 by 30 {
    rim = center.toward(F64(degrees), radius - 1.0)
    if degrees == 0 {
      sketch.label(rim, "☼", sunlit)
    } else {
      sketch.label(rim, signed(degrees), faint)
    }
  }
}

pub fn signed(degrees: Int) -> Text {
  if degrees > 0 { "+{degrees}" } else { "{degrees}" }
}

// These go in the corners that the dial leaves free.
fn draw_notes(edit sketch: Sketch, tracing: Tracing, now: Millis) {
  (dance, bottom) = (tracing.dance, sketch.rows - 1)
  flower = dance.visit.patch.flower
  sketch.write(0, 0, " {tracing.bee + 1} {flower.name} ", tag_style(flower))

  progress = if tracing.is_dancing(now) {
    "run {dance.runs.count(run => run.start <= now)} of {dance.runs.size}"
  } else {
    "she has gone"
  }

  sketch.write(sketch.columns - progress.size, 0, progress, caption)

  // The chalk means what it meant when it was drawn, wherever the sun has gone since.
  seen = tracing.runs_seen(now)
  if seen.first() is some(first) and seen.last() is some(last) {
    if dance.level.shows_sun(first.start) and dance.level.shows_sun(last.start) {
      sketch.write(0, bottom - 1, "sun was", sunlit)
      sketch.write(0, bottom, "{sun_at(first.start)}-{sun_at(last.start)}°", sunlit)
    } else {
      sketch.write(0, bottom - 1, "seen at", caption)
      sketch.write(0, bottom, clock_text(tracing.time(now)), caption)
    }
  }
}

// The stopwatch's reading for each run.
pub fn timings(tracing: Tracing, now: Millis) -> Text {
  seen = tracing.runs_seen(now)
  if seen.is_empty() { return "no runs timed" }
  seen.map(run => (F64(run.duration) / 1000.0).to_fixed(1)).join(" ") + " s"
}
