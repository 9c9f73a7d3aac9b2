// Draws wax and bees. Every pose follows from the time, so nothing here has any state.
import math { pi, tau }
import random
import extra/tui { Color }
import ./dance { Dance, return_time }
import ./daylight { Millis, tick }
import ./geometry { nearest }
import ./palette
import ./sketch { Ink, Sketch, Spot }

pub data Pose { spot: Spot, heading: F64 }
pub data Coat { body: Ink, stripes: Ink }

const wall = Ink { color: :rgb(150, 105, 35), layer: 1, is_dim: true }

const cell_colors: List<Color> = [
  :rgb(34, 22, 6),
  :rgb(46, 29, 6),
  :rgb(60, 38, 6),
  :rgb(28, 18, 6),
]

const worker = Coat {
  body: Ink { color: :rgb(195, 160, 120), layer: 2, is_dim: true },
  stripes: Ink { color: :rgb(245, 180, 70), layer: 2, is_dim: true },
}

const dancer = Coat {
  body: Ink { color: palette.cream, layer: 6 },
  stripes: Ink { color: palette.gold, layer: 6 },
}

// Fills the sketch with hexagons whose sides are this many dots long.
pub fn draw_wax(edit sketch: Sketch, side: F64) {
  (across, down) = (side * 3.0.sqrt(), side * 1.5)
  sketch.shade(spot => {
    row = nearest(spot.y / down)
    column = nearest(spot.x / across - F64(row % 2) / 2.0)
    cell_colors[random.stream(row, column + 1).below(cell_colors.size)]
  })

  for row in 0..=nearest(sketch.height() / down) + 1 {
    for column in -1..=nearest(sketch.width() / across) + 1 {
      middle = Spot { x: (F64(column) + F64(row % 2) / 2.0) * across, y: F64(row) * down }
      for corner in [0.0, 60.0, 120.0] {
        sketch.line(middle.toward(corner, side), middle.toward(corner + 60.0, side), wall)
      }
    }
  }
}

// Workers who mill about, each on a looping path of her own.
pub fn draw_crowd(edit sketch: Sketch, count: Size, length: F64, now: Millis) {
  for bee in 0..count {
    spot = wander(sketch, bee, now)
    heading = spot.heading_to(wander(sketch, bee, now + tick))
    draw_bee(edit sketch, Pose { spot, heading }, length, worker)
  }
}

fn wander(sketch: Sketch, bee: Size, now: Millis) -> Spot {
  // Steps of these sizes spread the bees evenly.
  home = Spot {
    x: F64(bee * 755 % 1000) / 1000.0 * sketch.width(),
    y: F64(bee * 570 % 1000) / 1000.0 * sketch.height(),
  }

  var rng = random.new(bee)
  pace = (0.3 + rng.float()) * if bee % 2 == 0 { 0.012 } else { -0.012 }
  degrees = 360.0 * rng.float() + pace * F64(now)
  home.toward(degrees, sketch.radius() * 0.16).toward(degrees * -2.3, sketch.radius() * 0.04)
}

// Each run leaves `start`, at `speed` dots a millisecond. The bee then circles back, to the left
// and to the right by turns.
pub fn dancer_pose(dance: Dance, now: Millis, start: Spot, speed: F64) -> Pose {
  index = dance.runs.find_last_where(run => run.start <= now) else panic("the dance has begun")
  run = dance.runs[index]
  angle = F64(run.angle)
  if now < run.end() {
    waggle = 20.0 * (tau * F64(now) / F64(4 * tick)).sin()
    return Pose { spot: start.toward(angle, speed * F64(now - run.start)), heading: angle + waggle }
  }

  length = speed * F64(run.duration)
  width = (length * 0.4 + speed * 250.0) * if index % 2 == 0 { 1.0 } else { -1.0 }
  arc = pi * F64(now - run.end()) / F64(return_time)
  Pose {
    spot: start
      .toward(angle, length * (1.0 + arc.cos()) / 2.0)
      .toward(angle + 90.0, width * arc.sin()),
    heading: angle + (width * arc.cos()).atan2(-length * arc.sin() / 2.0).to_degrees(),
  }
}

pub fn draw_dancer(edit sketch: Sketch, pose: Pose, length: F64) {
  draw_bee(edit sketch, pose, length, dancer)
}

fn draw_bee(edit sketch: Sketch, pose: Pose, length: F64, coat: Coat) {
  (sin, cos) = (pose.heading.to_radians().sin(), pose.heading.to_radians().cos())
  extent = nearest(length * 0.6)
  for down in -extent..=extent {
    for across in -extent..=extent {
      (x, y) = (F64(across), F64(down))
      ink = ink_at(coat, (x * sin - y * cos) / length, (x * cos + y * sin).abs() / length)
        else continue
      sketch.dot(Spot { x: pose.spot.x + x, y: pose.spot.y + y }, ink)
    }
  }
}

// The shape of a bee who is 1 long, at a point ahead of her middle and to one side of it.
fn ink_at(coat: Coat, ahead: F64, aside: F64) -> Ink? {
  is_head = (ahead - 0.42).hypot(aside) < 0.1
  is_thorax = (ahead - 0.18).hypot(aside) < 0.14
  is_wing = 0.1 < aside < 0.36 and (ahead - 0.32 + aside).abs() < 0.055
  if is_head or is_thorax or is_wing { return coat.body }

  is_abdomen = ((ahead + 0.24) / 0.29).hypot(aside / 0.18) < 1.0
  is_dark_band = (ahead + 0.13).abs() < 0.025 or (ahead + 0.31).abs() < 0.025
  if is_abdomen and not is_dark_band { coat.stripes } else { none }
}
