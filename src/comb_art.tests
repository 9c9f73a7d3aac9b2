import ./dance { Visit }
import ./flowers { Patch }
import ./geometry { Angle, origin, turn, turn_between }
import ./levels { Level }

test "a dancer is drawn walking each run at its angle, for its duration" (
  bearing: Angle,
  level: Level,
) {
  patch = Patch { flower: :clover, place: origin.toward(bearing, 1500), first_day: 1 }
  var rng = random.new(bearing)
  dance = Dance.new(Visit.of(patch, 1, 0) else panic("it's open"), origin, level, 0, edit rng)
  start = Spot { x: 0.0, y: 0.0 }
  for run in dance.runs {
    expect dancer_pose(dance, run.start, start, 1.0).spot == start
    tip = dancer_pose(dance, run.end() - 1, start, 1.0).spot
    expect turn_between(run.angle, turn(0, nearest(start.heading_to(tip)))) == 0
    expect nearest(tip.x.hypot(tip.y)) == run.duration - 1

    home = dancer_pose(dance, run.end() + return_time - 1, start, 1.0).spot
    expect home.x.hypot(home.y) < 5.0
  }
}
