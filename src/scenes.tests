// Games that several files of tests start from.
import ./game { Game, down, right, up }
import ./geometry { Angle }
import ./levels { Level }

// Clover Meadow with seed 7, paused at 11:00. Its pages are of lime, borage and lime again, and the
// last is open.
pub fn three_pages(size: (Int, Int) = (80, 24)) -> Game {
  var player = Game(:meadow, 7)
  player.session.resize(size)
  _ = player.press("pz1z2z3z4zn")
  player
}

// In that season, these keys turn the aim to the lime, at 198° and 1.40 km.
pub const aim_at_lime = "{"d".repeat(13)}{right}w{up.repeat(3)}"

// The same season when it's over, with the lime marked from page 3 and the hives moved there.
pub fn season_over(size: (Int, Int) = (80, 24)) -> Game {
  var player = three_pages(size)
  _ = player.press("k[k]{aim_at_lime} ey{down}\rey")
  player
}

// A game that's paused as its second day starts, after these markers and this move.
pub fn second_day(level: Level, seed: u64, aims: [(Angle, Int)], move: Str) -> Game {
  var player = Game(level, seed)
  player.mark_all(aims)
  _ = player.press("e")
  player.move_to(move)
  player
}

// Day 2, with a page's sun where the clover's name would go.
pub fn clover_at_the_sun() -> Game {
  var player =
    second_day(:valley, 20, [(39, 1650), (309, 1750), (9, 900), (129, 1150)], "borage, 0.90 km")
  _ = player.press("zzzz5z")
  player
}

// Day 2, with the present sun in the cell of the borage's ✿.
pub fn borage_at_the_sun() -> Game {
  var player = second_day(:meadow, 102, [(147, 1400), (54, 1750), (219, 1500)], "lime, 1.75 km")
  _ = player.press("zzzzzzz")
  player
}
