// The proofs are about the map's drawing. This is about the screen that it's put on.
import ./flowers { Patch }
import ./game { Game, down }
import ./levels { Level }
import ./palette
import ./pane { Glyph }
import ./season { season_among }

// Dusk's screen, but for the honey and the word "close", which are meant to hint at patches that
// haven't been found.
fn without_hints(player: Game) -> Text {
  report = player.report().lines().map(line => {
    is_hint = line.contains("the hives gathered") or line.contains("× nothing")
    if is_hint { "" } else { as_grass(line) }
  })

  (report + player.map().lines() + [player.key_line()]).join("\n")
}

// The line as it would be if its move, a close miss, were grass. The jars stay in their column.
fn as_grass(line: Str) -> Text {
  (before, some(after)) = line.cut_text("close miss") else return line
  (way, some(rest)) = after.cut_text("  ") else panic("the jars follow")
  "{before}{"grass{way}".pad_end("close miss{way}".size)}  {rest}"
}

// Plays up to the last dusk. Returns each map that was seen by day, and each evening's whole
// screen.
fn sights(edit player: Game, targets: [Patch], choice: Size) -> List<Text> {
  var seen = List<Text>()
  for day in 1..=player.app.season.level().days {
    _ = player.press("z\t ")
    seen.push(player.map().text())
    target = targets.first_where(patch => patch.first_day == day) else panic("none opens")
    player.mark(target.place)
    _ = player.press("zzzz")
    seen.push(player.without_chalk().map().text())
    _ = player.press("ey")
    if player.app.season.phase is :evening {
      seen.push(without_hints(player))
      _ = player.press(down.repeat(choice))
      seen.push(without_hints(player))
      _ = player.press("\r")
    }
  }

  seen
}

type Choice = Int where 0 <= it <= 3

test "taking away the patches that I never find changes nothing that I see" (
  level: Level,
  seed: u64,
  choice: Choice,
) {
  var whole = Game(level, seed)
  patches = whole.patches()
  seen = sights(edit whole, patches, choice)

  found = patches.filter(patch => whole.app.season.markers.has_found(patch))
  expect found.size < patches.size
  var emptied = Game.playing(season_among(level, found, whole.app.season.spread))
  expect sights(edit emptied, patches, choice) == seen
}

test "the map gives nothing away while the bees dance" (level: Level, seed: u64) {
  var game = Game(level, seed), other = Game(level, 0)
  for keys in ["", "z", "1 z", "dd 2zz"] {
    _ = game.press(keys)
    _ = other.press(keys)

    // A marker's shape says only whether I had seen a run of the dance in close-up.
    maps = [game, other].map(player => player.without_chalk().map().text().replace("△", "▲"))
    expect maps[0] == maps[1]
  }
}

// Whether the ☼ has rubbed out the dots beside it here, or a compass label has given way to it.
fn is_cleared_by_sun(glyphs: [Glyph], other: [Glyph], index: Size) -> Bool {
  sun = glyphs.find_where(glyph => glyph.char == '☼') else return false
  if other[index].char.is_digit() { return (sun - index).abs() <= 2 }
  glyphs[index].char == ' ' and (sun - index).abs() == 1
}

// The tests that compare two countries' maps put the chalk away, since its sun is on the map.
test "chalk changes nothing on the map but the sun" (level: Level, seed: u64) {
  var player = Game(level, seed)
  for keys in ["z\t", " z", "\tzw ", "nk", "[z", "\tzzzz"] {
    _ = player.press(keys)
    with_chalk = player.map().glyphs
    without = player.without_chalk().map().glyphs
    for index, glyph in with_chalk {
      expect glyph == without[index]
        or [glyph.color, without[index].color].has(palette.gold)
        or is_cleared_by_sun(with_chalk, without, index)
        or is_cleared_by_sun(without, with_chalk, index)
    }
  }
}
