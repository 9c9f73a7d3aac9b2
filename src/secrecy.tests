// The proofs are about the map's drawing. This is about the screen that it's put on.
import ./flowers { Patch }
import ./game { Game, down, half }
import ./levels { Level }
import ./palette
import ./ruler { Glyph, glyphs_of }
import ./season { season_among }

// The honey and the word "close" are meant to hint at patches that haven't been found.
fn without_hints(dusk: Str) -> Text {
  var text = ""
  for line in dusk.lines()[1..] {
    is_hint = line.contains("the hives gathered") or line.contains("× nothing")
    for char in line.pad_end(80).char_list()[if is_hint { 43 } else { 0 }..] {
      text.push_char(char)
    }

    text.add("\n")
  }

  text
}

// Plays up to the last dusk. Returns each map that was seen by day, and each evening's whole
// screen.
fn sights(edit player: Game, targets: [Patch], choice: Size) -> List<Text> {
  var seen = List<Text>()
  for day in 1..=player.app.season.level().days {
    seen.push(half(player.press("z\t "), 40))
    target = targets.first_where(patch => patch.first_day == day) else panic("none opens")
    player.mark(target.place)
    _ = player.press("zzzz")
    seen.push(player.map_without_chalk())
    dusk = player.press("ey")
    if player.app.season.phase is :evening {
      seen.push(without_hints(dusk))
      seen.push(without_hints(player.press(down.repeat(choice))))
      _ = player.press("\r")
    }
  }

  seen
}

type Choice = Int where 0 <= it <= 3

test "taking away the patches that I never find changes nothing that I see" (
  level: Level,
  seed: u64,
  choice: Choice,
) {
  var whole = Game(level, seed)
  patches = whole.patches()
  seen = sights(edit whole, patches, choice)

  found = patches.filter(patch => whole.app.season.markers.has_found(patch))
  expect found.size < patches.size
  var emptied = Game.playing(season_among(level, found, whole.app.season.spread))
  expect sights(edit emptied, patches, choice) == seen
}

fn is_suns_margin(glyphs: [Glyph], index: Size) -> Bool {
  glyphs[index].char == ' ' and [index - 1, index + 1].any(side => glyphs.get(side)?.char == '☼')
}

// The tests that compare two countries' maps put the chalk away, since its sun is on the map.
test "chalk changes nothing on the map but the sun" (level: Level, seed: u64) {
  var player = Game(level, seed)
  for keys in ["z\t", " z", "\tzw ", "nk", "[z", "\tzzzz"] {
    _ = player.press(keys)
    with_chalk = glyphs_of(player.frame(), 40, 80)
    without = glyphs_of(player.frame_without_chalk(), 40, 80)
    for index, glyph in with_chalk[..20 * 40] {
      expect glyph == without[index]
        or [glyph.color, without[index].color].has(palette.gold)
        or is_suns_margin(with_chalk, index)
        or is_suns_margin(without, index)
    }
  }
}
