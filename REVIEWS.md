# Reviews

## 2027-01-09, after "Show the page's sun on the map"
Tried in the built game: the ticket's cases, keys pressed under help and questions, a held key, waiting past dusk, resizing mid-day, terminals from 60 by 20 to 600 by 160, no color, Ctrl-C, and bad and largest seeds. Tried through the keys in throwaway tests: 100 whole seasons on each level at 80 by 24, checking the map's ☼ each hour, dusk's choices, and every page afterward. Nothing crashed, and no wrong score or lost run turned up.

Every case below is at 80 by 24, with `p` pressed as each day starts.

### Bugs
**1. From day 2 on, a flower's name can hide the map's ☼.**
- Input: `--seed 20`, Twin Valley. Mark at 39° 1.65 km, 309° 1.75 km, 9° 0.90 km and 129° 1.15 km. Press `e`, and move to "borage, 0.90 km north". On day 2, press `z` four times, `5` and `z`.
- Right: the ☼ is at 153°. The ticket and README.md put it at the page's sun whenever the dial has chalk, since the player turns the runs from it. A map with no ☼ is meant to say that the sun was behind cloud.
- Seen: the corner says "page's sun 153°", and the beam is there, but the map has no ☼. The name "clover" stands in its place. Waiting doesn't help, as a page's sun doesn't move.
- The present sun goes the same way. With `--seed 16` on Clover Meadow, mark at 48° 1.50 km, 336° 1.65 km and 129° 1.60 km, press `e`, and move to borage. On day 2 press `z`. At 07:00 "lavender" is where the ☼ should be.
- A player who marked accurately and looked once an hour lost the ☼ at some point in 92 of the 400 seasons: 13, 29, 32 and 18, by level.

**2. The map's ☼ cuts a compass number into a different number.** This one is slight.
- Input: `--seed 7`, Clover Meadow. Press `z` three times, and let the clock run.
- Right: the label at 150° reads "150", or is hidden whole.
- Seen: it reads "15" at 09:32, "1" at 09:44 and "0" at 10:12. A page's sun keeps it so for as long as the page is open, as in bug 1's first case.

### For the owner to decide
These are known or deliberate, but could cost a player something.
- **"page's sun" can hide a find that's still in bloom.** In the `--seed 16` case above, go on with `z`, Tab and `z`. The words cover the mustard's ✿ until Esc. Should they give way?
- **A page's own runs aren't turned to its sun** (an open question in NOTES.md). Over the 400 seasons, the ends of a dance leaned by up to 9°, which at 2 km is more than a marker's reach on the last three levels. On Clover Meadow, which says "runs err by up to 8°", a run turned from the ☼ was up to 16° off. Only a player who goes by one run, and not their middle, loses by it.
- **The order of two markers can cost 10 jars** (also in NOTES.md). With `--seed 2923` on Clover Meadow, marking at 84° 1.25 km and then 96° 1.20 km earns 20, and the other order earns 10. It's rare: 1 of 1,200 first days had two patches within twice the reach of each other.
- **Dusk's choices call a close miss "grass".** With `--seed 176` on Clover Meadow, mark at 111° 1.70 km. The report says "nothing, but flowers are close", and the choice below it says "grass, 1.70 km east". With several misses, the list doesn't show which was the close one.

## 2027-01-09, a second look, mostly at dusk, the later days and the terminal
Tried in the built game: the clock against real time at three sizes, Ctrl-Z and `fg`, four signals, a paste, other forms of the arrow keys, 16 and 256 colors, terminals from 1 by 1 to 2000 by 24 and 80 by 500, and odd arguments. Tried in throwaway tests, on each level:
- 300 seasons through the keys, with rough markers and moves. Every patch in range was danced for on every day, dusk listed every choice, and the last map showed every patch.
- 150 more, looking at the dancers' numbers and the ☼ each hour, and at the first morning's pages.
- The simulated players on 2,000 new seeds. Readers won at least 97%, and the others at most 7%. A perfect reader could win each of 10,000 countries.

Nothing crashed, and no wrong score or lost run turned up. The bugs are all in the map's drawing. Every case is at 80 by 24, with `p` pressed as each day starts.

### Bugs
**1. A find's ✿ can hide the map's ☼.** The last review saw only names do that, and a cure for names alone would leave this.
- Input: `--seed 102`, Clover Meadow. Mark at 147° 1.40 km, 54° 1.75 km and 219° 1.50 km. Press `e`, and move to "lime, 1.75 km north-east". On day 2, press `z` seven times, `3` and `z`.
- Right: the ☼ is at 197°, as the ticket and README.md say. A map with no ☼ is meant to say that the sun was behind cloud.
- Seen: the corner says "page's sun 197°", and the beam ends at the borage's ✿, with no ☼. The present sun goes the same way at 13:00, before the `3`.
- Looking once an hour, it happened 22 times in the 600 seasons.

**2. Dusk's map can have no line toward the new flowers.**
- Input: `--seed 260`, Orchard Hills. Mark at 258° 1.70 km, 15° 1.75 km, 303° 1.75 km and 78° 1.70 km. Press `e`, and move to "borage, 1.75 km north". On day 2, mark at 162° 1.30 km and 249° 1.05 km, and press `e` and `y`.
- Right: a dotted line leads from the hives to the spot "1.01 km south-west", as the legend "··· toward new flowers" says. The words give only one of eight directions, so the line is what places the spot.
- Seen: the legend is there, but not one dot of the line, whichever move is picked out. The name "borage" lies that way. At 120 by 40 the line shows.
- It happened at 39 of 2,400 dusks, counting only those with the spot at least 500 m away, and never on Clover Meadow.

**3. A flower's name can be written over dusk's legend.** This one is slight.
- Input: `--seed 237`, Orchard Hills. Mark at 177° 1.70 km, 6° 1.65 km, 129° 1.40 km and 327° 1.65 km. Press `e`, and move to "mustard, 1.65 km north". On day 2, mark at 159° 1.30 km, 111° 1.35 km and 255° 1.35 km, and press `e` and `y`.
- Right: the legend reads "··· toward new flowers", and the name is clear of it or left out.
- Seen: "··· toward neborageers". The legend was damaged at 38 of the 2,400 dusks.

### For the owner to decide
- **The stopwatch's rounding can pass the stated bound.** With `--seed 1` on Clover Meadow, press `z`, `2` and `z`. It reads "1.8 1.6 1.9 1.6 s" for a patch that the last pages put at 1748 m. So three of the four look more than the stated 8% off, though the runs themselves aren't. That's about one reading in twelve on that level. Rounding adds at most 50 m, well inside a marker's reach.
- **With 16 colors, different pollens look the same.** With `TERM=xterm`, clover and poppy are one red on Twin Valley, and borage and lavender one blue on Clover Meadow (both `--seed 7`). The advice says "Its color shows her pollen". A close-up still names it, but a marker or a pinned run has only its color. Should README.md ask for 256 colors?
- **"Mark it soon" is out of date.** Once a dancer has gone, the advice says "Her chalk holds for where the sun was, so mark it soon". Now that the map keeps the page's sun, there's no hurry before dusk. The help doesn't mention the map's sun at all.
