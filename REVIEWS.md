# Reviews

## 2027-01-09, after "Show the page's sun on the map"
Tried in the built game: the ticket's cases, keys pressed under help and questions, a held key, waiting past dusk, resizing mid-day, terminals from 60 by 20 to 600 by 160, no color, Ctrl-C, and bad and largest seeds. Tried through the keys in throwaway tests: 100 whole seasons on each level at 80 by 24, checking the map's ☼ each hour, dusk's choices, and every page afterward. Nothing crashed, and no wrong score or lost run turned up.

Every case below is at 80 by 24, with `p` pressed as each day starts.

### Bugs
**1. From day 2 on, a flower's name can hide the map's ☼.**
- Input: `--seed 20`, Twin Valley. Mark at 39° 1.65 km, 309° 1.75 km, 9° 0.90 km and 129° 1.15 km. Press `e`, and move to "borage, 0.90 km north". On day 2, press `z` four times, `5` and `z`.
- Right: the ☼ is at 153°. The ticket and README.md put it at the page's sun whenever the dial has chalk, since the player turns the runs from it. A map with no ☼ is meant to say that the sun was behind cloud.
- Seen: the corner says "page's sun 153°", and the beam is there, but the map has no ☼. The name "clover" stands in its place. Waiting doesn't help, as a page's sun doesn't move.
- The present sun goes the same way. With `--seed 16` on Clover Meadow, mark at 48° 1.50 km, 336° 1.65 km and 129° 1.60 km, press `e`, and move to borage. On day 2 press `z`. At 07:00 "lavender" is where the ☼ should be.
- A player who marked accurately and looked once an hour lost the ☼ at some point in 92 of the 400 seasons: 13, 29, 32 and 18, by level.

**2. The map's ☼ cuts a compass number into a different number.** This one is slight.
- Input: `--seed 7`, Clover Meadow. Press `z` three times, and let the clock run.
- Right: the label at 150° reads "150", or is hidden whole.
- Seen: it reads "15" at 09:32, "1" at 09:44 and "0" at 10:12. A page's sun keeps it so for as long as the page is open, as in bug 1's first case.

### For the owner to decide
These are known or deliberate, but could cost a player something.
- **"page's sun" can hide a find that's still in bloom.** In the `--seed 16` case above, go on with `z`, Tab and `z`. The words cover the mustard's ✿ until Esc. Should they give way?
- **A page's own runs aren't turned to its sun** (an open question in NOTES.md). Over the 400 seasons, the ends of a dance leaned by up to 9°, which at 2 km is more than a marker's reach on the last three levels. On Clover Meadow, which says "runs err by up to 8°", a run turned from the ☼ was up to 16° off. Only a player who goes by one run, and not their middle, loses by it.
- **The order of two markers can cost 10 jars** (also in NOTES.md). With `--seed 2923` on Clover Meadow, marking at 84° 1.25 km and then 96° 1.20 km earns 20, and the other order earns 10. It's rare: 1 of 1,200 first days had two patches within twice the reach of each other.
- **Dusk's choices call a close miss "grass".** With `--seed 176` on Clover Meadow, mark at 111° 1.70 km. The report says "nothing, but flowers are close", and the choice below it says "grass, 1.70 km east". With several misses, the list doesn't show which was the close one.
