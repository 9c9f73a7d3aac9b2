# Reading the Bees' Dances

A terminal game. Your hives stand in country that you can't see. Follow the bees who dance on the comb, average their runs by eye, and mark the flowers on a blank map, while the sun turns the meaning of every direction.

    stet build
    tmp/main            # a new country
    tmp/main --seed 7   # the same country each time

It needs a UTF-8 terminal of at least 80 by 24, with a font that has braille. A larger one gives a finer picture.

## How to play
- **Angle.** Up on the comb means toward the sun. With the sun at 120°, a run at +30 points to 150°. The sun turns 15° an hour, and a day takes about five minutes.
- **Time.** Each second of waggling is a kilometer.
- **Runs.** Each is a little off, so take their middle. A bee makes 6 for a patch that's opening, 9 for one in full bloom, and 4 for one that's fading.
- **The notebook.** Each dance that you watch gets a page, which keeps its chalk. Pin pages to see their runs over another's, turned to allow for the sun. Averaging them, and judging whether they're one patch, is up to you. A marker that you place with a page open, or its dance in close-up, is a ▲ in that pollen's color, and one that belongs to no page is a △. When the season is over, each page shows where its patch really was.
- **The map's sun.** While the dial has chalk, on a page or in close-up, the map's ☼ and its beam stand at that page's sun, and the corner says so, as in "page's sun 122°". That's the sun at the average of its runs' starts, so turn their middle from the ☼, however old they are. If that sun was behind cloud, the map has no ☼, and you go by the page's time. With no chalk, the map has the present sun, as the top line always does.
- **Dusk.** The first marker on each patch earns 10 jars of honey. Then move the hives to a marker, or stay. A miss with flowers near it is listed as a "close miss", and any other as "grass". The hives gather most beside a full bloom, and the beekeeper says roughly where tomorrow's new patches will open. On the map, a dotted line leads from the hives to a ◇ at the spot that they'll open around. If the hives, a find or a miss has that cell, the ◇ takes the nearest free one.

Gather the level's goal to win the season. There are four levels, each with wilder dancers and less help than the last.

| Key | What it does |
|-|-|
| 1 to 6, Tab, Esc | follow a dancer, follow the next, go back to the whole comb |
| n, [ ], k | open or close the notebook, turn its pages, pin or unpin one |
| ← → ↑ ↓ | turn the aim 3°, or move it 50 m |
| a d w s | turn the aim 15°, or move it 250 m |
| Space, u | place a marker, take back the last |
| p, z, e | pause, wait an hour, end the day |
| ?, q | help, leave |

## What's proved
- **Dances.** A bee dances only for one of the country's patches, 200 m to 2 km away, after she herself has flown to it that day, found it open and come home. A season keeps the same country and level from its first day to its last.
- **Runs.** Every run is within the level's bounds of that patch's distance and bearing from the hives, by the sun at the moment that the run starts. The sun turns 15° an hour, a whole degree at a time. The dance in close-up is never left over from an earlier day.
- **The notebook.** It starts each season empty, gains just the runs that end while their dance is being followed, and loses none. No dance has two pages, and no page is blank or has a run twice. The close-up's chalk is that dance's page.
  - Nobody is followed while a page is open. Until the season is over, that page is one of today's. Only today's pages are pinned, and only by day.
  - The open page's runs are as they were danced. Every other pinned run keeps its length, and gives the same bearing by the open page's sun as it did by its own.
  - A bearing that a page gives for the sun, under "sun was", is one that showed as one of its runs began. A page's answer, with its patch's true place, is worked out only when the season is over.
- **The map's sun.** Its bearing is the sun's at the average start of the runs in close-up or on the open page, or the present sun's if there are none. It's withheld if that sun was behind cloud, and only then.
  - Turned from it, the aim's angle on the dial gives the aim's bearing, and another pinned page's runs point the same way as when they were danced.
  - The page's own runs aren't adjusted to it. So turned from it, the first and last of a long dance may be about 10° further off than the level's bounds. That their middle holds is only tested.
- **Markers.** While the day has markers left, one goes where it's aimed, from where the hives stand that day, and belongs to the page that's open or in close-up, if there is one. It stays there unless you take it back, which removes just the day's latest. At dusk it's judged, once, by the season's own patches and the level's reach:
  - It finds the nearest blooming patch within reach that no earlier marker has found, if there is one. No patch rewards two markers.
  - "Found already" names a blooming patch within reach, and means that earlier markers found every such patch.
  - "Flowers are close" means that no blooming patch is within reach, but one is within twice that. "Nothing but grass" means that none is even that near.
- **Hives.** They move only overnight, and only to the marker that you chose: one of that day's, or an earlier find that will still be in bloom. A marker exactly where they stand isn't offered, since that's the same as staying.
- **Honey.** It's 10 jars for each find, and one harvest a day from where the hives stood. A forecast counts only finds, and never promises more than the hives will get. Exactly the goal is enough to win.
- **The map.** By day and at dusk, its drawing tells nothing about the patches beyond your markers' results and pollen, the chalk that's on the dial, and the spot that new flowers will open around. The whole country is drawn only when the season is over.

The proofs cover the game's state and what the map keeps secret. They don't cover the keys, or whether anything, such as the ☼, shows in the right place on the screen. They take the trigonometry and the levels' numbers as they are, and they don't rule out a crash.

## What's checked as it runs
The next day starts only in the evening, and only at a marker that exists. The program would panic before it broke that.

## What's only tested
- The trigonometry. A bearing is tried for every place in the bees' range, and the place that an aim stands for on generated cases.
- That new flowers do open within 1.3 km of the spot that dusk points to, wherever the hives are.
- That the bees do dance for every patch in range, on every day of a season.
- The keys, and everything on the screen. Tests measure where the chalk, the dancers, the sun, the aim, the markers and the finds are drawn, read the reports, and find patches from nothing but the screen.
- Turning and numbering the pages, the markers' shapes and colors, and what a page says once the season is over. Random play is also compared with a plain model of what was watched.
- That the map's ☼, beam and words go by the page's sun, that perfect runs turned from that ☼ point to their patch, and that chalk changes nothing else on the first day's map, apart from a compass label that gives way to the ☼.
- That a page on the screen gives away neither its patch nor a hidden sun.
- That the day's map has its one ☼ and dusk's map its one ◇, however crowded they are, and that every word and number on them is whole. These are tried on random seasons, at many sizes of terminal.
- That the last map fills its pane and shows every patch and number.
- That the rest of the evening's screen gives away no patch. The honey, the word "close" and the spot that new flowers will open around are meant as hints.
- That the goals are fair. Simulated players who read the dances win at least three seasons in four, and those who guess or forget the sun at most one in ten. One who guesses, but knows where patches tend to grow, wins at most one in five.
