# Reading the Bees' Dances

This is a game for the terminal. Your hives stand in country that you can't see, and the bees who come home dance on the comb to say where the flowers are. You follow the dancers, average their runs by eye and mark the flowers on a blank map, while the moving sun turns the meaning of every direction.

## Starting it
Build the game with Stet, and then run it.

    stet build
    tmp/main            # a new country
    tmp/main --seed 7   # the same country each time

It needs a UTF-8 terminal of at least 80 by 24, with a font that has braille. A larger terminal gives a finer picture. It also wants 256 colors. With only 16, clover and poppy are one red, and borage and lavender are one blue.

## How to play
A season lasts a few days, and you win it by gathering the level's goal of honey. There are four levels, each with wilder dancers and less help than the last. The comb is on the left of the screen, and your map is on the right.

- **A run's angle gives the direction.** Up on the comb means toward the sun, so with the sun at 120°, a run at +30 points to 150°. The sun turns 15° an hour, and a day takes about five minutes.
- **Its length gives the distance.** Each second of waggling is a kilometer.
- **Every run is a little off,** so take their middle. When you follow a dancer, each run that she finishes is left in chalk on a dial. She makes 6 for a patch that's opening, 9 for one in full bloom, and 4 for one that's fading.
- **The notebook keeps the chalk,** with a page for each dance that you watch. Pin a page to see its runs on the others, turned to allow for the sun. When the season is over, each page shows where its patch really was.
- **The map shows the sun to turn from.** While the dial has chalk, the map's ☼ and its beam stand where the sun was for that dance, and the corner says "page's sun". If that sun was behind cloud, there's no ☼, and you go by the page's time. With no chalk, the map has the present sun, as the top line always does.
- **Markers are judged at dusk.** The first on each patch earns 10 jars. A miss with flowers near it is listed as a "close miss", and any other as "grass".
- **Then you move the hives** to a marker, or stay. They gather most beside a patch in full bloom. The beekeeper gives the distance and direction of the spot that tomorrow's new patches will open around, and a dotted line on the map leads to a ◇ there.

| Key | What it does |
|-|-|
| 1 to 6, Tab, Esc | Follow a dancer, follow the next, or go back to the whole comb. |
| n, [ ], k | Open or close the notebook, turn its pages, or pin or unpin one. |
| ← → ↑ ↓ | Turn the aim 3°, or move it 50 m. |
| a d w s | Turn the aim 15°, or move it 250 m. |
| Space, u | Place a marker, or take back the last. |
| p, z, e | Pause, wait an hour, or end the day. |
| ?, q | Show the help, or leave. |

### Your first find
1. Run `tmp/main --seed 7`. The menu has picked out "▸ Clover Meadow". Press Enter, and then `p` at once to pause. You have nearly three seconds, until the clock reaches 06:07. If you're later than that, you'll see different runs.
2. Press `z` three times to wait three hours. Every bee who is dancing has a number beside her.
3. Press `6` to follow the one at the bottom right, and `z` twice more to see her dance out. The dial says "6 clover" and "she has gone", and her chalk points straight to the left, at about -90. The stopwatch below it reads "1.7 1.6 1.6 1.7 1.7 1.6 1.6 1.6 s", and the map says "page's sun 142°".
4. Work out the place. The sun's 142° less 90° is a bearing of 52°, and runs of about 1.65 seconds mean 1.65 km.
5. To aim as near to that as the keys go, press `d` three times, → twice, `w` twice and ↑ three times. The line below the map says "aim 51°, 1.65 km, -91 on the dial", and the blue + sits among the tips of her runs.
6. Press Space to place a marker, `e` to end the day, and `y` to confirm. The report at dusk says "✿ clover, in full bloom, 29 m off", and gives you 10 jars for it.

## What's proved, and what's only tested
These rules are proved for every season.
- A bee dances only for a real patch that she found open that day, and each run is within the level's bounds, by the sun as that run starts.
- The notebook has just the runs that ended while you followed their dancer, and a pinned run still points to the same place.
- The sun that's chosen for the map is the one described above, and is never one that was behind cloud.
- A marker finds the nearest blooming patch in its reach that nobody has found, and no patch rewards two markers.
- The hives move only overnight, to the marker that you chose. Your honey is your finds and your harvests, and the jars that dusk forecasts for a move are never more than you'll get.
- By day and at dusk, the map tells you nothing about the patches beyond your markers, your chalk and the ◇.

The proofs take the trigonometry on trust, and they don't rule out a crash. That the next day starts only in the evening, and at a marker that exists, is checked on every call.

The rest is only tested. That includes the trigonometry, the keys, where everything is drawn, and that neither a page on the screen nor the report at dusk gives away a patch. It also includes that the bees dance for every patch in range, that new flowers open near the ◇, and that the goals are fair. Simulated players who read the dances win at least three seasons in four, and those who guess win at most one in five.
