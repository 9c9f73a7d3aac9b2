# Reading the Bees' Dances

A terminal game. Your hives stand in country that you can't see. Follow the bees who dance on the comb, average their runs by eye, and mark the flowers on a blank map, while the sun turns the meaning of every direction.

    stet build
    tmp/main            # a new country
    tmp/main --seed 7   # the same country each time

It needs a UTF-8 terminal of at least 80 by 24, with a font that has braille. A larger one gives a finer picture.

## How to play
- **Angle.** Up on the comb means toward the sun. With the sun at 120°, a run at +30 points to 150°. The sun turns 15° an hour, and a day takes about five minutes.
- **Time.** Each second of waggling is a kilometer.
- **Runs.** Each is a little off, so take their middle. A bee makes 6 for a patch that's opening, 9 for one in full bloom, and 4 for one that's fading.
- **Dusk.** The first marker on each patch earns 10 jars of honey. Then move the hives to a marker, or stay. They gather most beside a full bloom, and new patches open farther off each day.

Gather the level's goal to win the season. There are four levels, each with wilder dancers and less help than the last.

| Key | What it does |
|-|-|
| 1 to 6, Tab, Esc | follow a dancer, follow the next, go back to the whole comb |
| ← → ↑ ↓ | turn the aim 3°, or move it 50 m |
| a d w s | turn the aim 15°, or move it 250 m |
| Space, u | place a marker, take back the last |
| p, z, e | pause, wait an hour, end the day |
| ?, q | help, leave |

## What's proved
- A bee dances only for one of the country's patches, after she herself has flown to it that day, found it open and come home.
- Every run is within the level's stated bounds of that patch's distance and bearing from the hives, by the sun at the moment that the run starts.
- No patch rewards two markers.
- When markers are checked, one finds a patch only if that's real, in bloom and within reach. One finds nothing only if every such patch has rewarded another marker.
- The hives move only overnight, and only to a marker.

## What's only tested
- The trigonometry that gives a bearing, the sun's path between dawn, noon and dusk, and the hours when flowers are open. The proofs take these as they are.
- That the bees do dance for every patch in range, and how honey is added up.
- Everything on the screen, including that the map gives away no patch. One test finds patches from nothing but the drawn screen.
- That the goals are fair. Simulated players who read the dances usually win, and those who guess or forget the sun seldom do.
