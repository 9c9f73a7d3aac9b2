# Notes

## Rules that must always hold
1. A bee dances only for a real patch that she has visited while its flowers were open. Every run points to that patch from where the hives are, by the sun at the moment that the run starts, and its angle and duration are off by no more than the level says.
2. A marker goes where I aim it. One on a blooming patch that nobody has found is rewarded, and one on bare ground never is. No patch rewards two markers, even on different days.
3. The hives move only overnight, and only to a place that I marked and chose.
4. Until the season is over, the map shows no patch that I haven't found, and the notebook tells me nothing that I didn't see, whether a patch's place or a hidden sun.
5. Reading the dances wins a season, and guessing seldom does.
6. The notebook has every run that I watched end, once, and no other. Pinned over any page, a run still points to the same place.
7. When the map shows a ☼ beside chalk, the perfect run by that page's sun, turned from the ☼, points to its patch.
8. At every terminal size that the game accepts:
   - The day's map has exactly one ☼, at its sun's bearing, unless that sun is behind cloud. It hides neither the hives nor one of today's markers.
   - Dusk's map has exactly one ◇ besides the legend's, whichever move is picked out.
   - Every word and number on those two maps is whole.

## Other rules

### The country
- Bees forage from 200 m to 2 km from the hives, and the aim covers the same range. They keep dancing for a patch that has been found.
- A patch blooms for three days. Poppies close at 12:00, buckwheat at 13:00, and primroses open at 12:00, but a marker finds them at any hour.
- Each day a patch offers 8, 20 or 4 jars as it opens, blooms and fades. Hives get all of that at the patch, a quarter at 1 km and none at 2 km, whether or not it was found. Ending a day early doesn't reduce it.
- Each day's new patches open within 1.3 km of the spot that dusk named. That spot moves 600 m a day in a straight line.
- On the last level, clouds hide the sun from the player for two hours in three.

### Markers and moves
- A day has 3 markers on the first level and 4 on the others. They're checked in the order that they were placed, and each finds the nearest blooming patch within its reach that nobody has found. So the same two markers can earn 10 jars in one order and 20 in the other.
- A marker is reported as "found already" if earlier markers found every blooming patch within its reach. A miss is close if a blooming patch is within twice its reach. Neither earns anything.
- A marker that's placed while a page is open, or its dance is in close-up, belongs to that page, and is a ▲ in its pollen's color. Any other is a plain △, and one that's placed in close-up before the dance has a page stays so.
- The hives may move to any of today's markers, even a miss, or to an earlier find that will still be in bloom. A place exactly where they stand isn't offered beside "stay here", but one a meter away is. The jars beside each move count only the patches that were found.

### The notebook
- A dance gets a page when the first of its runs ends while she's being followed. Waiting an hour goes on following her, and following her again brings her chalk back and adds to that page. Pages are numbered from 1 each day, without limit.
- By day, the notebook opens at today's newest page, reaches no earlier day's, and stops any following. Following a dancer closes it, and so does dusk. With no pages, `n` only says so, until the next key or the first page.
- A page's sun is the sun at the average of its runs' starts, and the sky at that time decides whether the map shows it. The page itself gives the sun's bearing only if that showed as its first and last runs began, and otherwise the time.
- A page's own runs stay as they were danced. So turned from its sun, the first and last of a long dance may lean about 10° to either side, and their middle holds.
- Today's other pinned pages are drawn with the open one, but not in close-up. Their runs keep their lengths, and don't move the map's ☼.
- The first two levels show where the aim falls on the dial. If the dial has chalk, that goes by its page's sun.
- Once the season is over, the notebook has every day's pages, with nothing pinned. Each gives its patch's true place from that day's hives, the perfect run by its sun, and how far the nearest of its own markers was. Leaving the season discards the notebook.

### The map
- A find appears on the map at the dusk that it's found. The patches that were missed appear when the season is over.
- Where two symbols share a cell, it shows the first of these: the hives, today's marker, the ☼, a patch, a miss. Dusk's ◇ gives way to all of them, and takes the nearest free cell.
- Dusk's legend, the count of markers left and "page's sun" cover a find or a miss that lies under them. Any text covers dots, so a name may cover those of dusk's line.
- Words on one row need a blank between them, and those on neighboring rows don't touch. A symbol may stand right beside a word.
- A blooming find's name goes on its far side from the hives, or else on the near side, and slides in from the map's edge. It's left out if its ✿ is off the map, or both sides have a symbol or another word in the way. An earlier find's name goes first, and the compass's labels go last, where there's still room.
- The last map fills its pane's width or height with the patches, the misses and the route. The hives' numbers go beside whatever they would cover, and days at one place share a label, as in "1,2".

### Seasons
- The clock stops for a pause, for help, for a question, and while the terminal is too small. Aiming and marking work during a pause.
- Every level is open from the start, and exactly its goal is enough to win. One who ignores the dances, but knows where patches tend to grow, wins about one season in eleven on the first two levels, and one in seventy on the others.
- Each season uses the seed after the last one's, and shows it at the end. Nothing is saved, so best scores last until the program ends.
