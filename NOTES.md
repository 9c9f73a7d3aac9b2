# Notes

## Open questions
SPEC.md is a brief, so these were decided here.
- **Do the marks move the hives by themselves?** No. At dusk the player chooses among the marks, or stays. The hives travel together on one wagon, and can go nowhere but to a mark.
- **What is "the time of the dance", when the sun moves during it?** Each waggle run uses the sun at the moment that the run starts.
- **Does the player ever see the flowers?** A patch appears on the map at dusk if a marker found it. The others appear only when the season is over.
- **Which patch does a marker find, if two are within its reach?** The nearer of those that nobody has found. The other is left for a later marker. So two markers can earn 10 jars in one order and 20 in the other. Pairing them with patches for the most finds would avoid that.
- **How much is the player told about tomorrow's flowers?** Dusk gives the distance and direction, from the hives, of a spot that every new patch will open within 1.3 km of. The spot moves 600 m a day in a straight line.
- **How often may guessing win?** Seldom, but not never. A player who ignores the dances, and knows where patches tend to grow, wins about one season in eleven on the first two levels, and one in seventy on the others. Higher goals would cut that, and be harder on beginners.
- **Does the map show a page's sun that was behind cloud?** No, although it's wanted on every level, since that would break rule 9. Nor does it show the present sun there, which would break rule 10. So that chalk has no ☼, beam or "page's sun" beside it. What counts is the sky at the average of the runs' starts, so a page that straddles a cloud's edge may say "seen at" and still have its sun on the map.
- **Which is the "perfect run" of rule 10, when the sun moves during a dance?** The one by the page's sun, as when looking back. A page's own runs stay as danced, so the first and last of a long dance may lean about 10° to either side, and their middle holds.
- **What if a find or a miss lies under dusk's legend?** The legend has to be whole, so it covers them, as "page's sun" does by day. The legend could move aside instead.
- **Does a find that's off the map get its name at the edge?** No. A name slides in only while its ✿'s cell is on the map, or it would put the patch where it isn't.

## Rules that must always hold
1. A bee dances only for a real patch that she has visited, while its flowers were open.
2. Every run points to that patch from where the hives are, by the sun at that moment, and its angle and duration are off by no more than the level says.
3. No patch rewards two markers, even on different days.
4. A marker on a blooming patch that nobody has found is rewarded, and a marker on bare ground never is.
5. The hives move only overnight, and only to a place that I marked.
6. The map shows no patch that I haven't found, until the season is over.
7. Reading the dances wins a season, and guessing seldom does.
8. The notebook has every run that I watched end, once, and no other. Pinned over any page, a run still points to the same place.
9. Until the season is over, the notebook tells me nothing that I didn't see, whether a patch's place or a hidden sun.
10. When the map shows a ☼ beside chalk, a perfect run on the dial, turned from that ☼, points to its patch.
11. Markers go where I aim them, whichever sun the map shows.
12. At every terminal size that the game accepts, the day's map has exactly one ☼, at its sun's bearing, unless that sun is behind cloud. It hides neither the hives nor one of today's markers.
13. At every such size, dusk's map has exactly one ◇ besides the legend's, whichever move is picked out.
14. Every word and number on the day's map and on dusk's is whole.

## Other rules
- Bees forage from 200 m to 2 km from the hives, and the aim covers the same range. They keep dancing for a patch that has been found.
- A patch blooms for three days. Poppies close at 12:00, buckwheat at 13:00, and primroses open at 12:00, but a marker finds them at any hour.
- A day has 3 markers on the first level and 4 on the others. They're checked in the order that they were placed, and each finds at most one patch.
- A marker that misses, but is within twice its reach, is reported as close, and earns nothing.
- The hives may move to any of today's markers, even a miss, or to an earlier find that will still be in bloom. A place exactly where they stand isn't offered beside "stay here", but one a meter away is.
- Each day a patch offers 8, 20 or 4 jars as it opens, blooms and fades. Hives get all of that at the patch, a quarter at 1 km and none at 2 km, whether or not it was found. Ending a day early doesn't reduce it.
- Where two symbols share a cell of the map, it shows the first of these: the hives, today's marker, the ☼, a patch, a miss. Dusk's legend, the count of markers left and "page's sun" may cover a find or a miss in their corners.
- A blooming find's name goes on its far side from the hives, or else on the near side, and slides in from the map's edge. It's left out if both sides have a symbol or another word in the way, and an earlier find's name goes first.
- A compass label is left out if a symbol or another word is in its way.
- Words on one row of the map need a blank between them, and those on neighboring rows don't touch. A symbol may stand right beside a word, and any text covers dots.
- The last map fills its pane's width or height with the patches, the misses and the route. The hives' numbers go beside whatever they would cover, and days at one place share a label, as in "1,2".
- Only the runs that end while a dancer is being followed are traced. Waiting an hour goes on following her.
- A dance gets a page in the notebook when the first such run ends. Following it again brings its chalk back and adds to that page. Pages are numbered from 1 each day, without limit.
- By day, the notebook opens at today's newest page, reaches no earlier day's, and stops any following. The clock runs on. Following a dancer closes it, and so does dusk.
- With no pages, `n` says so until the next key or the first page, and changes nothing else.
- A page's sun is the sun at the average of its runs' starts. The page gives the sun's bearing only if that showed as its first and last runs began, and otherwise the time.
- By day, while the dial has chalk, the map's ☼ and beam are at that page's sun, whatever is pinned, and its bottom right corner says so. Otherwise they're at the present sun. The top line always goes by the present.
- Today's other pinned pages are drawn with the open one, but not in close-up. Each of their runs keeps its length, and is turned to give the same compass bearing by the open page's sun.
- A marker that's placed while a page is open, or its dance is in close-up, belongs to that page, and is a ▲ in its pollen's color. Any other is a plain △, and one that's placed in close-up before the dance has a page stays so. All are judged alike. The count of markers left has a ▲.
- Once the season is over, the notebook has every day's pages, with nothing pinned. Each gives its patch's true place from that day's hives, the perfect run by its sun, and how far the nearest of its own markers was. Leaving the season discards the notebook.
- The first two levels show where the aim falls on the comb's dial. If there's chalk, in close-up or on the open page, that goes by its page's sun.
- On the last level, clouds hide the sun from the player for two hours in three.
- The clock stops for a pause, for help, for a question, and while the terminal is too small. Aiming and marking work during a pause.
- Every level is open from the start. Nothing is saved, so best scores last until the program ends.
- Each season uses the seed after the last one's, and shows it at the end.
