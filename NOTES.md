# Notes

## Open questions
SPEC.md is a brief, so these were decided here.
- **Do the marks move the hives by themselves?** No. At dusk the player chooses among the marks, or stays. The hives travel together on one wagon, and can go nowhere but to a mark.
- **What is "the time of the dance", when the sun moves during it?** Each waggle run uses the sun at the moment that the run starts.
- **Does the player ever see the flowers?** A patch appears on the map at dusk if a marker found it. The others appear only when the season is over.

## Rules that must always hold
1. A bee dances only for a real patch that she has visited, while its flowers were open.
2. Every run points to that patch from where the hives are, by the sun at that moment, and its angle and duration are off by no more than the level says.
3. No patch rewards two markers, even on different days.
4. A marker on a blooming patch that nobody has found is rewarded, and a marker on bare ground never is.
5. The hives move only overnight, and only to a place that I marked.
6. The map shows no patch that I haven't found, until the season is over.
7. Reading the dances wins a season, and guessing doesn't.
