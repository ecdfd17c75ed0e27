# Notes

## Open questions
SPEC.md is a brief, so these were decided without the owner.

- **What does the store look like?** It's taken to be a folder or an HTTP address with no sign-in, holding Esri ASCII grids, a `map.json` and a `SHA256SUMS`. Without the checksums, a garbled tile or an outdated summary couldn't be told from a good one.
- **Does water cross the corners of cells?** Here it does, as in most GIS tools that fill hollows. So a diagonal levee that's one cell thick leaks.
- **Is NODATA the sea, or a hole in the survey?** Here it's unknown ground, just like a missing tile. So a survey that's ringed by NODATA is uncertain everywhere, until its sea is given a height.

## Rules that must always hold
1. Water stands as high as it can without running off the edge of the map, and no higher.
2. With all tiles present, I get the same depths, ponds and volumes however the map is divided.
3. A depth that's given as a number is right whatever the missing tiles hold. Any other depth is marked uncertain.
4. Each pond is listed once, with all its water, and is only called certain if no missing tile could change it.
5. A tile that arrives damaged is never taken for ground.
6. Resuming keeps finished summaries, and gives the same answer as a run that was never interrupted.
7. Only a few tiles are in memory at a time.
