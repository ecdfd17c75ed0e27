# Notes

## Rules that must always hold
1. Water stands as high as it can without leaving by the map's edge or an outlet, and no higher. So adding a drain never deepens it.
2. With all tiles present, I get the same depths, ponds, volumes and drain states however the map is divided, whatever the order of the drains, and whatever was run before.
3. A depth that's given as a number is right whatever the missing tiles hold. Any other depth is marked uncertain. Nothing that unknown ground could change, even through a culvert, is given as certain.
4. Each pond is listed once, or else counted once as too small for `--min-volume`, with all its water. So the two kinds add up exactly to the `Ponds` and `Water` lines. A pond is only called certain, or too small, if no unknown ground could change it. So an uncertain pond stays listed, however small it is.
5. A tile that arrives damaged is never taken for ground.
6. Resuming keeps finished summaries, and gives the same answer as a run that was never interrupted. Editing the drains fetches no kept tile again, and remakes at most the summaries of tiles that hold an end of a drain that was added, changed or removed. Changing `--min-volume` fetches no kept tile again, and remakes no summary.
7. Only a few tiles are in memory at a time.
8. A tile that the store lists is never left out of the answer without my being told, within the limit on SHA256SUMS that README.md gives.
9. A run that's refused leaves my earlier results and summaries as they were.
10. `--min-volume` only takes lines out of ponds.csv, and adds one to the report. A run without it gives the same answers even in an OUT that was last written with it.
11. A report.txt and the results beside it come from one run, even if OUT is removed, moved or repointed meanwhile.
12. A run never changes or removes the drains file that I give it.
13. Other files that SHA256SUMS lists never change the answer, within two limits. The list has to keep to its size limit. And if it lacks a tile and has no last line ending, it's taken to be cut short unless it ends in `.asc`.

## Other rules
- The store is a folder or an HTTP address with no sign-in, in the form that README.md gives.
- Water crosses the corners of cells, so a diagonal levee that's one cell thick leaks.
- NODATA is unknown ground, just like a missing tile. So a survey that's ringed by NODATA is uncertain everywhere, until its sea is given a height or its river an outlet.
- The results describe the latest run. One that lacks tiles replaces earlier results, and exits with 3. The summaries stay, so the next good run restores them.
- A value is NODATA if it's the same 32-bit float as the mark. A mark may be of any size, and all numbers that are too large for such a float are the same if they have the same sign. One that isn't the mark makes its tile missing.
- A tile is missing if SHA256SUMS doesn't list it, if no attempt brings a copy that matches, or if it isn't a valid grid of the size and in the place that map.json gives it.
- Any failed fetch is tried again, even "not found". A Retry-After of up to five minutes is obeyed, even if its error page is huge or breaks off, and a longer one ends that file's attempts. Redirects aren't followed.
- A file that's too large counts as a failed fetch. A tile may take 1 MiB and 64 bytes a cell, map.json 1 MiB, and SHA256SUMS 16 MiB and 1 KiB a tile. No more than 16 MiB of an error page is read.
- Every run needs map.json and SHA256SUMS from the store. Without them it fails, and leaves OUT as it was.
- If SHA256SUMS lists map.json and the copy that arrived doesn't match, map.json gets a new set of attempts to bring one that does.
- A SHA256SUMS that lacks a tile is fetched again, and if no attempt brings every tile, the longest copy is used, not counting its other files. A copy that lacks a tile is never used if it's empty or breaks off within a line.
- A tile beyond the map is looked for in the copies of map.json and SHA256SUMS that the run would use, once all their attempts are over. The refusal names the first, by row number and then by column number.
- A name in SHA256SUMS is all that follows the checksum, its space and one more space or star, less any `./` before it and CR after it. So with a further space or star, or a space at its end, it's another file's name, as it is to `sha256sum -c`.
- A listed name such as `r01c02.asc` is judged by its numbers. It refuses the run if it's beyond the map, and otherwise it's ignored, since that tile's name is `r1c2.asc`.
- A summary is made again if it was saved by a version of the program that read tiles differently.
- If a tile has a summary but is gone from both work/ and the store, its own depths are uncertain, and so is any drain with an end on it. The rest of the map still uses its summary, unless that was made for drains that end on other cells of the tile. Then it's missing like any other tile.
- A pond beside unknown ground isn't certain even if its level is, since it may go on there. Water on both sides of unknown ground is listed as separate ponds.
- The order of the lines in ponds.csv and uncertain.csv depends on the division: first those inside each tile, and then those that reach a tile's edge.
- `--min-volume` judges a whole pond, and never its part on one tile. M3 may have any number of leading zeros.
- The `Too small to list` line never says "at least", since the ponds that it counts are all certain.
- A run is refused while another uses OUT, or if the store is inside OUT. It removes depth files that are named like tiles which the map no longer has.
- If OUT is moved or repointed while map.json and SHA256SUMS are being fetched, the run stops, and after that it finishes in the old folder. A run that began with no OUT stops if it then finds one that isn't empty.
- depths/ and work/ may be links to other folders in OUT. A link in place of a file that the run saves there fails the run.
- A number in the drains file is spelled like a height, so it may have a sign or an exponent, but no spaces around it. A `level_m` of -9999 is a level, and not NODATA.
- Drains' names, their kinds and the header are compared exactly, with their case and spaces. Names are written to drain_report.csv unchanged.
- A drains file counts as one of OUT's results or its work if it's the same file as one, as by a hard link, or if a link there leads to it within OUT. So does one at the top of OUT that's named like the hidden draft of a save, such as `.ponds.csv.d71d3c01ad4f8099.saving~`, since a run would remove it.
- The drains file has to be UTF-8. A bad drain that spans lines, by a line break within quotes, is named by its first line.
- On 16 million cells, 10,000 drains at most double the time and the memory, even in one long chain.
- A map.json that makes more than 1,000,000 tiles, or is beyond any other limit, counts as a failed fetch.
- The other limits come from the sizes of numbers: heights within 100 km, tiles of up to 65,535 cells a side, maps of up to a billion a side, a north-west corner within a million km of the origin, and cells of up to 1 km. The corner and the cell size are in whole millimeters. Memory runs out well before the largest tiles and maps.
