# Notes

## Rules that must always hold
1. Water stands as high as it can without leaving by the map's edge or an outlet, and no higher. So adding a drain never deepens it.
2. With all tiles present, I get the same depths, ponds, volumes and drain states however the map is divided, whatever the order of the drains, and whatever was run before.
3. A depth that's given as a number is right whatever the missing tiles hold. Any other depth is marked uncertain. Nothing that unknown ground could change, even through a culvert, is given as certain, or left out as too small.
4. Each pond is listed once, or else counted once as too small, with all its water, so the two kinds add up exactly to the `Ponds` and `Water` lines. `--min-volume` judges the whole pond, by an exact comparison. It only takes lines out of ponds.csv, and adds one to the report. That line never says "at least", since its ponds are all certain.
5. A tile that arrives damaged is never taken for ground.
6. Resuming keeps finished summaries, and gives the same answer as a run that was never interrupted. Changing the options or the drains fetches no kept tile again, and only remakes the summary of a tile if drains now end on other cells of it.
7. Only a few tiles are in memory at a time.
8. A tile that the store lists is never left out of the answer without my being told, within the limit that README.md gives on finding tiles beyond the map.
9. Other files that SHA256SUMS lists never change the answer, whatever bytes their names have and however often they're listed. This has two limits. The list has to keep to its size limit. And if it lacks a tile and has no last line ending, it's cut short unless it ends in `.asc`.
10. A run that's refused, or can't get map.json and SHA256SUMS, leaves OUT as it was.
11. A report.txt and the results beside it come from one run, even if OUT is removed, moved or repointed meanwhile.
12. A run never changes or removes the drains file that I give it.

## Other rules

### Water and ponds
- Water crosses the corners of cells, so a diagonal levee that's one cell thick leaks.
- A pond beside unknown ground isn't certain even if its level is, since it may go on there. Water on both sides of unknown ground is listed as separate ponds.
- The order of the lines in ponds.csv and uncertain.csv depends on the division: first those inside each tile, and then those that reach a tile's edge.

### The store
- Any failed fetch is tried again, even "not found". A Retry-After of up to five minutes is obeyed, even if its error page is huge or breaks off, and a longer one ends that file's attempts. Redirects aren't followed.
- A file that's too large counts as a failed fetch. A tile may take 1 MiB and 64 bytes a cell, map.json 1 MiB, and SHA256SUMS 16 MiB and 1 KiB a tile. No more than 16 MiB of an error page is read.
- A tile is missing if SHA256SUMS doesn't list it, if no attempt brings a copy that matches, or if it isn't a valid grid of the size and in the place that map.json gives it. Files that aren't listed are ignored.
- A value is NODATA if it's the same 32-bit float as the mark. A mark may be of any size, and all numbers that are too large for such a float are the same if they have the same sign. One that isn't the mark makes its tile missing.
- Heights have to be within 100 km, tiles at most 65,535 cells a side, maps at most a billion a side, the north-west corner within a million km of the origin, and cells at most 1 km. The corner and the cell size are in whole millimeters. A map.json that's beyond any limit counts as a failed fetch. Memory runs out well before the largest tiles and maps.

### SHA256SUMS
- A name is all that follows the checksum, its space and one more space or star, less any `./` before it and CR after it. So with a further space or star, or a space at its end, it's another file's name, as it is to `sha256sum -c`.
- A copy counts as a failed fetch if it's cut short, has a line that isn't a checksum and a name, or has two different checksums for map.json or a tile. One that just lacks a tile is fetched again too, and if no attempt brings every tile, the longest such copy is used, not counting its other files. If map.json doesn't match the copy that's used, it gets a new set of attempts.
- Once all the attempts at both files are over, a listed tile that's beyond the map refuses the run with exit 1. The message names the first, by row number and then by column number. A name such as `r01c02.asc` counts if its numbers are beyond the map, and is otherwise ignored, since that tile's name is `r1c2.asc`.

### OUT
- The results describe the latest run, even one that lacks tiles. The summaries stay, so the next good run restores the rest. A run removes depth files that are named like tiles which the map no longer has.
- A summary is made again if it was saved by a version of the program that read tiles differently.
- If a tile has a summary but is gone from both work/ and the store, its own depths are uncertain, and so is any drain with an end on it. The rest of the map still uses its summary, unless that was made for drains that end on other cells of the tile. Then it's missing like any other tile.
- If OUT is moved or repointed while map.json and SHA256SUMS are being fetched, the run stops, and after that it finishes in the old folder. A second run can start in the new OUT at once. A run that began with no OUT stops if it then finds one that isn't empty.
- A tile that's a link out of STORE is missing. depths/ and work/ may be links to other folders in OUT, but the run fails if one leads out of OUT, or if there's a link in place of a file that it saves.

### Drains and `--min-volume`
- Drains may chain, loop and share cells. A culvert changes no ground, holds no water, and doesn't merge ponds or uncertain areas in their lists. An area that's only uncertain through a culvert has no unknown ground, and lists no tiles.
- The drains file has to be UTF-8, and may have quoted fields, CRLF, empty lines and a byte-order mark. Its header, kinds and names are compared exactly, with their case and spaces. drain_report.csv has the names unchanged, in the file's order.
- A number in the file is spelled like a height, so it may have a sign or an exponent, but no spaces around it. A point may have any number of decimals, and one on a cell's boundary belongs to the cell east or south of it. `level_m` is limited like a height, but -9999 is a level there, and not NODATA.
- The run is refused with exit 1 if the file can't be read, or has another header, broken quoting, the wrong number of fields, an empty or repeated name, another kind, a bad or missing number, a second point for an outlet, or a point off the map. A bad drain that spans lines, by a line break within quotes, is named by its first line.
- The run is refused with exit 2 if the file is one of OUT's results or its work by any path, link or hard link, or if a link among those leads to it within OUT. So is a file at the top of OUT that's named like the hidden draft of a save, such as `.ponds.csv.d71d3c01ad4f8099.saving~`, since a run would remove it. Any other file in OUT will do.
- On 16 million cells, 10,000 drains at most double the time and the memory, even in one long chain.
- M3 may have any number of leading zeros.
