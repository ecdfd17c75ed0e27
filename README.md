# Drain the Terrain Tiles

Finds where water would pond across a height map that's too large for memory. It fetches tiles concurrently from a flaky store, summarizes how each one spills toward its edges, joins the summaries, and revisits the tiles to write water depths. Water leaves only at the edge of the map, and by any outlets that you give it.

A missing tile is never taken for a wall or a drain. The map is solved as if the unknown ground were lower than any other, and again as if it were higher. A depth is given where the two agree, and is marked uncertain where they don't.

## Running it

`stet build` writes the program to tmp/main, beside a TLS helper that has to stay with it.

    tmp/main STORE OUT [--drains FILE] [--min-volume M3] [--jobs 8] [--attempts 5] [--timeout 60s]

STORE is a folder, or an http or https URL. This tries it on two small tiles:

```sh
mkdir -p tmp/tiles && cd tmp/tiles
echo '{"rows": 3, "columns": 4, "tile_rows": 3, "tile_columns": 2,
  "cell_size": 1, "west": 0, "north": 3}' > map.json
printf 'ncols 2\nnrows 3\nxllcorner 0\nyllcorner 0\ncellsize 1\n9 9\n9 1\n9 9\n' > r0c0.asc
printf 'ncols 2\nnrows 3\nxllcorner 2\nyllcorner 0\ncellsize 1\n9 9\n2 5\n9 9\n' > r0c1.asc
sha256sum map.json *.asc > SHA256SUMS
cd ../..
tmp/main tmp/tiles tmp/result
```
```text
Summaries: 0 kept, 2 new
Tiles: 2 (0 missing)
Ponds: 1 (0 uncertain)
Water: 7 m3
Uncertain area: 0 m2
```

It exits with 0 if every tile arrived, 3 if it wrote its results without some, 1 if it couldn't finish (102 if memory ran out), and 2 for a wrong command line. **To resume,** or to try the missing tiles again, repeat the command.

A run changes only the folder that it began in. If OUT is removed, moved or repointed meanwhile, the run either finishes in that folder, or exits with 1 and says why. So a second run can start in the new OUT at once.

STORE, OUT and FILE may themselves be links. A link inside STORE or OUT that leads out of it is denied, so a tile that's such a link is missing, and a work/ that's one fails the run.

## Outlets and culverts

Heights show a road embankment, but not the culvert under it. `--drains FILE` adds such things from a local CSV file. Here a road that's 8 m high holds back 7 m3, until a culvert lets the water down to the ground on its far side:

```sh
mkdir -p tmp/road && cd tmp/road
echo '{"rows": 3, "columns": 5, "tile_rows": 3, "tile_columns": 5,
  "cell_size": 1, "west": 0, "north": 3}' > map.json
printf 'ncols 5\nnrows 3\nxllcorner 0\nyllcorner 0\ncellsize 1\n' > r0c0.asc
printf '9 9 9 9 9\n9 1 8 3 2\n9 9 9 9 9\n' >> r0c0.asc
sha256sum map.json *.asc > SHA256SUMS
cd ../..
echo 'name,kind,x,y,to_x,to_y,level_m
Mill Lane,culvert,1.5,1.5,3.5,1.5,' > tmp/drains.csv
tmp/main tmp/road tmp/road-result --drains tmp/drains.csv
cat tmp/road-result/drain_report.csv
```
```text
Summaries: 0 kept, 1 new
Tiles: 1 (0 missing)
Ponds: 1 (0 uncertain)
Water: 2 m3
Uncertain area: 0 m2
Drains: 1 (0 drowned, 0 uncertain)
name,sill_m,state
Mill Lane,3.00,clear
```

- Points are in the map's meters, with any number of decimals. One on a cell's boundary belongs to the cell east or south of it.
- A drain's sill is the highest of `level_m` and the ground at its ends. `level_m` may be empty, and is rounded and limited like a height.
- An `outlet`, such as `Pump 2,outlet,1.5,1.5,,,2.4`, has one point. Water above its sill there leaves the map.
- A `culvert` joins its two cells in both directions, however far apart, like a pass at the height of its sill. It changes no ground, holds no water, and doesn't merge ponds or uncertain areas in their lists.
- Drains may chain, loop and share cells. An end may be on unknown ground, and whatever depends on that ground is uncertain.

FILE may have quoted fields, CRLF, empty lines and a byte-order mark. A run is refused, with exit 1 and OUT as it was, if FILE can't be read or has another header, broken quoting, the wrong number of fields, an empty or repeated name, another kind, a bad or missing number, a second point for an outlet, or a point off the map. The message names the first bad line.

FILE may be kept in OUT, but not where a run would overwrite it. A run is refused, with exit 2 and OUT as it was, if FILE is, or leads by links to, OUT's report.txt, ponds.csv, uncertain.csv or drain_report.csv, or anything in its depths/ or work/.

**To try another design,** edit FILE and run into the same OUT. No kept tile is fetched again, and a summary is only made again if drains now end on other cells of its tile. On 16 million cells, a chain of 10,000 drains took about a tenth more time, and up to about a third more memory.

## Leaving out puddles

Survey noise makes a great many tiny ponds. `--min-volume M3` leaves out of ponds.csv those that hold less than M3 cubic meters. Here the pits hold 0.04, 1 and 7 m3:

```sh
mkdir -p tmp/pits && cd tmp/pits
echo '{"rows": 3, "columns": 7, "tile_rows": 3, "tile_columns": 7,
  "cell_size": 1, "west": 0, "north": 3}' > map.json
printf 'ncols 7\nnrows 3\nxllcorner 0\nyllcorner 0\ncellsize 1\n' > r0c0.asc
printf '9 9 9 9 9 9 9\n9 8.96 9 8 9 2 9\n9 9 9 9 9 9 9\n' >> r0c0.asc
sha256sum map.json *.asc > SHA256SUMS
cd ../..
tmp/main tmp/pits tmp/pits-result --min-volume 1
cat tmp/pits-result/ponds.csv
```
```text
Summaries: 0 kept, 1 new
Tiles: 1 (0 missing)
Ponds: 3 (0 uncertain)
Water: 8.04 m3
Too small to list: 1 (0.04 m3)
Uncertain area: 0 m2
row,column,x,y,certain,level_m,max_level_m,depth_cm,area_m2,volume_m3
1,3,3.5,1.5,yes,9.00,9.00,100,1,1
1,5,5.5,1.5,yes,9.00,9.00,700,1,7
```

- M3 is from 0 to 1000000000, in digits with at most three after a point. The comparison is exact, and a pond that holds just M3 stays.
- With `--drains`, it's the water that's left after draining that counts.
- A pond whose `certain` is `no` always stays, since it may hold far more than its `volume_m3`.
- The `Ponds` and `Water` lines still count every pond, and the other results don't change.

**To try another value,** run into the same OUT. No kept tile is fetched again, and no summary is made again.

## The store

| File | What it holds |
|-|-|
| `map.json` | The size of the map and of a tile in cells, and the cell size and north-west corner in meters. The last row and column of tiles end where the map does. It may make at most 1,000,000 tiles. |
| `r0c0.asc`, `r0c1.asc`, … | Esri ASCII grids of heights in meters, named by row and column from the north-west. NODATA is unknown ground. |
| `SHA256SUMS` | The tiles' checksums. Write it again when a tile changes, and the next run fetches just that tile. List map.json too, or a wrong copy of it may be believed. |

Heights are rounded to the nearest centimeter, with halves away from zero. That's exact for heights and levels of up to 15 significant digits. With more, a number may be read as its neighbor: 1.0049999999999999 is how tools print 1.005, and becomes 1.01.

The NODATA mark is the header's `NODATA_value`, or -9999 if it has none. When the header names another mark, -9999 is ground.

A run is refused, with exit 1 and OUT as it was, if SHA256SUMS lists a tile whose row or column map.json doesn't have. Enlarge map.json, or to crop the map, take the tile out of SHA256SUMS. Files that aren't listed are ignored, and so are other listed names, such as `old/r0c1.asc` or `r0c1.prj`, whatever bytes they have and however often they're listed. Two different checksums for map.json or a tile make a failed fetch, and so does a line that isn't a checksum and a name.

That check has a limit. The first copy of SHA256SUMS that has all the map's tiles is used, so if it broke off before a tile that's beyond the map, that tile is never seen and the run isn't refused. It takes a server that gives no length, or a list that's still being written, as well as a map.json that's too small.

## The results

| In OUT | What it holds |
|-|-|
| `depths/r0c0.asc`, … | Depths in whole centimeters. -9999 means uncertain. |
| `ponds.csv` | A line for each connected stretch of cells where water is sure to stand, with its first cell (`row`, `column`, `x`, `y`), its level, greatest depth, area and volume. If `certain` is `no`, those four are lower bounds, and the level could be up to `max_level_m`. With `--min-volume`, small ponds are left out. |
| `uncertain.csv` | A line for each connected stretch of uncertain cells, with its bounding box, its area, how much of that is unknown ground, the least and the most water on the rest, and the tiles that its unknown ground is in. One that's only uncertain through a culvert has no unknown ground, and lists no tiles. |
| `drain_report.csv` | With `--drains`, each drain's name, sill and state, in FILE's order. It's `drowned` if water stands above the sill at either end, `clear` if not, and `uncertain` if unknown ground could make it either. With an end on unknown ground, it's `uncertain` and has no sill. A run without the option removes this file. |
| `report.txt` | The totals, and why each missing tile is missing. If this file isn't there, the results are unfinished. |
| `work/` | The summaries and a copy of each tile, so it's as large as the store. Remove it once you won't resume. |

An empty maximum means that there's no limit.

Memory holds `--jobs` tiles, and data on the edges and the drains of the rest. On four cores, 256 tiles of a million cells each (1.7 GB) took 55 seconds and 200 MB.

## What's proved, and what's tested

The proofs are about the steps of a run, and not the whole command. These are only tested, for every rule below:
- That a run hands each step the right tile, drains, summary and levels.
- That grids, map.json, SHA256SUMS, FILE and M3 are read correctly.
- That the depth files, the tables and the report say what was found, with the right m2 and m3.
- That a run ends and never panics, and the time and memory that it takes.

**Depths.** The right answer is the highest water that stays on the whole map, with its outlets and culverts. Water passes between cells that share a side or just a corner. The program works out two levels for each cell, one with the unknown ground very low and one with it very high.

These are proved of summarizing, joining and revisiting together, for any map, heights, drains and division into tiles:
- Whatever the unknown ground holds, a depth that's given is the right one, and the true level lies between the cell's two levels.
- A cell gets a depth exactly when its ground is known and its two levels agree. If all the ground is known, every cell gets one.
- However the same known heights are divided, and whatever the order of the drains, each cell gets the same depth, or is always uncertain.
- Adding drains never raises either of a cell's levels, and so never deepens its water.

src/terrain.stet defines the right answer, and src/promises.stet has these rules.

**Drains.** These are proved of judging a drain by the levels at its ends:
- Whatever the unknown ground holds, a sill that's given is the true one, and so is a state of `drowned` or `clear`.
- A drain lacks a sill exactly when an end is on unknown ground, and it's then `uncertain`.
- A drain whose ends both have a depth isn't `uncertain`. So with all the ground known, every drain has its true state.

It's only tested that no other drain is called uncertain without cause, that FILE's points land in the right cells, that its first bad line is named, and that it's never overwritten.

**Ponds.** The program finds each pond's part on each tile, stitches together the parts that touch across tiles, and then lists the pond. Each of those steps is proved by itself:
- On a tile, each cell where water is sure to stand is counted once, and a part has the area and the water of just its own cells.
- A part is only certain if each of its depths is, and none of the tile's ground beside it is unknown. Known ground beside water of a certain depth is certain too, so the shore can't move.
- Stitching puts each part in just one pond, and parts that touch in the same one. A pond has the area and the water of just its own parts.
- A stitched pond is only certain if none of its parts could have a higher level, or is beside unknown ground on any tile.
- Listing a pond adds it to the number of ponds and to their water. It then either gets its line or is counted as too small, with all its water, but never both.
- A pond is too small exactly when there's a minimum, and the pond is certain and holds less than that.

No proof leads all the way from the heights to ponds.csv. These are only tested:
- That every part and every pond reaches the next step as it was found, and so that the listed and small ponds add up to the `Ponds` and `Water` lines.
- That the ponds are the same in every division, that separate ones are never merged, and that none is called uncertain without cause.
- A pond's position, levels and greatest depth, the number of uncertain ponds, and all of uncertain.csv.

**Fetching and resuming.** These are proved:
- Heights are only read from a file that has the checksum which was looked up for that tile.
- A tile that's reported missing before the join is joined as unknown ground, and so neither as a wall nor as a drain. That its own depths are then written as uncertain is only tested.
- A new summary of a tile that arrived is handed over to be saved before the join. What's handed over holds water just as the ground that was read does.
- The bytes of a summary read back unchanged, and only for the same version of the same tile, with drains ending on the same cells.
- A tile whose saved summary is found isn't summarized again.
- OUT isn't set up for the results until map.json, SHA256SUMS and any file of drains have been read and accepted.
- From then on, files are only changed through an open folder, and never by a path. That it's the folder which the run began in is only tested.

It's only tested that summaries reach the disk, that a later run finds the right ones, and that it gives the same answer as a first run, even after the drains or `--min-volume` change. A saved summary that has the right checksums is trusted.

Every run checks that its copy of SHA256SUMS lists no tile beyond the map. Telling which names are beyond it is only tested.

**The tests:**
- Depths, uncertainty, ponds and volumes are compared with a plain whole-map model, on generated maps, divisions and missing tiles, and on four landscapes of 41 by 53 cells in ten divisions. Heights span the whole range that's allowed. What's called certain is also tried against random ground in the gaps.
- The model has drains too. Depths, ponds, uncertain areas, sills and states are compared with it on generated drains that chain, loop, share cells and end on unknown ground.
- FILE is put in place of each file that a run writes, and in other files of OUT, and is named by seven kinds of path and link.
- `--min-volume` is compared with the model's ponds, at and just beside their volumes, and with runs without it before and after, in the same OUT.
- The whole command runs against a simulated store with lost replies, redirects, huge error pages, invalid grids, a damaged catalog, a map.json that doesn't fit its tiles, kills, power cuts, a failing disk and a second run at once.
- Files with generated names are added to SHA256SUMS, and the results are compared with a run without them.
- OUT is removed, moved or repointed before each of a run's file operations in turn, and a second run starts in its place.
- It's resumed after generated histories in which tiles change, vanish and come back, and kept work is damaged or lost. Each run is compared with the model, and with a first run that gets every tile.
- Scripts in test/ kill and resume the built program against a real flaky HTTP server. They measure its memory on first and resumed runs, from a folder and from a server that lacks half the tiles, and with files of absurd size. One times 10,000 drains on 16 million cells, one tries links, one replaces OUT during a run, and one needs openssl, and tries an https server.
- slow/million_tiles.py, which the gate doesn't run, gives the built program the most tiles that a map may have. With one cell each, they took 11 to 14 minutes and about 840 MB.
