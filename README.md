# Drain the Terrain Tiles

This command finds where water would pond on a height map that's too large for memory. It fetches the map's tiles from a folder or a flaky server, and writes the depth of water on every cell, a list of the ponds with their volumes, and a list of the areas that it can't be sure of.

Every hollow is filled until it overflows. Water leaves only at the edge of the map, and by any outlets that you add. A tile that never arrives is not taken for a wall or a drain, and any depth that depends on it is marked uncertain.

## Running it

You give the command a STORE, which is a folder or an http or https URL that needs no sign-in, and a folder OUT for the results. The store holds three kinds of file.

| File | What it holds |
|-|-|
| `map.json` | It gives the size of the map and of a tile in cells, and the cell size and the north-west corner in meters. The last row and column of tiles end where the map does. |
| `r0c0.asc`, `r0c1.asc`, … | The tiles are Esri ASCII grids of heights in meters, named by row and column from the north-west. A NODATA cell is unknown ground. |
| `SHA256SUMS` | It has the tiles' checksums, so write it again when a tile changes. List map.json too, or a wrong copy of it may be believed. |

Run `stet build` first. It writes the program to tmp/main, beside a TLS helper that has to stay with it. This example then makes a store of two small tiles, with one hollow across their seam, and solves it:

```sh
mkdir -p tmp/tiles && cd tmp/tiles
echo '{"rows": 3, "columns": 4, "tile_rows": 3, "tile_columns": 2,
  "cell_size": 1, "west": 0, "north": 3}' > map.json
printf 'ncols 2\nnrows 3\nxllcorner 0\nyllcorner 0\ncellsize 1\n9 9\n9 1\n9 9\n' > r0c0.asc
printf 'ncols 2\nnrows 3\nxllcorner 2\nyllcorner 0\ncellsize 1\n9 9\n2 5\n9 9\n' > r0c1.asc
sha256sum map.json *.asc > SHA256SUMS
cd ../..
tmp/main tmp/tiles tmp/result
cat tmp/result/ponds.csv
```
```text
Summaries: 0 kept, 2 new
Tiles: 2 (0 missing)
Ponds: 1 (0 uncertain)
Water: 7 m3
Uncertain area: 0 m2
row,column,x,y,certain,level_m,max_level_m,depth_cm,area_m2,volume_m3
1,1,1.5,1.5,yes,5.00,5.00,400,2,7
```

To resume a run, or to try the missing tiles again, repeat the command. OUT keeps a copy of each tile and a summary of how it spills, so only the tiles that are missing or have changed are fetched.

## Reading the results

In the example, the hollow fills until it overflows the map's east edge at 5 m. The pond is 400 cm deep at most, covers 2 m2 and holds 7 m3. The `Summaries` line says how many tiles' summaries came from an earlier run. If any ground is uncertain, the `Water` line says "at least".

| In OUT | What it holds |
|-|-|
| `report.txt` | It has the totals, and says why each missing tile is missing. If this file isn't there, the results are unfinished. |
| `depths/r0c0.asc`, … | These grids have the depths in whole centimeters. A depth of -9999 is uncertain. |
| `ponds.csv` | Each connected stretch of cells where water is sure to stand has a line, with its first cell (`row`, `column`, `x`, `y`), its level, greatest depth, area and volume. If `certain` is `no`, those four are lower bounds, and the level could be up to `max_level_m`. |
| `uncertain.csv` | Each connected stretch of uncertain cells has a line, with its bounding box, its area, how much of that is unknown ground, the least and the most water on the rest, and the tiles that its unknown ground is in. |
| `drain_report.csv` | With `--drains`, it has each drain's name, sill and state. A run without that option removes it. |
| `work/` | It has the summaries and the copies of the tiles, so it's as large as the store. Remove it once you won't resume. |

An empty maximum in either table means that there's no limit.

The command exits with 0 if every tile arrived, and with 3 if it wrote its results without some. It exits with 1 if it couldn't finish, 2 for a wrong command line, and 102 if memory ran out.

## Options

    tmp/main STORE OUT [--jobs 8] [--attempts 5] [--timeout 60s] [--drains FILE] [--min-volume M3]

- `--jobs` is how many tiles are fetched and worked on at once, and so how many are in memory. The default is 8.
- `--attempts` is how many times each file is tried, with growing pauses in between. The default is 5. After that a tile counts as missing, and a run that lacks map.json or SHA256SUMS fails.
- `--timeout` is how long a server has to send the whole file in each attempt, such as `90s` or `5m`. The default is 60 seconds. It doesn't apply to a folder.

### Outlets and culverts

Heights show a road embankment, but not the culvert under it. `--drains FILE` adds such things from a local CSV file. Here a pump lowers the example's pond to 3 m:

```sh
echo 'name,kind,x,y,to_x,to_y,level_m
Pump,outlet,1.5,1.5,,,3' > tmp/drains.csv
tmp/main tmp/tiles tmp/result --drains tmp/drains.csv
cat tmp/result/drain_report.csv
```
```text
Summaries: 1 kept, 1 new
Tiles: 2 (0 missing)
Ponds: 1 (0 uncertain)
Water: 3 m3
Uncertain area: 0 m2
Drains: 1 (0 drowned, 0 uncertain)
name,sill_m,state
Pump,3.00,clear
```

- Each drain needs a name of its own, and its points are in the map's meters. Its sill is the highest of `level_m`, which may be empty, and the ground at its ends.
- An `outlet` has one point. Water above its sill there leaves the map.
- A `culvert`, such as `Mill Lane,culvert,1.5,1.5,3.5,1.5,`, joins its two cells in both directions, however far apart they are, like a pass at the height of its sill.
- A drain is `drowned` if water stands above its sill at either end, `clear` if not, and `uncertain` if unknown ground could make it either. With an end on unknown ground, it's `uncertain` and has no sill.

To try another design, edit FILE and run into the same OUT. A bad FILE refuses the run, and the message names its first bad line.

### Leaving out puddles

Survey noise makes a great many tiny ponds. `--min-volume M3` leaves out of ponds.csv those that hold less than M3 cubic meters, after any draining. The report then has a line such as `Too small to list: 1 (0.04 m3)`, and its `Ponds` and `Water` lines still count every pond. An uncertain pond always stays, since it may hold far more than its `volume_m3`.

## Limits

**A survey that's ringed by NODATA is uncertain everywhere,** until you give its sea a height or its river an outlet. NODATA is unknown ground, just like a missing tile, so it could be holding back any depth of water.

- A map may have at most 1,000,000 tiles.
- Memory holds `--jobs` tiles, and data on the edges and the drains of the rest. On four cores, 256 tiles of a million cells each (1.7 GB) took 55 seconds and 200 MB, and a million tiles of one cell each took 7 to 14 minutes and about 840 MB. On 16 million cells, a chain of 10,000 drains took about a tenth more time, and up to about a third more memory.
- Heights and levels are rounded to the nearest centimeter, with halves away from zero. That's exact for up to 15 significant digits. With more, a number may be read as its neighbor, so 1.0049999999999999 is taken for 1.005, and becomes 1.01.
- The NODATA mark is the header's `NODATA_value`, or -9999 if it has none. When the header names another mark, -9999 is ground.
- M3 is from 0 to 1000000000, in digits with at most three after a point.
- A run is refused if SHA256SUMS lists a tile that's beyond the map. Enlarge map.json, or take the tile out of SHA256SUMS to crop the map. This check misses such a tile if the list broke off before it, but after all the map's own tiles. That takes a server that gives no length, or a list that's still being written.
- Other files in SHA256SUMS are ignored. But a list that lacks a tile and has no last line ending is refused as cut short, unless it ends in `.asc`.
- STORE, OUT and FILE may be links, but a link inside STORE or OUT can't lead out of it. STORE can't be inside OUT, and FILE can't be one of OUT's results, or in its depths/ or work/.
- Only one run can use OUT at a time. If OUT is removed, moved or repointed meanwhile, the run either finishes in the folder that it began in, or exits with 1 and says why.

NOTES.md has the rules for rarer cases.

## What's proved, and what's only tested

The proofs are about the steps of a run, and not the whole command. So for every rule below, it's only tested that the inputs are read correctly, that each step is handed the right tile, drains, summary and levels, and that the results say what was found, with the right m2 and m3. It's also only tested that a run ends and never panics, and what time and memory it takes.

**Depths.** The right answer is the highest water that stays on the whole map, with its drains. The program works out two levels for each cell, one with the unknown ground very low and one with it very high. src/terrain.stet defines the right answer, and src/promises.stet proves these rules for any map, drains and division into tiles:
- Whatever the unknown ground holds, a depth that's given is the right one, and the true level lies between the cell's two levels.
- A cell gets a depth exactly when its ground is known and its two levels agree. If all the ground is known, every cell gets one.
- However the same known heights are divided, and whatever the order of the drains, each cell gets the same depth, or is always uncertain.
- Adding drains never raises either of a cell's levels, and so never deepens its water.

**Drains.** These are proved of judging a drain by the levels at its ends:
- Whatever the unknown ground holds, a sill that's given is the true one, and so is a state of `drowned` or `clear`.
- A drain lacks a sill exactly when an end is on unknown ground, and it's then `uncertain`. One whose ends both have a depth isn't `uncertain`.

It's only tested that no other drain is called uncertain without cause, that FILE's points land in the right cells, that its first bad line is named, and that it's never overwritten.

**Ponds.** Each of these steps is proved by itself:
- On a tile, each cell where water is sure to stand is counted once, and each part of a pond has the area and the water of just its own cells. A part is only certain if each of its depths is, and none of the tile's ground beside it is unknown.
- Stitching the tiles puts each part in just one pond, and parts that touch in the same one. A pond has the area and the water of just its own parts. It's only certain if none of them could have a higher level, or is beside unknown ground.
- Listing a pond adds it to the totals. It then either gets its line or is counted as too small, with all its water. It's too small exactly when there's a minimum, and it's certain and holds less than that.

No proof leads all the way from the heights to ponds.csv. It's only tested that each step's ponds reach the next and add up to the report's totals, that they're the same in every division, that separate ones are never merged, and that none is called uncertain without cause. A pond's position, levels and greatest depth, the number of uncertain ponds, and all of uncertain.csv are only tested too.

**Fetching and resuming.** These are proved:
- Heights are only read from a file that has the checksum which was looked up for that tile.
- A tile that's reported missing before the summaries are joined is joined as unknown ground. That its own depths are then written as uncertain is only tested.
- A new summary of a tile that arrived holds water just as the ground that was read does, and is handed over to be saved before the join. A tile whose saved summary is found isn't summarized again.
- The bytes of a summary read back unchanged, and only for the same version of the same tile, with drains ending on the same cells.
- OUT isn't set up until map.json, SHA256SUMS and any FILE have been accepted. From then on, files are only changed through an open folder. That it's the folder which the run began in is only tested.

It's only tested that summaries reach the disk, that a later run finds the right ones, and that it gives the same answer as a first run. A saved summary that has the right checksums is trusted. Every run checks that its copy of SHA256SUMS lists no tile beyond the map, but telling which names are beyond it is only tested.

**The tests** compare depths, ponds, uncertain areas and drains with a plain model of the whole map, on generated maps, divisions, gaps and drains. Those in src/tests/, which has a file for each subject, run the whole command on a simulated machine, with a flaky store, kills, power cuts, a failing disk and a second run at once. The scripts in test/ try the built program with real servers and links, and measure its time and memory. `stet prove` checks the proofs, and `stet test --scripts` runs all the tests but slow/million_tiles.py. One script needs openssl.
