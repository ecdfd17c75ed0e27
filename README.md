# Drain the Terrain Tiles

Finds where water would pond across a height map that's too large for memory. It fetches tiles concurrently from a flaky store, summarizes how each one spills toward its edges, joins the summaries, and revisits the tiles to write water depths. Water leaves only at the edge of the map.

A missing tile is never taken for a wall or a drain. The map is solved as if the unknown ground were lower than any other, and again as if it were higher. A depth is given where the two agree, and is marked uncertain where they don't.

## Running it

`stet build` writes the program to tmp/main, beside a TLS helper that has to stay with it.

    tmp/main STORE OUT [--jobs 8] [--attempts 5] [--timeout 60s]

STORE is a folder, or an http or https URL. This tries it on two small tiles:

```sh
mkdir -p tmp/tiles && cd tmp/tiles
echo '{"rows": 3, "columns": 4, "tile_rows": 3, "tile_columns": 2,
  "cell_size": 1, "west": 0, "north": 3}' > map.json
printf 'ncols 2\nnrows 3\nxllcorner 0\nyllcorner 0\ncellsize 1\n9 9\n9 1\n9 9\n' > r0c0.asc
printf 'ncols 2\nnrows 3\nxllcorner 2\nyllcorner 0\ncellsize 1\n9 9\n2 5\n9 9\n' > r0c1.asc
sha256sum *.asc > SHA256SUMS
cd ../..
tmp/main tmp/tiles tmp/result
```
```text
Summaries: 0 kept, 2 new
Tiles: 2 (0 missing)
Ponds: 1 (0 uncertain)
Water: 7 m3
Uncertain area: 0 m2
```

It exits with 0 if every tile arrived, 3 if it wrote its results without some, 1 if it couldn't finish, and 2 for a wrong command line. **To resume,** or to try the missing tiles again, repeat the command.

## The store

| File | What it holds |
|-|-|
| `map.json` | The size of the map and of a tile in cells, and the cell size and north-west corner in meters. The last row and column of tiles end where the map does. |
| `r0c0.asc`, `r0c1.asc`, … | Esri ASCII grids of heights in meters, named by row and column from the north-west. NODATA is unknown ground. |
| `SHA256SUMS` | The tiles' checksums. Write it again when a tile changes, and the next run fetches just that tile. |

## The results

| In OUT | What it holds |
|-|-|
| `depths/r0c0.asc`, … | Depths in whole centimeters. -9999 means uncertain. |
| `ponds.csv` | A line for each connected stretch of cells where water is sure to stand, with its first cell (`row`, `column`, `x`, `y`), its level, greatest depth, area and volume. If `certain` is `no`, those four are lower bounds, and the level could be up to `max_level_m`. |
| `uncertain.csv` | A line for each connected stretch of uncertain cells, with its bounding box, its area, how much of that is unknown ground, the least and the most water on the rest, and the tiles that its unknown ground is in. |
| `report.txt` | The totals, and why each missing tile is missing. If this file isn't there, the results are unfinished. |
| `work/` | The summaries and a copy of each tile, so it's as large as the store. Remove it once you won't resume. |

An empty maximum means that there's no limit.

Memory holds `--jobs` tiles, and data on the edges of the rest. On four cores, 256 tiles of a million cells each (1.7 GB) took 55 seconds and 200 MB.

## What's proved, and what's tested

These are proved, for calls that return:
- Flooding a tile gives the highest water that its ground can hold, and never less than the ground. Raising any of that ground never lowers the water. Which cells count as its edge is only tested.
- Given how the map's basins are linked, each gets the highest level that it can hold.
- The two guesses leave known ground alone, and lie below and above every possible height. A cell gets a depth exactly when its ground is known and its two levels agree.
- Heights are only read from a file that has the checksum which was looked up for that tile.
- A saved summary reads back unchanged, and only for the same version of the same tile. A tile whose summary is found isn't summarized again, and a new summary of a tile that arrived is saved before it's used.

The rest is only tested, including that summaries and seams link the right basins, and so that the division makes no difference:
- Depths, uncertainty, ponds and volumes are compared with a plain whole-map model, on generated maps, divisions and missing tiles. What's called certain is also tried against random ground in the gaps.
- The whole command runs against a simulated store with lost replies, kills, power cuts, a failing disk and a second run at once.
- Scripts in test/ kill and resume the built program against a real flaky HTTP server, and measure its memory. https isn't tested.
