# Reviews

## 2027-01-08, at 46b7497

I found two small bugs. Each refuses a good store and says so. I found no wrong depth, pond, volume or drain state.

### What I tried
- An independent whole-map model, on 1,000 random maps with four runs each into the same OUT. Between runs I changed the division, a height, the missing tiles, the drains and `--min-volume`. Every depth, every line of the three tables and the report's totals agreed.
- Odd grids, checksum lists, drains files, command lines and URLs. Links between STORE and OUT, and each inside the other.
- An HTTP store with slow, hung, chunked, cut, garbled and busy replies.
- 40 runs that were signaled at random moments and then resumed, three runs at once, and too few file handles.
- 2.25 million cells as one tile, as squares and as thin strips, with 200,000 drains or a tenth NODATA, and tiles 65,535 cells wide. No run took over 8 seconds. I didn't run a million tiles or an https store.

### Bugs
Both start from this store, which gives one pond of 8 m3 and exit 0:

```sh
echo '{"rows":3,"columns":3,"tile_rows":3,"tile_columns":3,"cell_size":1,"west":0,"north":3}' > map.json
printf 'ncols 3\nnrows 3\nxllcorner 0\nyllcorner 0\ncellsize 1\n9 9 9\n9 1 9\n9 9 9\n' > r0c0.asc
sha256sum map.json *.asc > SHA256SUMS
```

**1. A tile is thrown out if its NODATA mark is the lowest 64-bit float, printed to 15 digits.**
- Input: add `NODATA_value -1.79769313486232e+308` after the `cellsize` line, and write SHA256SUMS again. That's how `%.15g` prints that float.
- Right answer: the same pond, and exit 0, as with the longer spelling `-1.7976931348623157e+308`. The grid is valid and all its heights are known. NOTES.md compares marks as 32-bit floats, so the two spellings are the same mark.
- What it did: exit 3, no ponds, and `Missing r0c0: its nodata_value isn't a number`. The same happens if a cell holds the mark. A survey's tiles usually share their mark, so all would be missing.

**2. Listing an unrelated file with a backslash in its name stops every run.**
- Input: `echo hi > 'docs\notes.txt'; rm SHA256SUMS; sha256sum * > SHA256SUMS`. An archive made on Windows can leave such names. sha256sum starts that file's line with a backslash, and `sha256sum -c` accepts the list.
- Right answer: the same pond, and exit 0. README.md says that other listed names are ignored.
- What it did: exit 1 and no results, with `can't read the store's SHA256SUMS: line 1 isn't a checksum and a name`.

### For the owner to decide
I saw each of these. They follow README.md or NOTES.md, but could hurt. The first four give an answer with exit 0 and no warning.

1. **Should a diagonal levee that's one cell thick leak?** With rows `9 9 9 9`, `9 1 9 9`, `9 9 1 9` and `9 9 9 1`, there's no pond, since water leaves between the corners of the high cells. So the water behind a thin embankment that runs at an angle can be missed.
2. **Should -9999 be ground when the header names another mark?** With `NODATA_value -32768`, the store above with -9999 in its middle has a certain pond of 10,008 m3, which is 10 km deep. Tiles merged from two surveys could have both marks.
3. **Should a resumed run notice a tile that was edited without a new SHA256SUMS?** After I raised the pit from 1 to 5, the old OUT still gave 8 m3, where the new ground holds 4. A new OUT reported the tile missing, with exit 3.
4. **Should a SHA256SUMS with no stated length be believed at once?** I served README.md's first example with a map.json that was one tile too narrow, and cut the list before that tile's line. The run gave 0 m3, and wasn't refused. README.md names this limit.
5. **Should SHA256SUMS be fetched again when a file keeps failing its checksum?** One wrong digit in the first reply made a good tile missing, though a second reply would have been right. On map.json's line, it failed the run. A wrong digit also replaces an OUT's complete results with uncertain ones, until the next run.
6. **Should a file that's absent from a local folder be tried five times?** 200 listed but absent tiles took 73 seconds, against 0.2 with `--attempts 1`. At that rate 10,000 would take an hour.
7. **Should `--min-volume` keep uncertain puddles?** This is the open question in NOTES.md. A 0.01 m3 puddle beside one NODATA cell stays listed. On a noisy map with a tenth NODATA, 101,544 of 106,424 ponds were uncertain, so the option could do little there.

Smaller things: `--min-volume x --min-volume 1` runs with 1, and doesn't refuse the `x`. An empty STORE exits with 1 and an obscure message, where an empty OUT exits with 2. A drains file that's saved as OUT/drain_report.csv is accepted, though the run writes its report there.
