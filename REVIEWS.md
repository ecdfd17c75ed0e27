# Reviews

Bugs 1 to 5 have since been fixed. The owner has settled questions 2 and 7, as README.md and NOTES.md say, and has left the others as they are.

## 2027-01-08, at 46b7497

I found two small bugs. Each refuses a good store and says so. I found no wrong depth, pond, volume or drain state.

### What I tried
- An independent whole-map model, on 1,000 random maps with four runs each into the same OUT. Between runs I changed the division, a height, the missing tiles, the drains and `--min-volume`. Every depth, every line of the three tables and the report's totals agreed.
- Odd grids, checksum lists, drains files, command lines and URLs. Links between STORE and OUT, and each inside the other.
- An HTTP store with slow, hung, chunked, cut, garbled and busy replies.
- 40 runs that were signaled at random moments and then resumed, three runs at once, and too few file handles.
- 2.25 million cells as one tile, as squares and as thin strips, with 200,000 drains or a tenth NODATA, and tiles 65,535 cells wide. No run took over 8 seconds. I didn't run a million tiles or an https store.

### Bugs
Both start from this store, which gives one pond of 8 m3 and exit 0:

```sh
echo '{"rows":3,"columns":3,"tile_rows":3,"tile_columns":3,"cell_size":1,"west":0,"north":3}' > map.json
printf 'ncols 3\nnrows 3\nxllcorner 0\nyllcorner 0\ncellsize 1\n9 9 9\n9 1 9\n9 9 9\n' > r0c0.asc
sha256sum map.json *.asc > SHA256SUMS
```

**1. A tile is thrown out if its NODATA mark is the lowest 64-bit float, printed to 15 digits.**
- Input: add `NODATA_value -1.79769313486232e+308` after the `cellsize` line, and write SHA256SUMS again. That's how `%.15g` prints that float.
- Right answer: the same pond, and exit 0, as with the longer spelling `-1.7976931348623157e+308`. The grid is valid and all its heights are known. NOTES.md compares marks as 32-bit floats, so the two spellings are the same mark.
- What it did: exit 3, no ponds, and `Missing r0c0: its nodata_value isn't a number`. The same happens if a cell holds the mark. A survey's tiles usually share their mark, so all would be missing.

**2. Listing an unrelated file with a backslash in its name stops every run.**
- Input: `echo hi > 'docs\notes.txt'; rm SHA256SUMS; sha256sum * > SHA256SUMS`. An archive made on Windows can leave such names. sha256sum starts that file's line with a backslash, and `sha256sum -c` accepts the list.
- Right answer: the same pond, and exit 0. README.md says that other listed names are ignored.
- What it did: exit 1 and no results, with `can't read the store's SHA256SUMS: line 1 isn't a checksum and a name`.

### For the owner to decide
I saw each of these. They follow README.md or NOTES.md, but could hurt. The first four give an answer with exit 0 and no warning.

1. **Should a diagonal levee that's one cell thick leak?** With rows `9 9 9 9`, `9 1 9 9`, `9 9 1 9` and `9 9 9 1`, there's no pond, since water leaves between the corners of the high cells. So the water behind a thin embankment that runs at an angle can be missed.
2. **Should -9999 be ground when the header names another mark?** With `NODATA_value -32768`, the store above with -9999 in its middle has a certain pond of 10,008 m3, which is 10 km deep. Tiles merged from two surveys could have both marks.
3. **Should a resumed run notice a tile that was edited without a new SHA256SUMS?** After I raised the pit from 1 to 5, the old OUT still gave 8 m3, where the new ground holds 4. A new OUT reported the tile missing, with exit 3.
4. **Should a SHA256SUMS with no stated length be believed at once?** I served README.md's first example with a map.json that was one tile too narrow, and cut the list before that tile's line. The run gave 0 m3, and wasn't refused. README.md names this limit.
5. **Should SHA256SUMS be fetched again when a file keeps failing its checksum?** One wrong digit in the first reply made a good tile missing, though a second reply would have been right. On map.json's line, it failed the run. A wrong digit also replaces an OUT's complete results with uncertain ones, until the next run.
6. **Should a file that's absent from a local folder be tried five times?** 200 listed but absent tiles took 73 seconds, against 0.2 with `--attempts 1`. At that rate 10,000 would take an hour.
7. **Should `--min-volume` keep uncertain puddles?** This is the open question in NOTES.md. A 0.01 m3 puddle beside one NODATA cell stays listed. On a noisy map with a tenth NODATA, 101,544 of 106,424 ponds were uncertain, so the option could do little there.

Smaller things: `--min-volume x --min-volume 1` runs with 1, and doesn't refuse the `x`. An empty STORE exits with 1 and an obscure message, where an empty OUT exits with 2. A drains file that's saved as OUT/drain_report.csv is accepted, though the run writes its report there.

## 2027-01-08, second review, at 2ce0a78

I found one bug that leaves wrong results without warning, and two small ones. The two above are still open, since the code hasn't changed.

### What I tried
- An https store with up to 1,600 jobs, tiles of 137 MB, resets, garbled records, a dated Retry-After, a killed TLS helper and a suspended run.
- Changing things during a run: removing or damaging work/, swapping the store, and moving, removing or relinking OUT. Writes that fail partway, and resuming the work of two older versions.
- A million tiles with half missing (6 minutes, 862 MB), 400 million cells with 95% missing, one tile of 4.2 GB, and 16 million cells as a maze, as 4 million pits and as 4 million NODATA holes.
- 6,000 random corruptions of the four kinds of input, with no panic or hang.
- 400 random maps with culverts, odd cell sizes and far or negative corners. Each gave the same answer when turned and divided anew. Those with no NODATA held no pond once their depths were added to their ground.

### Bugs
**3. If OUT is replaced during a run, two runs' results are mixed in a folder that looks finished.**
- Input: one large basin, and a pump that empties it.

  ```sh
  mkdir s && cd s
  echo '{"rows":1000,"columns":16000,"tile_rows":1000,"tile_columns":1000,"cell_size":1,"west":0,"north":1000}' > map.json
  for t in $(seq 0 15); do awk -v t=$t 'BEGIN {
    print "ncols 1000\nnrows 1000\nxllcorner " t*1000 "\nyllcorner 0\ncellsize 1"
    for (r = 0; r < 1000; r++) for (c = t*1000; c < t*1000 + 1000; c++) print (r % 999 && c % 15999 ? 1 : 9)
  }' > r0c$t.asc; done
  sha256sum map.json *.asc > SHA256SUMS && cd ..
  printf 'name,kind,x,y,to_x,to_y,level_m\npump,outlet,5,5,,,\n' > d.csv
  ```

  Start a run, and then start afresh with the pump while the first is still going. `mv out old` does the same as the `rm`.

  ```sh
  tmp/main s out & sleep 0.1
  rm -rf out; tmp/main s out --drains d.csv; wait
  grep Water out/report.txt; grep -l ' 800 ' out/depths/* | wc -l
  ```
- Right answer: one run's results, which are 127728032 m3 with 16 flooded tiles, or 0 m3 with none. Or else no report.txt. NOTES.md says that a run is refused while another uses OUT, and README.md gives report.txt as the sign of finished results.
- What it did: both runs wrote to the new `out`, and report.txt disagreed with the depths in 40 of 40 tries. One run exited with 0 each time. In 20 tries, the report said 0 m3 while 1 to 15 tiles were under 8 m of water. In the other 20, it gave the full volume while 7 to 16 tiles were dry. The other run exited with 1, and nothing in `out` shows that. It depends on timing: on a like map, the results were only mixed if the second run began within the first's opening 0.4 of 1.1 seconds.
- It takes only one run if OUT is a link, which README.md allows. Run with the pump into `kept`. Then `mkdir new; ln -s new cur`, run without it into `cur`, and do `ln -sfn kept cur` once new/depths has a tile. In 10 of 10 tries, the run overwrote 12 to 14 of kept's depth files and exited with 1. kept/report.txt stayed, and still said 0 m3.

**4. Two unrelated files whose names aren't UTF-8 can stop every run.**
- Input: in the first review's store, add Höhe.txt and Hühe.txt with Latin-1 names, by `echo a > "$(printf 'H\366he.txt')"; echo b > "$(printf 'H\374he.txt')"; rm SHA256SUMS; sha256sum * > SHA256SUMS`. `sha256sum -c` accepts the list.
- Right answer: the 8 m3 pond, and exit 0. README.md says that other listed names are ignored.
- What it did: exit 1, with `line 2 contradicts an earlier line`, though no name is repeated. A notes.txt that's listed twice with different checksums stops it too. This is akin to bug 2.

**5. Retry-After is ignored if the error page is larger than the file may be.** That's over 1 MiB, so it should be rare.
- Input: serve the first review's store, and for 7 seconds answer r0c0.asc with 503, `Retry-After: 8` and a body of 1,100,000 bytes.
- Right answer: a second request after 8 seconds, and exit 0, as with a body of 1,000,000 bytes. NOTES.md says that a Retry-After of up to five minutes is obeyed.
- What it did: five requests in 2.7 seconds, and then exit 3 with the tile missing.

### For the owner to decide
I saw each of these. They follow README.md or NOTES.md, and none is silent.

8. **Should NODATA along the map's edge count as outside the map?** A fringe one cell wide made all 16 million cells and all 236,629 ponds uncertain, so the run gave no depth at all. Clipped surveys often have such a fringe.
9. **Should a NODATA mark match when the header prints it with fewer digits than the cells do?** With `-3.40282e+38` in the header and `-3.4028234663852886e+38` in a cell, the whole tile is missing. They're the same float as it's printed by `%g` and in full.
10. **Should an outage pause the whole run?** A store that answered 500 for 15 seconds cost 40 of 1,600 tiles, since each used up its own attempts. The run exits with 3, and has to be repeated.
11. **Should the `tiles` field of uncertain.csv have a limit?** With 500,000 tiles missing, one line was 4.4 MB long. At about 8 characters a tile, some 4,000 would overfill a spreadsheet's cell.
