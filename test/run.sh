#!/bin/sh
# Runs the built program, $PROGRAM, on a folder with two tiles.
set -eu

mkdir tiles
cd tiles
echo '{"rows": 3, "columns": 4, "tile_rows": 3, "tile_columns": 2,
  "cell_size": 1, "west": 0, "north": 3}' > map.json
header='ncols 2\nnrows 3\nxllcorner %s\nyllcorner 0\ncellsize 1\n'
printf "${header}9 9\n9 1\n9 9\n" 0 > r0c0.asc
printf "${header}9 9\n2 5\n9 9\n" 2 > r0c1.asc
sha256sum ./*.asc > SHA256SUMS
cd ..

"$PROGRAM" tiles out
grep -qx '0 400' out/depths/r0c0.asc
grep -qx '300 0' out/depths/r0c1.asc
