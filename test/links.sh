#!/bin/sh
# STORE and OUT may be links, but a link inside either one can't lead out of it.
set -eu

expect_exit() {
  expected=$1
  shift
  status=0
  "$PROGRAM" "$@" --attempts 1 > printed 2>&1 || status=$?
  test "$status" = "$expected" || { cat printed; exit 1; }
}

mkdir tiles out elsewhere
echo '{"rows": 3, "columns": 3, "tile_rows": 3, "tile_columns": 3,
  "cell_size": 1, "west": 0, "north": 3}' > tiles/map.json
printf 'ncols 3\nnrows 3\nxllcorner 0\nyllcorner 0\ncellsize 1\n9 9 9\n9 1 9\n9 9 9\n' > tiles/r0c0.asc
(cd tiles && sha256sum r0c0.asc > SHA256SUMS)

ln -s tiles store_link
ln -s out out_link
expect_exit 0 store_link out_link
grep -qx 'Water: 8 m3' out/report.txt

mkdir -p inner_links/cache
ln -s cache inner_links/work
ln -s . inner_links/depths
expect_exit 0 tiles inner_links
test -f inner_links/cache/r0c0.asc.summary
grep -qx '0 800 0' inner_links/r0c0.asc

# A link may leave OUT on its way back in, and the drains can't be where it leads.
mkdir -p round_trip/cache
ln -s ../round_trip/cache round_trip/work
expect_exit 0 tiles round_trip
test -f round_trip/cache/r0c0.asc.summary
expect_exit 2 tiles round_trip --drains round_trip/cache/pump.csv

mkdir linked_work
ln -s ../elsewhere linked_work/work
expect_exit 1 tiles linked_work
grep -qx 'drain: linked_work/work: access is denied' printed
test -z "$(ls -A elsewhere)"

# The drains can't be one of the results, even if that's a link which leads out of OUT.
printf 'name,kind,x,y,to_x,to_y,level_m\nPump,outlet,1.5,1.5,,,3\n' > pump.csv
ln -s ../pump.csv out/drain_report.csv
ln -s ../../pump.csv out/work/pump.csv
ln -s out/drain_report.csv pump_link
for file in out/drain_report.csv out/work/pump.csv pump_link; do
  expect_exit 2 tiles out_link --drains "$file"
  grep -q '^drain: .*--drains' printed
done
cp pump.csv out/ponds.csv
expect_exit 2 tiles out --drains /dev/stdin < out/ponds.csv
cmp pump.csv out/ponds.csv
expect_exit 0 tiles out --drains pump.csv
cat pump.csv | expect_exit 0 tiles out --drains /dev/stdin
grep -qx 'Water: 2 m3' out/report.txt

mv tiles/r0c0.asc elsewhere
ln -s ../elsewhere/r0c0.asc tiles/r0c0.asc
expect_exit 3 tiles linked_tile
grep -qx 'Missing r0c0: tiles/r0c0.asc: access is denied' linked_tile/report.txt
