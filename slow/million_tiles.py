#!/usr/bin/env python3
"""Runs $PROGRAM on the most tiles that a map may have. Start it in an empty folder with 20 GB free."""
import hashlib
import json
import os
import pathlib
import subprocess

SIDE = 1000

store = pathlib.Path("tiles")
store.mkdir()
survey = dict(rows=SIDE, columns=SIDE, tile_rows=1, tile_columns=1, cell_size=1, west=0, north=SIDE)
(store / "map.json").write_text(json.dumps(survey))

# The map is one basin, 8 m deep.
checksums = []
for row in range(SIDE):
    for column in range(SIDE):
        height = 9 if {row, column} & {0, SIDE - 1} else 1
        tile = f"ncols 1\nnrows 1\nxllcorner {column}\nyllcorner {SIDE - 1 - row}\ncellsize 1\n{height}\n"
        name = f"r{row}c{column}.asc"
        (store / name).write_text(tile)
        checksums.append(f"{hashlib.sha256(tile.encode()).hexdigest()}  {name}\n")


def run(lines):
    (store / "SHA256SUMS").write_text("".join(lines))
    command = [os.environ["PROGRAM"], store, "out", "--jobs", "32"]
    return subprocess.run(command, capture_output=True, text=True)


refused = run(checksums + [f"{'0' * 64}  r{SIDE}c0.asc\n"])
assert refused.returncode == 1 and f"r{SIDE}c0.asc" in refused.stderr, refused
assert not os.path.exists("out")

finished = run(checksums)
assert finished.returncode == 0, finished
assert finished.stdout.splitlines() == [
    "Tiles: 1000000 (0 missing)",
    "Ponds: 1 (0 uncertain)",
    f"Water: {8 * (SIDE - 2) ** 2} m3",
    "Uncertain area: 0 m2",
], finished
