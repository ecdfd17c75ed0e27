#!/usr/bin/env python3
"""Checks that the built program needs less memory than the map's heights would take."""
import hashlib
import json
import os
import pathlib
import resource
import subprocess
import sys

SIDE, ACROSS = 500, 12
SIZE = SIDE * ACROSS

# Every fifth cell of every fifth row is a pit, so there are too many ponds to keep as well.
body = "".join(
    " ".join("1" if r % 5 == 2 and c % 5 == 2 else "2" for c in range(SIDE)) + "\n"
    for r in range(SIDE)
)

store = pathlib.Path("tiles")
store.mkdir()
checksums = ""
for row in range(ACROSS):
    for column in range(ACROSS):
        place = f"xllcorner {column * SIDE}\nyllcorner {-(row + 1) * SIDE}\n"
        tile = f"ncols {SIDE}\nnrows {SIDE}\n{place}cellsize 1\n{body}".encode()
        (store / f"r{row}c{column}.asc").write_bytes(tile)
        checksums += f"{hashlib.sha256(tile).hexdigest()}  r{row}c{column}.asc\n"
(store / "SHA256SUMS").write_text(checksums)
survey = dict(rows=SIZE, columns=SIZE, tile_rows=SIDE, tile_columns=SIDE)
(store / "map.json").write_text(json.dumps(dict(survey, cell_size=1, west=0, north=0)))

report = subprocess.check_output([os.environ["PROGRAM"], "tiles", "out", "--jobs", "4"], text=True)
pits = (SIZE // 5) ** 2
assert f"Ponds: {pits} (0 uncertain)\nWater: {pits} m3\n" in report, report

peak = resource.getrusage(resource.RUSAGE_CHILDREN).ru_maxrss
peak_bytes = peak if sys.platform == "darwin" else peak * 1024
print(f"{peak_bytes >> 20} MB at the peak")
assert peak_bytes < 4 * SIZE * SIZE
