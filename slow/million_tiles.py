#!/usr/bin/env python3
"""Runs $PROGRAM on the most tiles that a map may have. Start it in an empty folder with 20 GB free."""
import os
import pathlib
import sys

sys.path.append(str(pathlib.Path(__file__).resolve().parents[1] / "test"))
from helpers import run, store_files, write_store

SIDE = 1000


def basin(rows, columns):
    """The map is one basin, 8 m deep, and each tile is one cell of it."""
    return "9\n" if {rows.start, columns.start} & {0, SIDE - 1} else "1\n"


write_store("tiles", store_files((SIDE, SIDE), (1, 1), basin, north=SIDE))
checksums_file = pathlib.Path("tiles/SHA256SUMS")
checksums = checksums_file.read_text()

checksums_file.write_text(checksums + f"{'0' * 64}  r{SIDE}c0.asc\n")
refused = run("tiles", "out", "--jobs", "32")
assert refused.returncode == 1 and f"r{SIDE}c0.asc" in refused.stderr, refused
assert not os.path.exists("out")

checksums_file.write_text(checksums)
finished = run("tiles", "out", "--jobs", "32")
assert finished.returncode == 0, finished
assert finished.stdout.splitlines() == [
    "Tiles: 1000000 (0 missing)",
    "Ponds: 1 (0 uncertain)",
    f"Water: {8 * (SIDE - 2) ** 2} m3",
    "Uncertain area: 0 m2",
], finished
