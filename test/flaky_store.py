#!/usr/bin/env python3
"""Runs the built program against a real, flaky HTTP server. It's killed once and resumed, and its
depths in two divisions are compared with a flood of the whole map."""
import collections
import csv
import heapq
import http.server
import math
import pathlib
import random
import subprocess
import threading
from decimal import Decimal

from helpers import PROGRAM, run, serve, store_files, tiles

SIZE = ROWS, COLUMNS = 400, 500
BLOCKS, STRIPS = (128, 96), (37, 301)  # two sizes of tile
rng = random.Random(1)
HEIGHTS = [
    [int(1000 + 300 * math.sin(r / 17) * math.cos(c / 23)) + rng.randrange(40) for c in range(COLUMNS)]
    for r in range(ROWS)
]


def whole_map_depths():
    depths = {
        (r, c): 0
        for r in range(ROWS)
        for c in range(COLUMNS)
        if r in (0, ROWS - 1) or c in (0, COLUMNS - 1)
    }
    shore = sorted((HEIGHTS[r][c], r, c) for r, c in depths)
    while shore:
        level, row, column = heapq.heappop(shore)
        for r in range(max(row - 1, 0), min(row + 2, ROWS)):
            for c in range(max(column - 1, 0), min(column + 2, COLUMNS)):
                if (r, c) not in depths:
                    depths[r, c] = max(level - HEIGHTS[r][c], 0)
                    heapq.heappush(shore, (max(level, HEIGHTS[r][c]), r, c))
    return depths


def heights(rows, columns):
    return "".join(" ".join(f"{HEIGHTS[r][c] / 100:.2f}" for c in columns) + "\n" for r in rows)


class FlakyStore(http.server.BaseHTTPRequestHandler):
    """The first request for each tile gets an error, and the second a body that's cut short."""

    files = {}
    requests = collections.Counter()
    stalled_tile = None
    has_stalled = threading.Event()
    may_go_on = threading.Event()

    def do_GET(self):
        name = self.path.removeprefix("/survey/")
        if name == self.stalled_tile:
            self.has_stalled.set()
            self.may_go_on.wait(120)
            return

        self.requests[name] += 1
        attempt = self.requests[name] if name.endswith(".asc") else 3
        self.send_response(500 if attempt == 1 else 200)
        self.end_headers()
        self.wfile.write({1: b"", 2: self.files[name][:-2]}.get(attempt, self.files[name]))


def read_depths(out, tile_size):
    return {
        (rows.start + r, columns.start + c): int(word)
        for name, rows, columns in tiles(SIZE, tile_size)
        for r, line in enumerate(pathlib.Path(out, "depths", name).read_text().splitlines()[6:])
        for c, word in enumerate(line.split())
    }


def read_ponds(out):
    with open(f"{out}/ponds.csv") as file:
        return sorted(csv.DictReader(file), key=lambda pond: (pond["row"], pond["column"]))


url = f"{serve(FlakyStore)}/survey/"
expected = whole_map_depths()

# With one job, the first two tiles are summarized before the third is asked for.
FlakyStore.files = dict(store_files(SIZE, BLOCKS, heights))
FlakyStore.stalled_tile = "r0c2.asc"
with subprocess.Popen([PROGRAM, url, "a", "--jobs", "1"]) as first_run:
    has_stalled = FlakyStore.has_stalled.wait(120)
    first_run.kill()
assert has_stalled
FlakyStore.stalled_tile = None
FlakyStore.may_go_on.set()

resumed = run(url, "a", timeout=120, check=True)
assert resumed.stderr == "Summaries: 2 kept, 22 new\n", resumed.stderr
assert FlakyStore.requests["r0c0.asc"] == 3, "a finished tile was fetched again"
assert read_depths("a", BLOCKS) == expected

FlakyStore.files = dict(store_files(SIZE, STRIPS, heights))
run(url, "b", timeout=120, check=True)
assert read_depths("b", STRIPS) == expected
assert read_ponds("a") == read_ponds("b")
assert sum(Decimal(pond["volume_m3"]) for pond in read_ponds("a")) * 100 == sum(expected.values())
