#!/usr/bin/env python3
"""Checks that the built program needs less memory than the map's heights would take: on a first
run, on a resumed one, with --min-volume, and from a server that lacks tiles or holds one back."""
import hashlib
import http.server
import json
import os
import pathlib
import subprocess
import sys
import threading

SIDE, ACROSS = 500, 12
SIZE = SIDE * ACROSS

# Every fifth cell of every fifth row is a pit, so there are too many ponds to keep as well.
body = "".join(
    " ".join("1" if r % 5 == 2 and c % 5 == 2 else "2" for c in range(SIDE)) + "\n"
    for r in range(SIDE)
)

store = pathlib.Path("tiles")
store.mkdir()
checksums = ""
for row in range(ACROSS):
    for column in range(ACROSS):
        place = f"xllcorner {column * SIDE}\nyllcorner {-(row + 1) * SIDE}\n"
        tile = f"ncols {SIDE}\nnrows {SIDE}\n{place}cellsize 1\n{body}".encode()
        (store / f"r{row}c{column}.asc").write_bytes(tile)
        checksums += f"{hashlib.sha256(tile).hexdigest()}  r{row}c{column}.asc\n"
(store / "SHA256SUMS").write_text(checksums)
survey = dict(rows=SIZE, columns=SIZE, tile_rows=SIDE, tile_columns=SIDE)
(store / "map.json").write_text(json.dumps(dict(survey, cell_size=1, west=0, north=0)))


def run(title, location, out, exit_code, summaries, *options):
    """Checks one run's peak memory, and returns its report."""
    command = [os.environ["PROGRAM"], location, out, "--jobs", "4", "--attempts", "1", *options]
    with open("printed", "w") as printed:
        child = subprocess.Popen(command + ["--timeout", "5m"], stdout=printed, stderr=printed)
        _, status, usage = os.wait4(child.pid, 0)
    output = pathlib.Path("printed").read_text()
    assert os.waitstatus_to_exitcode(status) == exit_code, output
    assert f"Summaries: {summaries}\n" in output, output

    peak_bytes = usage.ru_maxrss if sys.platform == "darwin" else usage.ru_maxrss * 1024
    print(f"{title}: {peak_bytes >> 20} MB at the peak")
    assert peak_bytes < 4 * SIZE * SIZE
    return pathlib.Path(out, "report.txt").read_text()


class Server(http.server.SimpleHTTPRequestHandler):
    """The first tile waits for the last, so that any work which queued behind it would pile up."""

    absent = set()
    last_tile_asked_for = threading.Event()

    def do_GET(self):
        name = self.path.removeprefix("/tiles/")
        if name == f"r{ACROSS - 1}c{ACROSS - 1}.asc":
            self.last_tile_asked_for.set()
        if name == "r0c0.asc":
            self.last_tile_asked_for.wait(120)
        if name in self.absent:
            self.send_error(404)
        else:
            super().do_GET()

    def log_message(self, *_):
        pass


whole_report = run("first run", "tiles", "a", 0, "0 kept, 144 new")
pits = (SIZE // 5) ** 2
assert f"Ponds: {pits} (0 uncertain)\nWater: {pits} m3\n" in whole_report, whole_report

report = run("every pond too small", "tiles", "a", 0, "144 kept, 0 new", "--min-volume", "1.001")
too_small = f"Too small to list: {pits} ({pits} m3)\n"
assert report == whole_report.replace("Uncertain area", too_small + "Uncertain area"), report
assert pathlib.Path("a", "ponds.csv").read_text().count("\n") == 1

assert run("every summary kept", "tiles", "a", 0, "144 kept, 0 new") == whole_report

server = http.server.ThreadingHTTPServer(("127.0.0.1", 0), Server)
threading.Thread(target=server.serve_forever, daemon=True).start()
url = f"http://127.0.0.1:{server.server_port}/tiles/"

Server.absent = {f"r{r}c{c}.asc" for r in range(ACROSS) for c in range(ACROSS) if (r + c) % 2}
assert "(72 missing)" in run("half the tiles missing", url, "b", 3, "0 kept, 72 new")

for name in Server.absent:
    pathlib.Path("a", "work", name).unlink()
assert "(72 missing)" in run("half the tiles lost", url, "a", 3, "144 kept, 0 new")

Server.absent = set()
assert run("the missing tiles back", url, "b", 0, "72 kept, 72 new") == whole_report
