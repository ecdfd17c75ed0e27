#!/usr/bin/env python3
"""Checks that the built program needs less memory than the map's heights would take: on a first
run, on a resumed one, with --min-volume, and from a server that lacks tiles or holds one back."""
import http.server
import pathlib
import threading

from helpers import MB, measure, serve, store_files, write_store

SIDE, ACROSS = 500, 12
SIZE = SIDE * ACROSS

# Every fifth cell of every fifth row is a pit, so there are too many ponds to keep as well.
body = "".join(
    " ".join("1" if r % 5 == 2 and c % 5 == 2 else "2" for c in range(SIDE)) + "\n"
    for r in range(SIDE)
)

write_store("tiles", store_files((SIZE, SIZE), (SIDE, SIDE), lambda *_: body))


def run(title, location, out, exit_code, summaries, *options):
    """Checks one run's peak memory, and returns its report."""
    result = measure(location, out, "--jobs", "4", "--attempts", "1", "--timeout", "5m", *options)
    assert result.exit_code == exit_code, result.printed
    assert f"Summaries: {summaries}\n" in result.printed, result.printed

    print(f"{title}: {result.peak_bytes // MB} MB at the peak")
    assert result.peak_bytes < 4 * SIZE * SIZE
    return pathlib.Path(out, "report.txt").read_text()


class Server(http.server.SimpleHTTPRequestHandler):
    """The first tile waits for the last, so that any work which queued behind it would pile up."""

    absent = set()
    last_tile_asked_for = threading.Event()

    def do_GET(self):
        name = self.path.removeprefix("/tiles/")
        if name == f"r{ACROSS - 1}c{ACROSS - 1}.asc":
            self.last_tile_asked_for.set()
        if name == "r0c0.asc":
            self.last_tile_asked_for.wait(120)
        if name in self.absent:
            self.send_error(404)
        else:
            super().do_GET()


whole_report = run("first run", "tiles", "a", 0, "0 kept, 144 new")
pits = (SIZE // 5) ** 2
assert f"Ponds: {pits} (0 uncertain)\nWater: {pits} m3\n" in whole_report, whole_report

report = run("every pond too small", "tiles", "a", 0, "144 kept, 0 new", "--min-volume", "1.001")
too_small = f"Too small to list: {pits} ({pits} m3)\n"
assert report == whole_report.replace("Uncertain area", too_small + "Uncertain area"), report
assert pathlib.Path("a", "ponds.csv").read_text().count("\n") == 1

assert run("every summary kept", "tiles", "a", 0, "144 kept, 0 new") == whole_report

url = f"{serve(Server)}/tiles/"

Server.absent = {f"r{r}c{c}.asc" for r in range(ACROSS) for c in range(ACROSS) if (r + c) % 2}
assert "(72 missing)" in run("half the tiles missing", url, "b", 3, "0 kept, 72 new")

for name in Server.absent:
    pathlib.Path("a", "work", name).unlink()
assert "(72 missing)" in run("half the tiles lost", url, "a", 3, "144 kept, 0 new")

Server.absent = set()
assert run("the missing tiles back", url, "b", 0, "72 kept, 72 new") == whole_report
