#!/usr/bin/env python3
"""Checks that a file of absurd size is only a failed attempt, and doesn't fill memory."""
import hashlib
import http.server
import json
import os
import pathlib
import subprocess
import sys
import threading
import time

MB = 1 << 20
ABSURD_SIZE, MAX_PEAK = 400 * MB, 150 * MB

tile = b"ncols 3\nnrows 3\nxllcorner 0\nyllcorner 0\ncellsize 1\n9 9 9\n9 1 9\n9 9 9\n"
survey = dict(rows=3, columns=3, tile_rows=3, tile_columns=3, cell_size=1, west=0, north=3)
FILES = {
    "map.json": json.dumps(survey).encode(),
    "SHA256SUMS": f"{hashlib.sha256(tile).hexdigest()}  r0c0.asc\n".encode(),
    "r0c0.asc": tile,
}


class Server(http.server.BaseHTTPRequestHandler):
    """The first request for a file in `faults` gets that status and length, and a flood of bytes."""

    faults = {}

    def do_GET(self):
        name = self.path.removeprefix("/")
        is_faulty = name in self.faults
        status, length = self.faults.pop(name, (200, None))
        self.send_response(status)
        if length:
            self.send_header("Content-Length", length)
        if status == 503:
            self.send_header("Retry-After", 2)
        self.end_headers()
        try:
            for piece in [b"x" * MB] * (ABSURD_SIZE // MB) if is_faulty else [FILES[name]]:
                self.wfile.write(piece)
        except ConnectionError:
            pass

    def log_message(self, *_):
        pass


def run(title, location, exit_code):
    """Checks the exit code and the peak memory of a first run, and returns what it printed."""
    with open("printed", "w") as printed:
        command = [os.environ["PROGRAM"], location, title, "--attempts", "2"]
        child = subprocess.Popen(command, stdout=printed, stderr=printed)
        _, status, usage = os.wait4(child.pid, 0)
    output = pathlib.Path("printed").read_text()
    assert os.waitstatus_to_exitcode(status) == exit_code, f"{title}: {output}"

    peak_bytes = usage.ru_maxrss if sys.platform == "darwin" else usage.ru_maxrss * 1024
    assert peak_bytes < MAX_PEAK, f"{title}: {peak_bytes // MB} MB at the peak"
    return output


server = http.server.ThreadingHTTPServer(("127.0.0.1", 0), Server)
threading.Thread(target=server.serve_forever, daemon=True).start()
url = f"http://127.0.0.1:{server.server_port}"

for name in FILES:
    for status in (200, 500):
        for length in (None, ABSURD_SIZE, 10**15):
            Server.faults = {name: (status, length)}
            assert "Water: 8 m3\n" in run(f"{name} {status} {length}", url, 0)
            assert not Server.faults

for name, length in zip(FILES, (None, 10**15, ABSURD_SIZE)):
    Server.faults = {name: (503, length)}
    start = time.monotonic()
    assert "Water: 8 m3\n" in run(f"{name} is busy", url, 0)
    assert time.monotonic() - start >= 2, f"{name}: Retry-After was ignored"

for name in FILES:
    store = pathlib.Path(f"store with a huge {name}")
    store.mkdir()
    for each, contents in FILES.items():
        (store / each).write_bytes(contents)
    os.truncate(store / name, ABSURD_SIZE)
    assert "it's too large" in run(f"huge {name}", store, 3 if name == "r0c0.asc" else 1)

# SHA256SUMS may take 1 GB for a million tiles, but an error page in its place may not.
FILES["map.json"] = json.dumps(dict(survey, rows=3000, columns=3000)).encode()
FILES["SHA256SUMS"] = b"damaged"
for length in (None, ABSURD_SIZE, 10**15):
    Server.faults = {"SHA256SUMS": (500, length)}
    assert "line 1 isn't a checksum" in run(f"a million tiles {length}", url, 1)
