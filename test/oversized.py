#!/usr/bin/env python3
"""Checks that a file of absurd size is only a failed attempt, and doesn't fill memory."""
import http.server
import json
import os
import time

from helpers import MB, measure, pit_files, serve, write_store

ABSURD_SIZE, MAX_PEAK = 400 * MB, 150 * MB
FILES = pit_files()


class Server(http.server.BaseHTTPRequestHandler):
    """The first request for a file in `faults` gets that status and length, and a flood of bytes."""

    faults = {}

    def do_GET(self):
        name = self.path.removeprefix("/")
        is_faulty = name in self.faults
        status, length = self.faults.pop(name, (200, None))
        self.send_response(status)
        if length:
            self.send_header("Content-Length", length)
        if status == 503:
            self.send_header("Retry-After", 2)
        self.end_headers()
        try:
            for piece in [b"x" * MB] * (ABSURD_SIZE // MB) if is_faulty else [FILES[name]]:
                self.wfile.write(piece)
        except ConnectionError:
            pass


def run(title, location, exit_code):
    """Checks the exit code and the peak memory of a first run, and returns what it printed."""
    result = measure(location, title, "--attempts", "2")
    assert result.exit_code == exit_code, f"{title}: {result.printed}"
    assert result.peak_bytes < MAX_PEAK, f"{title}: {result.peak_bytes // MB} MB at the peak"
    return result.printed


url = serve(Server)

for name in FILES:
    for status in (200, 500):
        for length in (None, ABSURD_SIZE, 10**15):
            Server.faults = {name: (status, length)}
            assert "Water: 8 m3\n" in run(f"{name} {status} {length}", url, 0)
            assert not Server.faults

for name, length in [("map.json", None), ("SHA256SUMS", 10**15), ("r0c0.asc", ABSURD_SIZE)]:
    Server.faults = {name: (503, length)}
    start = time.monotonic()
    assert "Water: 8 m3\n" in run(f"{name} is busy", url, 0)
    assert time.monotonic() - start >= 2, f"{name}: Retry-After was ignored"

for name in FILES:
    store = f"store with a huge {name}"
    write_store(store, FILES.items())
    os.truncate(f"{store}/{name}", ABSURD_SIZE)
    assert "it's too large" in run(f"huge {name}", store, 3 if name == "r0c0.asc" else 1)

# SHA256SUMS may take 1 GB for a million tiles, but an error page in its place may not.
FILES["map.json"] = json.dumps(dict(json.loads(FILES["map.json"]), rows=3000, columns=3000)).encode()
FILES["SHA256SUMS"] = b"damaged"
for length in (None, ABSURD_SIZE, 10**15):
    Server.faults = {"SHA256SUMS": (500, length)}
    assert "line 1 isn't a checksum" in run(f"a million tiles {length}", url, 1)
