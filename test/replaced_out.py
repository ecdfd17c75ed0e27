#!/usr/bin/env python3
"""Removes, moves or repoints OUT while the built program waits for a file, and starts it afresh."""
import hashlib
import http.server
import itertools
import json
import os
import pathlib
import shutil
import subprocess
import threading

tile = b"ncols 3\nnrows 3\nxllcorner 0\nyllcorner 0\ncellsize 1\n9 9 9\n9 1 9\n9 9 9\n"
survey = dict(rows=3, columns=3, tile_rows=3, tile_columns=3, cell_size=1, west=0, north=3)
FILES = {
    "map.json": json.dumps(survey).encode(),
    "SHA256SUMS": f"{hashlib.sha256(tile).hexdigest()}  r0c0.asc\n".encode(),
    "r0c0.asc": tile,
}


class Server(http.server.BaseHTTPRequestHandler):
    """The first request for `stalled_file` waits for `may_go_on`."""

    stalled_file = None
    has_stalled = threading.Semaphore(0)
    may_go_on = threading.Semaphore(0)

    def do_GET(self):
        name = self.path.removeprefix("/")
        if name == Server.stalled_file:
            Server.stalled_file = None
            self.has_stalled.release()
            self.may_go_on.acquire(timeout=60)
        self.send_response(200)
        self.end_headers()
        self.wfile.write(FILES[name])

    def log_message(self, *_):
        pass


def files_in(folder):
    return {path: path.read_bytes() for path in folder.rglob("*") if path.is_file()}


server = http.server.ThreadingHTTPServer(("127.0.0.1", 0), Server)
threading.Thread(target=server.serve_forever, daemon=True).start()
pathlib.Path("pump.csv").write_text("name,kind,x,y,to_x,to_y,level_m\nPump,outlet,1.5,1.5,,,3\n")

for upheaval, stalled_file in itertools.product(["removed", "moved", "repointed"], FILES):
    out, old, new = (pathlib.Path(f"{upheaval} {stalled_file}", name) for name in ["out", "old", "new"])
    new.mkdir(parents=True)
    if upheaval == "repointed":
        old.mkdir()
        out.symlink_to("old")
    else:
        out.mkdir()

    command = [os.environ["PROGRAM"], f"http://127.0.0.1:{server.server_port}", out]
    Server.stalled_file = stalled_file
    with subprocess.Popen(command, stdout=subprocess.PIPE, stderr=subprocess.PIPE, text=True) as first:
        assert Server.has_stalled.acquire(timeout=60)
        if upheaval == "removed":
            shutil.rmtree(out)
        elif upheaval == "moved":
            out.rename(old)
        else:
            out.unlink()
            out.symlink_to("new")

        subprocess.run(command + ["--drains", "pump.csv"], capture_output=True, timeout=60, check=True)
        second_results = files_in(out)
        Server.may_go_on.release()
        printed, message = first.communicate(timeout=60)

    case = (upheaval, stalled_file, first.returncode, message)
    assert files_in(out) == second_results and "Water: 2 m3\n" in (out / "report.txt").read_text(), case
    if upheaval != "removed" and stalled_file == "r0c0.asc":
        assert first.returncode == 0 and (old / "report.txt").read_text() == printed, case
        assert "Water: 8 m3\n" in printed and "0 800 0" in (old / "depths/r0c0.asc").read_text(), case
    else:
        assert first.returncode == 1 and message.startswith("drain: OUT") and not files_in(old), case
