#!/usr/bin/env python3
"""Removes, moves or repoints OUT while the built program waits for a file, and starts it afresh."""
import http.server
import itertools
import pathlib
import shutil
import subprocess
import threading

from helpers import PROGRAM, pit_files, run, serve

FILES = pit_files()


class Server(http.server.BaseHTTPRequestHandler):
    """The first request for `stalled_file` waits for `may_go_on`."""

    stalled_file = None
    has_stalled = threading.Semaphore(0)
    may_go_on = threading.Semaphore(0)

    def do_GET(self):
        name = self.path.removeprefix("/")
        if name == Server.stalled_file:
            Server.stalled_file = None
            self.has_stalled.release()
            self.may_go_on.acquire(timeout=60)
        self.send_response(200)
        self.end_headers()
        self.wfile.write(FILES[name])


def files_in(folder):
    return {path: path.read_bytes() for path in folder.rglob("*") if path.is_file()}


url = serve(Server)
pathlib.Path("pump.csv").write_text("name,kind,x,y,to_x,to_y,level_m\nPump,outlet,1.5,1.5,,,3\n")

for upheaval, stalled_file in itertools.product(["removed", "moved", "repointed"], FILES):
    out, old, new = (pathlib.Path(f"{upheaval} {stalled_file}", name) for name in ["out", "old", "new"])
    new.mkdir(parents=True)
    if upheaval == "repointed":
        old.mkdir()
        out.symlink_to("old")
    else:
        out.mkdir()

    command = [PROGRAM, url, out]
    Server.stalled_file = stalled_file
    with subprocess.Popen(command, stdout=subprocess.PIPE, stderr=subprocess.PIPE, text=True) as first:
        assert Server.has_stalled.acquire(timeout=60)
        if upheaval == "removed":
            shutil.rmtree(out)
        elif upheaval == "moved":
            out.rename(old)
        else:
            out.unlink()
            out.symlink_to("new")

        run(url, out, "--drains", "pump.csv", timeout=60, check=True)
        second_results = files_in(out)
        Server.may_go_on.release()
        printed, message = first.communicate(timeout=60)

    case = (upheaval, stalled_file, first.returncode, message)
    assert files_in(out) == second_results and "Water: 2 m3\n" in (out / "report.txt").read_text(), case
    if upheaval != "removed" and stalled_file == "r0c0.asc":
        assert first.returncode == 0 and (old / "report.txt").read_text() == printed, case
        assert "Water: 8 m3\n" in printed and "0 800 0" in (old / "depths/r0c0.asc").read_text(), case
    else:
        assert first.returncode == 1 and message.startswith("drain: OUT") and not files_in(old), case
