"""What the scripts share: making a store, serving it, and running the built program."""
import hashlib
import http.server
import json
import os
import pathlib
import subprocess
import sys
import threading
from typing import NamedTuple

PROGRAM = os.environ["PROGRAM"]
MB = 1 << 20


def tiles(size, tile_size):
    """Yields each tile's file name, and its rows and columns on the map as two ranges."""
    for top in range(0, size[0], tile_size[0]):
        for left in range(0, size[1], tile_size[1]):
            rows = range(top, min(top + tile_size[0], size[0]))
            columns = range(left, min(left + tile_size[1], size[1]))
            yield f"r{top // tile_size[0]}c{left // tile_size[1]}.asc", rows, columns


def store_files(size, tile_size, heights, north=0):
    """Yields the name and the bytes of each file, so that a large store needn't be in memory.

    A size is in rows and columns of 1 m cells. `heights(rows, columns)` gives a tile's text.
    """
    checksums = []
    for name, rows, columns in tiles(size, tile_size):
        header = f"ncols {len(columns)}\nnrows {len(rows)}\n"
        header += f"xllcorner {columns.start}\nyllcorner {north - rows.stop}\ncellsize 1\n"
        tile = (header + heights(rows, columns)).encode()
        checksums.append(f"{hashlib.sha256(tile).hexdigest()}  {name}\n")
        yield name, tile

    yield "SHA256SUMS", "".join(checksums).encode()
    survey = dict(rows=size[0], columns=size[1], tile_rows=tile_size[0], tile_columns=tile_size[1])
    yield "map.json", json.dumps(dict(survey, cell_size=1, west=0, north=north)).encode()


def pit_files():
    """A store of one tile, whose pit holds 8 m3."""
    return dict(store_files((3, 3), (3, 3), lambda *_: "9 9 9\n9 1 9\n9 9 9\n", north=3))


def write_store(folder, files):
    pathlib.Path(folder).mkdir()
    for name, contents in files:
        pathlib.Path(folder, name).write_bytes(contents)


def serve(handler, tls=None):
    """Starts a server that logs nothing, and ends with the script. Returns its URL."""

    class Quiet(handler):
        def log_message(self, *_):
            pass

    server = http.server.ThreadingHTTPServer(("127.0.0.1", 0), Quiet)
    if tls:
        server.socket = tls.wrap_socket(server.socket, server_side=True)
    threading.Thread(target=server.serve_forever, daemon=True).start()
    return f"{'https' if tls else 'http'}://127.0.0.1:{server.server_port}"


def run(*arguments, **options):
    """Runs the program to its end. The options are those of subprocess.run."""
    return subprocess.run([PROGRAM, *arguments], capture_output=True, text=True, **options)


class Measured(NamedTuple):
    exit_code: int
    printed: str  # standard output and standard error together
    processor_seconds: float
    peak_bytes: int


def measure(*arguments):
    """Runs the program to its end, and returns what it took."""
    with open("printed", "w") as printed:
        child = subprocess.Popen([PROGRAM, *arguments], stdout=printed, stderr=printed)
        _, status, usage = os.wait4(child.pid, 0)
    return Measured(
        exit_code=os.waitstatus_to_exitcode(status),
        printed=pathlib.Path("printed").read_text(),
        processor_seconds=usage.ru_utime,
        peak_bytes=usage.ru_maxrss * (1 if sys.platform == "darwin" else 1024),
    )
