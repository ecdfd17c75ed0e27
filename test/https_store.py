#!/usr/bin/env python3
"""Runs the built program against a real https server, whose certificate is made by openssl."""
import hashlib
import http.server
import json
import os
import ssl
import subprocess
import threading

tile = b"ncols 3\nnrows 3\nxllcorner 0\nyllcorner 0\ncellsize 1\n9 9 9\n9 1 9\n9 9 9\n"
survey = dict(rows=3, columns=3, tile_rows=3, tile_columns=3, cell_size=1, west=0, north=3)
FILES = {
    "map.json": json.dumps(survey).encode(),
    "SHA256SUMS": f"{hashlib.sha256(tile).hexdigest()}  r0c0.asc\n".encode(),
    "r0c0.asc": tile,
}


class Server(http.server.BaseHTTPRequestHandler):
    """Like many servers, this closes its connections without TLS's own closing message."""

    gives_length = True
    cuts = {}  # The first reply for each of these files stops after so many bytes.

    def do_GET(self):
        name = self.path.removeprefix("/")
        body = FILES[name]
        self.send_response(200)
        if self.gives_length:
            self.send_header("Content-Length", len(body))
        self.end_headers()
        self.wfile.write(body[: self.cuts.pop(name, None)])

    def log_message(self, *_):
        pass


subprocess.run(
    "openssl req -x509 -newkey rsa:2048 -nodes -keyout key.pem -out certificate.pem -subj /CN=store"
    " -addext subjectAltName=IP:127.0.0.1 -addext basicConstraints=CA:FALSE".split(),
    capture_output=True,
    check=True,
)
context = ssl.SSLContext(ssl.PROTOCOL_TLS_SERVER)
context.load_cert_chain("certificate.pem", "key.pem")
server = http.server.ThreadingHTTPServer(("127.0.0.1", 0), Server)
server.socket = context.wrap_socket(server.socket, server_side=True)
threading.Thread(target=server.serve_forever, daemon=True).start()


def run(out, is_trusted=True):
    command = [os.environ["PROGRAM"], f"https://127.0.0.1:{server.server_port}", out]
    trust = {"SSL_CERT_FILE": os.path.abspath("certificate.pem")} if is_trusted else {}
    return subprocess.run(
        command + ["--attempts", "2"], env=os.environ | trust, capture_output=True, text=True, timeout=60
    )


def expect_pond(result):
    assert result.returncode == 0 and "Water: 8 m3\n" in result.stdout, result


untrusted = run("untrusted", is_trusted=False)
assert untrusted.returncode == 1 and "certificate isn't trusted" in untrusted.stderr, untrusted
expect_pond(run("with a length"))

Server.gives_length = False
expect_pond(run("without a length"))

Server.cuts = {name: -2 for name in FILES}
expect_pond(run("cut short"))
assert not Server.cuts
