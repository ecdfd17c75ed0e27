#!/usr/bin/env python3
"""Runs the built program against a real https server, whose certificate is made by openssl."""
import http.server
import os
import ssl
import subprocess

from helpers import pit_files, run, serve

FILES = pit_files()


class Server(http.server.BaseHTTPRequestHandler):
    """Like many servers, this closes its connections without TLS's own closing message."""

    gives_length = True
    cuts = {}  # The first reply for each of these files stops after so many bytes.

    def do_GET(self):
        name = self.path.removeprefix("/")
        body = FILES[name]
        self.send_response(200)
        if self.gives_length:
            self.send_header("Content-Length", len(body))
        self.end_headers()
        self.wfile.write(body[: self.cuts.pop(name, None)])


subprocess.run(
    "openssl req -x509 -newkey rsa:2048 -nodes -keyout key.pem -out certificate.pem -subj /CN=store"
    " -addext subjectAltName=IP:127.0.0.1 -addext basicConstraints=CA:FALSE".split(),
    capture_output=True,
    check=True,
)
context = ssl.SSLContext(ssl.PROTOCOL_TLS_SERVER)
context.load_cert_chain("certificate.pem", "key.pem")
url = serve(Server, tls=context)


def run_into(out, is_trusted=True):
    trust = {"SSL_CERT_FILE": os.path.abspath("certificate.pem")} if is_trusted else {}
    return run(url, out, "--attempts", "2", env=os.environ | trust, timeout=60)


def expect_pond(result):
    assert result.returncode == 0 and "Water: 8 m3\n" in result.stdout, result


untrusted = run_into("untrusted", is_trusted=False)
assert untrusted.returncode == 1 and "certificate isn't trusted" in untrusted.stderr, untrusted
expect_pond(run_into("with a length"))

Server.gives_length = False
expect_pond(run_into("without a length"))

Server.cuts = {name: -2 for name in FILES}
expect_pond(run_into("cut short"))
assert not Server.cuts
