#!/usr/bin/env python3
# A table of exactly 1 GiB is read. One byte more gives no report, though its start is a whole table.
import http.server
import os
import subprocess
import threading

LIMIT = 1 << 30
TABLE = b'{"rules": [{"prefix": "", "routes": [{"to": {"operator": "Red"}}]}]}'
REGISTER = b'{"blocks": [{"first": "1", "last": "1", "operator": "Red"}]}'
PADDING = b" " * (1 << 20)
SIZES = {"/switches/fits": LIMIT, "/switches/over": LIMIT + 1}


class Servers(http.server.BaseHTTPRequestHandler):
    def do_GET(self):
        body = TABLE if self.path in SIZES else REGISTER
        size = SIZES.get(self.path, len(body))
        self.send_response(200)
        self.send_header("Content-Length", str(size))
        self.end_headers()
        try:
            self.wfile.write(body)
            for sent in range(len(body), size, len(PADDING)):
                self.wfile.write(PADDING[: size - sent])
        except ConnectionError:
            pass  # The program hangs up on an answer that's too long.

    def log_message(self, *_):
        pass


server = http.server.ThreadingHTTPServer(("127.0.0.1", int(os.environ["PORT"])), Servers)
threading.Thread(target=server.serve_forever, daemon=True).start()
url = f"http://127.0.0.1:{server.server_port}"


def wherering(switch):
    command = [os.environ["PROGRAM"], "--tables", url, "--register", url, switch, "1"]
    return subprocess.run(command, capture_output=True, text=True, timeout=300)


run = wherering("fits")
assert (run.returncode, run.stderr) == (0, ""), run
assert "fits > operator Red\n" in run.stdout, run

run = wherering("over")
assert (run.returncode, run.stdout) == (3, ""), run
assert "can't read the table of switch over: " in run.stderr, run
