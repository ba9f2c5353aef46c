#!/usr/bin/env python3
# Runs README.md's example: the built program against a plain file server for demo/.
import functools
import http.server
import os
import pathlib
import subprocess
import threading

project = pathlib.Path(__file__).resolve().parent.parent
files = functools.partial(http.server.SimpleHTTPRequestHandler, directory=project / "demo")
server = http.server.ThreadingHTTPServer(("127.0.0.1", int(os.environ["PORT"])), files)
threading.Thread(target=server.serve_forever, daemon=True).start()

url = f"http://127.0.0.1:{server.server_port}"
command = [os.environ["PROGRAM"], "--tables", url, "--register", url, "london", "442079460000-442079460599"]
run = subprocess.run(command, capture_output=True, text=True, timeout=60)

assert (run.returncode, run.stderr) == (1, ""), run
assert run.stdout == (project / "demo/report.txt").read_text(), run.stdout
