#!/usr/bin/env python3
# Traces ten million numbers through 200 switches over a real socket. One table has a rule for each
# of 100,000 ported numbers, and the register comes in pages. Every line of the report is checked.
import bisect
import http.server
import json
import os
import random
import subprocess
import threading
import time
import urllib.parse

FIRST, COUNT, PORTED, LOCALS, PAGE = 442070000000, 10_000_000, 100_000, 196, 5_000

rng = random.Random(1)
ported = sorted(rng.sample(range(FIRST, FIRST + COUNT), PORTED))
forgotten = set(rng.sample(ported, 100))  # ported in the register, but not in the table


def rule(prefix, *routes):
    return {"prefix": prefix, "routes": list(routes)}


def to(switch, **rewrite):
    return {"to": {"switch": switch}, **rewrite}


def local_for(number):
    return f"local{(number - FIRST) // 10_000 % LOCALS}"


blocks_of_10k = range(FIRST, FIRST + COUNT, 10_000)
transit = [rule("0" + str(n)[2:8], to(local_for(n))) for n in blocks_of_10k]
transit.append(rule("5001", {"to": {"operator": "Blue"}, "strip": 4}))
onward = [to("north"), to("south")]
tables = {
    "edge": [rule("44", to("porting", strip=2, add="0"))],
    "porting": [rule("0", *onward)]
    + [rule("0" + str(n)[2:], *[{**r, "add": "5001"} for r in onward]) for n in ported if n not in forgotten],
    "north": transit,
    "south": transit,
    **{f"local{i}": [rule("020", {"to": {"operator": "Red"}})] for i in range(LOCALS)},
}
bodies = {f"/switches/{name}": json.dumps({"rules": rules}).encode() for name, rules in tables.items()}

blocks, start = [], FIRST
for number in ported + [FIRST + COUNT]:
    if start < number:
        blocks.append((start, number - 1, "Red"))
    blocks.append((number, number, "Blue"))
    start = number + 1
blocks.pop()
block_ends = [last for _, last, _ in blocks]


class Servers(http.server.BaseHTTPRequestHandler):
    def do_GET(self):
        url = urllib.parse.urlparse(self.path)
        if url.path == "/holders":
            at = bisect.bisect_left(block_ends, int(urllib.parse.parse_qs(url.query)["first"][0]))
            page = [{"first": str(a), "last": str(b), "operator": name} for a, b, name in blocks[at : at + PAGE]]
            body = json.dumps({"blocks": page, "more": at + PAGE < len(blocks)}).encode()
        else:
            body = bodies[url.path]
        self.send_response(200)
        self.send_header("Content-Length", str(len(body)))
        self.end_headers()
        self.wfile.write(body)

    def log_message(self, *_):
        pass


class Server(http.server.ThreadingHTTPServer):
    request_queue_size = 64


server = Server(("127.0.0.1", int(os.environ["PORT"])), Servers)
threading.Thread(target=server.serve_forever, daemon=True).start()

url = f"http://127.0.0.1:{server.server_port}"
began = time.monotonic()
command = [os.environ["PROGRAM"], "--tables", url, "--register", url, "edge", "44207xxxxxxx"]
run = subprocess.run(command, capture_output=True, text=True, timeout=300)
print(f"took {time.monotonic() - began:.1f} s")
assert (run.returncode, run.stderr) == (1, ""), (run.returncode, run.stderr)


def expected_lines(number, holder):
    def path(transit_name, notes):
        if holder == "Blue" and number not in forgotten:
            notes, end = notes + ["add 5001"], "[strip 4] operator Blue"
        else:
            end = f"{local_for(number)} > operator Red"
        hop = f"[{', '.join(notes)}] {transit_name}" if notes else transit_name
        return f"edge > [strip 2, add 0] porting > {hop} > {end}"

    if number not in forgotten:
        return [f"  {'ok':22} {path('north', [])}"]
    return [f"  {'WRONG OPERATOR':22} {path('north', [])}", f"  backup WRONG OPERATOR  {path('south', ['backup 1'])}"]


# A block is cut where the local switch changes, and then equal neighbors are joined.
ranges = []
for first, last, holder in blocks:
    while first <= last:
        end = min(last, first // 10_000 * 10_000 + 9_999)
        said = (holder, expected_lines(first, holder))
        if ranges and ranges[-1][2] == said:
            ranges[-1][1] = end
        else:
            ranges.append([first, end, said])
        first = end + 1

expected = []
for first, last, (holder, lines) in ranges:
    span = f"{first} (1 number)" if first == last else f"{first}-{last} ({last - first + 1:,} numbers)"
    expected += [f"{span}, held by {holder}", *lines]
totals = "9,999,900 ok, 100 WRONG OPERATOR; 100 with a FAULTY BACKUP"
expected += ["", f"10,000,000 numbers in {len(ranges):,} ranges: {totals}"]

printed = run.stdout.splitlines()
for got, wanted in zip(printed, expected):
    assert got == wanted, (got, wanted)
assert len(printed) == len(expected)
