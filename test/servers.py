#!/usr/bin/env python3
# Tests the built program, $PROGRAM, over real sockets: on the demo, on awkward responses, and on
# a tangle of 5,000 drafts.
import http.server
import json
import os
import pathlib
import subprocess
import sys
import threading

demo = pathlib.Path(__file__).resolve().parent.parent / "demo"
files = {f"/{path.relative_to(demo)}": path.read_bytes() for path in demo.glob("*/*")}
redirects = {}
without_length = set()


class Documents(http.server.BaseHTTPRequestHandler):
    protocol_version = "HTTP/1.1"
    disable_nagle_algorithm = True

    def do_GET(self):
        body = files.get(self.path, b"")
        self.send_response(301 if self.path in redirects else 200 if self.path in files else 404)
        if self.path in redirects:
            self.send_header("Location", redirects[self.path])
        if self.path in without_length:
            self.send_header("Connection", "close")
        else:
            self.send_header("Content-Length", str(len(body)))
        self.end_headers()
        self.wfile.write(body)

    def log_message(self, *_):
        pass


class Server(http.server.ThreadingHTTPServer):
    request_queue_size = 64

    # The program hangs up on a text that's too long.
    def handle_error(self, *details):
        if not isinstance(sys.exc_info()[1], ConnectionError):
            super().handle_error(*details)


server = Server(("127.0.0.1", int(os.environ["PORT"])), Documents)
threading.Thread(target=server.serve_forever, daemon=True).start()


def run(exit_code, *drafts):
    url = f"http://127.0.0.1:{server.server_port}"
    settings = {**os.environ, "DRAFTS_URL": url, "RFCS_URL": url}
    done = subprocess.run([os.environ["PROGRAM"], *drafts], env=settings, capture_output=True, text=True, timeout=60)
    assert (done.returncode, done.stderr) == (exit_code, ""), (done.returncode, done.stderr, done.stdout[:2000])
    return done.stdout


def add_draft(name, state, required, body=""):
    status = {"name": name, "state": state, "rev": "00", "intended_std_level": "Proposed Standard"}
    entries = "".join(f'   [{at}] Author, A., "Title", {cited}.\n\n' for at, cited in enumerate(required))
    files[f"/status/{name}.json"] = json.dumps(status).encode()
    files[f"/text/{name}-00.txt"] = f"Internet-Draft\n{name}-00\n{body}\n9.  Normative References\n\n{entries}".encode()


report = run(1, "draft-tide-alerts", "draft-tide-core", "draft-tide-units")
assert report == (demo / "report.txt").read_text(), report

redirects["/status/draft-alias.json"] = "/status/draft-tide-units.json"
assert "draft-alias, now draft-tide-units: ready" in run(0, "draft-alias")

redirects["/status/draft-away.json"] = "http://elsewhere.example/status/draft-away.json"
assert "draft-away: unavailable" in run(1, "draft-away")

add_draft("draft-cut", "approved", [])
without_length.add("/text/draft-cut-00.txt")
assert "draft-cut: approved (its text may have been cut off)" in run(1, "draft-cut")

# The longest text that's read is 16 MiB.
line = "   " + "word " * 12 + "\n"
add_draft("draft-long", "approved", ["draft-tide-keys"], body=line * ((16 << 20) // len(line) - 10))
assert "draft-long: approved; held up by draft-tide-keys\n" in run(0, "draft-long")
files["/text/draft-long-00.txt"] += line.encode() * 10
assert "draft-long: approved (its text can't be fetched" in run(1, "draft-long")

# A paragraph of that length in the list itself is read as quickly.
add_draft("draft-wordy", "approved", ["draft-tide-keys"])
files["/text/draft-wordy-00.txt"] += line.encode() * ((16 << 20) // len(line) - 10)
assert "draft-wordy: approved; held up by draft-tide-keys\n" in run(0, "draft-wordy")

# Each draft needs the ten before it, and only the first is unfinished.
count = 5000
for at in range(count):
    add_draft(f"draft-n{at}", "approved" if at else "active", [f"draft-n{n}" for n in range(max(at - 10, 0), at)])
report = run(0, f"draft-n{count - 1}")
assert f"  Wave {count}\n    draft-n{count - 1}: approved; held up by 1 blocker;" in report
assert f"draft-n0 frees {count - 1} of the {count - 1} that it holds up" in report
