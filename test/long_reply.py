#!/usr/bin/env python3
# A shelf that's said to be far larger than memory is reported like any other unreadable reply.
import http.server
import os
import pathlib
import subprocess
import threading


class Handler(http.server.BaseHTTPRequestHandler):
    def do_GET(self):
        self.send_response(200)
        self.send_header("Content-Length", str(10**15))
        self.end_headers()
        self.wfile.write(b"{")

    def log_message(self, *_):
        pass


server = http.server.HTTPServer(("127.0.0.1", int(os.environ["PORT"])), Handler)
threading.Thread(target=server.serve_forever, daemon=True).start()

url = os.environ["URL"]
os.environ.update(WAREHOUSE_URL=url, WAREHOUSE_TOKEN="w", CARRIER_URL=url, CARRIER_TOKEN="c")
tariff = pathlib.Path(__file__).resolve().parent.parent / "demo" / "tariff.json"
for command in [["plan"], ["ship", "--wait", "0s"]]:
    run = subprocess.run([os.environ["PROGRAM"], "--tariff", tariff, *command],
                         capture_output=True, text=True)
    assert run.returncode == 3 and "can't list the parcels" in run.stderr, run
