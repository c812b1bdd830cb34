#!/usr/bin/env python3
# A shelf that keeps arriving may take five minutes, and no longer. This takes that long, so the
# gate doesn't run it. Run it after `stet build`, from the project's top.
import http.server
import json
import os
import subprocess
import tempfile
import threading
import time

PARCEL = {"id": "P1", "owner": "ann", "island": "Grenada", "received_at": "2020-01-01T00:00:00Z",
          "grams": 2000, "cm": {"length": 20, "width": 10, "height": 10}, "sea_only": False}


class Handler(http.server.BaseHTTPRequestHandler):
    def do_GET(self):
        """The path begins with how many seconds the reply is to take."""
        seconds, body = int(self.path.split("/")[1]), json.dumps({"parcels": [PARCEL]}).encode()
        self.send_response(200)
        self.send_header("Content-Length", str(seconds + len(body)))
        self.end_headers()
        try:
            for _ in range(seconds):
                self.wfile.write(b" ")
                time.sleep(1)
            self.wfile.write(body)
        except ConnectionError:
            pass

    def log_message(self, *_):
        pass


def start(seconds, command, folder):
    url = f"http://127.0.0.1:{server.server_port}/{seconds}"
    settings = dict(WAREHOUSE_URL=url, WAREHOUSE_TOKEN="w", CARRIER_URL=url, CARRIER_TOKEN="c")
    return subprocess.Popen(
        ["tmp/main", "--tariff", "demo/tariff.json", "--data", f"{folder}/{seconds}", *command],
        env=os.environ | settings, stdout=subprocess.PIPE, stderr=subprocess.STDOUT, text=True)


server = http.server.ThreadingHTTPServer(("127.0.0.1", 0), Handler)
threading.Thread(target=server.serve_forever, daemon=True).start()

with tempfile.TemporaryDirectory() as folder:
    began = time.monotonic()
    runs = [(start(seconds, command, folder), expected)
            for seconds, expected in [(295, "by air: P1"), (1000, "can't list the parcels")]
            for command in [["plan"], ["ship", "--wait", "0s"]]]
    for run, expected in runs:
        output = run.communicate()[0]
        assert expected in output, output
    assert 300 <= time.monotonic() - began < 305
