#!/usr/bin/env python3
# Runs the built program against a warehouse and a carrier that each take 400 calls a second, with
# 2,000 boxes waiting to leave. They share an address, but each has its own limit.
import os
import pathlib
import subprocess
import sys
import time

demo = pathlib.Path(__file__).resolve().parent.parent / "demo"
sys.path.insert(0, str(demo))
import servers


class BusyWorld(servers.World):
    limit = None

    def __init__(self):
        super().__init__()
        self.windows = {}  # when each server's second ends, and how many calls it has had in it
        self.most_calls = 0
        self.checked = set()

    def answer(self, method, path, body):
        if self.limit:
            is_carrier, now = path.startswith("/labels"), time.monotonic()
            end, calls = self.windows.get(is_carrier, (now, 0))
            if now >= end:
                end, calls = now + 1, 0
            self.windows[is_carrier] = end, calls + 1
            self.most_calls = max(self.most_calls, calls + 1)
            if calls >= self.limit:
                return 429, {}
            if method == "GET":
                self.checked.add(path.removeprefix("/repacks/"))
        return super().answer(method, path, body)


def run(*arguments):
    return subprocess.run([os.environ["PROGRAM"], "--tariff", demo / "tariff.json", *arguments],
                          stdout=subprocess.DEVNULL, stderr=subprocess.DEVNULL).returncode


world = BusyWorld()
for i in range(2000):
    world.receive(f"W{i}", f"customer {i}", "Grenada", 2000)
servers.serve(world, int(os.environ["PORT"]))
url = os.environ["URL"]
os.environ.update(WAREHOUSE_URL=url, WAREHOUSE_TOKEN="w", CARRIER_URL=url, CARRIER_TOKEN="c")
assert run("ship", "--poll", "10ms") == 0

waiting = set(world.boxes)
world.receive("P1", "ann", "Grenada", 2000)
world.limit = 400
assert run("stop", "W0") == 0 and run("ship", "--poll", "100ms", "--wait", "2m") == 0
assert waiting <= world.checked and world.most_calls <= 400 + 8
assert "P1" in world.boxed and "W0" not in world.boxed and len(world.voided) == 1
assert all("tracking" in box for box in world.boxes.values() if box["state"] == "open")
