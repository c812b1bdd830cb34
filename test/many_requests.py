#!/usr/bin/env python3
# Makes many requests at once with the built program, while a run is waiting on the same folder.
import os
import pathlib
import subprocess
import sys
import time

demo = pathlib.Path(__file__).resolve().parent.parent / "demo"
sys.path.insert(0, str(demo))
import servers


class SlowWorld(servers.World):
    is_packed = False

    def describe(self, box):
        return super().describe(box) if self.is_packed else {"state": "working"}


def start(*arguments):
    return subprocess.Popen([os.environ["PROGRAM"], *arguments], stdout=subprocess.PIPE, text=True)


def listed():
    return start("requests").communicate()[0].splitlines()


world = SlowWorld()
world.receive("P1", "ann", "Grenada", 2000)
servers.serve(world, int(os.environ["PORT"]))
url = os.environ["URL"]
os.environ.update(WAREHOUSE_URL=url, WAREHOUSE_TOKEN="w", CARRIER_URL=url, CARRIER_TOKEN="c")

ship = start("--tariff", str(demo / "tariff.json"), "ship", "--poll", "50ms", "--wait", "2m")
while not world.boxes and ship.poll() is None:
    time.sleep(0.005)

ids = ["P1"] + [f"Q{i}" for i in range(1, 21)]
assert [stop.wait() for stop in [start("stop", id) for id in ids]] == [0] * 21
time.sleep(1)
assert ship.poll() is None

world.is_packed = True
report = ship.communicate()[0]
assert ship.returncode == 0 and not world.labels and not world.boxed
assert "$0.00, revised from $21.50" in report
assert listed() == [f"{id} is stopped." for id in sorted(ids)]

# Half of these are killed, which mustn't lose the others or keep them waiting.
confirmed = listed()
stops = [start("stop", f"R{i}") for i in range(60)]
for stop in stops[::2]:
    stop.kill()
for stop in stops:
    confirmed += stop.communicate()[0].splitlines()
assert all(stop.returncode == 0 for stop in stops[1::2])
assert set(confirmed) <= set(listed())
