#!/usr/bin/env python3
# Ships a busy season's parcels with the built program, over real sockets. The first run is killed
# while it's buying labels, and some boxes change after they've been labeled.
import collections
import json
import math
import os
import pathlib
import random
import re
import subprocess
import sys
import time

demo = pathlib.Path(__file__).resolve().parent.parent / "demo"
sys.path.insert(0, str(demo))
import servers

PARCELS = int(os.environ.get("PARCELS", 10_000))

chance = random.Random(1)
world = servers.World()
for i in range(PARCELS):
    # One customer, a shop, has a tenth of the parcels.
    owner = "shop" if i % 10 == 0 else f"customer {chance.randrange(PARCELS // 5)}"
    grams = chance.randint(200, 12_000)
    surprise = chance.choice([{"grams": grams * 3}, {"sea_only": True}] + [{}] * 48)
    world.receive(f"P{i}", owner, "Grenada", grams, sea_only=chance.random() < 0.1,
                  missing=chance.random() < 0.01, turns_out=surprise)

servers.serve(world, int(os.environ["PORT"]))
url = os.environ["URL"]
os.environ.update(WAREHOUSE_URL=url, WAREHOUSE_TOKEN="w", CARRIER_URL=url, CARRIER_TOKEN="c")
program = [os.environ["PROGRAM"], "--tariff", str(demo / "tariff.json")]
ship = program + ["ship", "--poll", "10ms", "--wait", "5m"]


def open_boxes():
    return {id: box for id, box in world.boxes.items() if box["state"] == "open"}


subprocess.run(program + ["plan"], check=True, stdout=subprocess.DEVNULL)
assert not world.boxes

first = subprocess.Popen(ship, stdout=subprocess.DEVNULL)
while len(world.labels) < 100 and first.poll() is None:
    time.sleep(0.005)
first.kill()
assert first.wait() == -9
subprocess.run(ship, check=True, stdout=subprocess.DEVNULL)
assert not world.voided

changed = list(open_boxes().values())[::20]
for box in changed:
    world.real[box["parcels"][0]]["sea_only"] = True
    box["revision"] += 1
    del box["tracking"]
subprocess.run(ship, check=True, stdout=subprocess.DEVNULL)
assert len(world.voided) == len(changed)

boxes = open_boxes()
assert sorted(id for box in boxes.values() for id in box["parcels"]) == sorted(world.real)

valid = [label for reference, label in world.labels.items() if reference not in world.voided]
assert collections.Counter(label["box"] for label in valid) == collections.Counter(boxes.keys())
for label in valid:
    box = boxes[label["box"]]
    assert box["tracking"] == label["tracking"]
    assert label["grams"] == world.describe(box)["grams"]
    assert label["grams"] <= {"air": 30_000, "sea": 70_000}[label["service"]]
    for id in box["parcels"]:
        assert world.real[id]["owner"] == label["recipient"]
        assert label["service"] == "sea" or not world.real[id]["sea_only"]

status = subprocess.run(program + ["status"], check=True, capture_output=True, text=True).stdout
assert status.count("ready to leave") == len(boxes)

# Prices double, a tenth of the boxes are canceled, and a thousand parcels arrive unweighed.
tariff = json.loads((demo / "tariff.json").read_text())
doubled = {mode: {**tariff[mode], "per_kg": 2 * tariff[mode]["per_kg"]} for mode in ["air", "sea"]}
pathlib.Path("dearer.json").write_text(json.dumps({**tariff, **doubled}))
for id in list(boxes)[::10]:
    world.answer("DELETE", f"/repacks/{id}", {})
for i in range(1000):
    world.receive(f"U{i}", "shop", "Grenada", None)

run = subprocess.run([os.environ["PROGRAM"], "--tariff", "dearer.json", *ship[len(program):]],
                     capture_output=True, text=True)
assert run.returncode == 1
assert run.stderr.splitlines() == [
    f"consolidate: U{i} is listed wrongly: grams is null" for i in range(1000)]
assert world.boxed == {id for box in boxes.values() for id in box["parcels"]}


def first_price_in_cents(label):
    rate, cm3 = tariff[label["service"]], math.prod(label["cm"].values())
    kg = math.ceil(max(label["grams"] / 1000, cm3 / rate["cm3_per_kg"]))
    return round(100 * (rate["per_box"] + rate["per_kg"] * kg))


totals = re.findall(r"^Order .*?: \$([\d,]+)\.(\d\d),", run.stdout, re.MULTILINE)
assert sum(int(dollars.replace(",", "") + cents) for dollars, cents in totals) == sum(
    first_price_in_cents(label)
    for reference, label in world.labels.items() if reference not in world.voided)

# The shop goes on hold and gets more parcels, and a parcel is stopped in each of a hundred boxes.
for i in range(1000):
    world.receive(f"U{i}", "shop", "Grenada", 1000)
stopped = {box["parcels"][0] for box in list(open_boxes().values())[:100]}
for request in [["hold", "shop", "2099-01-01"]] + [["stop", id] for id in stopped]:
    subprocess.run(program + request, check=True, stdout=subprocess.DEVNULL)

boxed, voided = set(world.boxed), len(world.voided)
run = subprocess.run(ship, check=True, capture_output=True, text=True)
assert world.boxed == boxed - stopped and len(world.voided) == voided + 100
assert run.stderr.count(" is stopped\n") == 100
assert all(f"U{i} for shop is on hold until 2099-01-01" in run.stderr for i in range(1000))
assert all("tracking" in box for box in open_boxes().values())

# Two hundred customers and the shop choose sea, and then every other box is canceled.
sailors = {"shop"} | {f"customer {i}" for i in range(200)}
choices = [subprocess.Popen(program + ["via", owner, "sea"], stdout=subprocess.DEVNULL)
           for owner in sailors]
assert all(choice.wait() == 0 for choice in choices)
earlier, voided = list(open_boxes()), len(world.voided)
for id in earlier[::2]:
    world.answer("DELETE", f"/repacks/{id}", {})

boxed = boxed - stopped
subprocess.run(ship, check=True, capture_output=True)
assert world.boxed == boxed and len(world.voided) == voided + len(earlier[::2])
new_boxes = open_boxes().keys() - earlier
ways = {(label["recipient"] in sailors, label["service"])
        for label in world.labels.values() if label["box"] in new_boxes}
assert ways == {(True, "sea"), (False, "sea"), (False, "air")}
