#!/usr/bin/env python3
"""Runs the built program on roofs of about 100,000 panels and 1,000 corners. Each has to keep near the
pace that a roof of four corners sets on this machine."""
import json
import math
import os
import random
import resource
import subprocess

# Measuring every panel against every edge is over 100 times slower.
MOST_TIMES_SLOWER = 30


def processor_seconds():
    return resource.getrusage(resource.RUSAGE_CHILDREN).ru_utime


def run(limit, corners, centers, *options, obstructions=()):
    outline = [{"x": x, "y": y, "edge": edge} for x, y, edge in corners]
    face = {"id": "r", "pitch": 0, "azimuth": 180, "outline": outline, "obstructions": obstructions}
    rest = {"model": "M", "tilt": 0, "azimuth": 180, "orientation": "portrait", "input": "I"}
    panels = [{"id": f"P{at}", "x": x, "y": y, **rest} for at, (x, y) in enumerate(centers)]
    models = [{"id": "M", "watts": 400, "width": 1000, "length": 1700}]
    design = json.dumps({"models": models, "faces": [face], "panels": panels})
    command = [os.environ["PROGRAM"], "-", "--format", "json", *options]
    before = processor_seconds()
    printed = subprocess.run(command, input=design, capture_output=True, text=True).stdout
    seconds = processor_seconds() - before
    assert limit is None or seconds < limit, f"it took {seconds:.0f} s, and may take {limit:.0f}"
    return json.loads(printed), seconds


block = [(2000 + 1020 * i, 2000 + 1720 * k) for i in range(316) for k in range(316)]
box = [(x, y, "parapet") for x, y in [(0, 0), (330_000, 0), (330_000, 552_000), (0, 552_000)]]
plain, pace = run(None, box, block)
limit = pace * MOST_TIMES_SLOWER
assert [array["clearances"] for array in plain["arrays"]] == [[{"edge": "parapet", "distance": 1150}]]


def warehouse(*kinds):
    """Its east wall has 250 loading bays, whose four edges are of these kinds."""
    corners = box[:2]
    for y in range(1000, 551_000, 2200):
        bay = [(330_000, y), (333_000, y), (333_000, y + 1100), (330_000, y + 1100)]
        corners += [(*corner, kind) for corner, kind in zip(bay, kinds)]
    return corners + box[2:]


bays = warehouse("parapet", "parapet", "parapet", "parapet")
assert run(limit, bays, block)[0] == plain

with open("rules.json", "w") as file:
    setbacks = {"parapet": 1200, "rake": 10_000, "obstruction": 900}
    json.dump({"units": "mm", "setbacks": setbacks, "pathway": 900}, file)


def checked(corners, centers, **more):
    """The permit without its checks, and what each of those has."""
    permit, _ = run(limit, corners, centers, "--rules", "rules.json", **more)
    return permit, {each["check"]: each.get("has") for each in permit.pop("fire_access")["checks"]}


assert checked(bays, block) == (plain, {"parapet": 1150, "pathway": None})

# Holes make thousands of arrays, and each has a clearance.
rng = random.Random(1)
holed = [center for center in block if rng.random() > 0.03]
permit, _ = run(limit, bays, holed)
assert len(permit["arrays"]) > 2000
for array in permit["arrays"]:
    centers = [holed[int(name[1:])] for row in array["panel_ids"] for name in row]
    to_box = min(min(x - 500, 329_500 - x, y - 850, 551_150 - y) for x, y in centers)
    assert to_box <= array["clearances"][0]["distance"] <= to_box + 1


def circle(radius, kind_at):
    turns = [at * math.tau / 1000 for at in range(1000)]
    return [
        (round(radius * math.cos(turn), 3), round(radius * math.sin(turn), 3), kind_at(at))
        for at, turn in enumerate(turns)
    ]


def farthest_corner(centers):
    return max(math.hypot(abs(x) + 500, abs(y) + 850) for x, y in centers)


# Two long sides climb a round roof, whose edges are up to 2 mm inside the circle.
lattice = [(1020 * i, 1720 * k) for i in range(-300, 300) for k in range(-180, 180)]
disc = [center for center in lattice if math.hypot(*center) < 236_000]
_, has = checked(circle(240_000, lambda at: "eave" if at == 750 else "rake"), disc)
assert has["rake"] == has["pathway"] and 0 <= 240_000 - farthest_corner(disc) - has["rake"] < 3

# An obstruction can have many corners too, as a round courtyard does.
ring = [center for center in lattice if 152_000 < math.hypot(*center) < 280_000]
court = {"id": "court", "outline": [{"x": x, "y": y} for x, y, _ in circle(150_000, str)]}
permit, has = checked(circle(283_000, lambda _: "parapet"), ring, obstructions=[court])
nearest = min(math.hypot(max(abs(x) - 500, 0), max(abs(y) - 850, 0)) for x, y in ring)
assert abs(nearest - 150_000 - has["obstruction"]) < 2
assert any(f"court is {has['obstruction']} mm" in note["text"] for note in permit["notes"])
