#!/usr/bin/env python3
"""Runs the built program on roofs of about 100,000 panels and 1,000 corners. Each has to keep near the
pace that a roof of four corners sets on this machine."""
import json
import math
import random
import resource

from designs import box, circle, edged, face, obstruction, panel, run

# Measuring every panel against every edge is over 100 times slower.
MOST_TIMES_SLOWER = 30

SETBACKS = {"parapet": 1200, "rake": 10_000, "obstruction": 900}
RULES = {"units": "mm", "setbacks": SETBACKS, "pathway": 900}


def processor_seconds():
    return resource.getrusage(resource.RUSAGE_CHILDREN).ru_utime


def timed(limit, corners, centers, rules=None, obstructions=()):
    panels = [panel(f"P{at}", x, y, input="I") for at, (x, y) in enumerate(centers)]
    before = processor_seconds()
    printed = run([face("r", corners, obstructions=obstructions)], panels, rules).stdout
    seconds = processor_seconds() - before
    assert limit is None or seconds < limit, f"it took {seconds:.0f} s, and may take {limit:.0f}"
    return json.loads(printed), seconds


block = [(2000 + 1020 * i, 2000 + 1720 * k) for i in range(316) for k in range(316)]
walls = edged("parapet", box(0, 0, 330_000, 552_000))
plain, pace = timed(None, walls, block)
limit = pace * MOST_TIMES_SLOWER
assert [array["clearances"] for array in plain["arrays"]] == [[{"edge": "parapet", "distance": 1150}]]


def warehouse(*kinds):
    """Its east wall has 250 loading bays, whose four edges are of these kinds."""
    corners = walls[:2]
    for y in range(1000, 551_000, 2200):
        bay = [(330_000, y), (333_000, y), (333_000, y + 1100), (330_000, y + 1100)]
        corners += [(*corner, kind) for corner, kind in zip(bay, kinds)]
    return corners + walls[2:]


bays = warehouse("parapet", "parapet", "parapet", "parapet")
assert timed(limit, bays, block)[0] == plain


def checked(corners, centers, **more):
    """The permit without its checks, and what each of those has."""
    permit, _ = timed(limit, corners, centers, RULES, **more)
    return permit, {each["check"]: each.get("has") for each in permit.pop("fire_access")["checks"]}


assert checked(bays, block) == (plain, {"parapet": 1150, "pathway": None})

# Holes make thousands of arrays, and each has a clearance.
rng = random.Random(1)
holed = [center for center in block if rng.random() > 0.03]
permit, _ = timed(limit, bays, holed)
assert len(permit["arrays"]) > 2000
for array in permit["arrays"]:
    centers = [holed[int(name[1:])] for row in array["panel_ids"] for name in row]
    to_box = min(min(x - 500, 329_500 - x, y - 850, 551_150 - y) for x, y in centers)
    assert to_box <= array["clearances"][0]["distance"] <= to_box + 1


def farthest_corner(centers):
    return max(math.hypot(abs(x) + 500, abs(y) + 850) for x, y in centers)


# Two long sides climb a round roof, whose edges are up to 2 mm inside the circle.
lattice = [(1020 * i, 1720 * k) for i in range(-300, 300) for k in range(-180, 180)]
disc = [center for center in lattice if math.hypot(*center) < 236_000]
rim = [(x, y, "eave" if at == 750 else "rake") for at, (x, y) in enumerate(circle(240_000, 1000, 3))]
_, has = checked(rim, disc)
assert has["rake"] == has["pathway"] and 0 <= 240_000 - farthest_corner(disc) - has["rake"] < 3

# An obstruction can have many corners too, as a round courtyard does.
ring = [center for center in lattice if 152_000 < math.hypot(*center) < 280_000]
court = obstruction("court", circle(150_000, 1000, 3))
permit, has = checked(edged("parapet", circle(283_000, 1000, 3)), ring, obstructions=[court])
nearest = min(math.hypot(max(abs(x) - 500, 0), max(abs(y) - 850, 0)) for x, y in ring)
assert abs(nearest - 150_000 - has["obstruction"]) < 2
assert any(f"court is {has['obstruction']} mm" in note["text"] for note in permit["notes"])
