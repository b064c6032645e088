#!/usr/bin/env python3
"""Runs the built program on roofs of about 100,000 panels and 1,000 corners. Each has to take little
longer than a roof of four corners, which sets the pace for this machine."""
import json
import os
import resource
import subprocess

MOST_TIMES_SLOWER = 15


def processor_seconds():
    return resource.getrusage(resource.RUSAGE_CHILDREN).ru_utime


def run(limit, corners, centers, *options):
    outline = [{"x": x, "y": y, "edge": edge} for x, y, edge in corners]
    face = {"id": "r", "pitch": 0, "azimuth": 180, "outline": outline}
    rest = {"model": "M", "tilt": 0, "azimuth": 180, "orientation": "portrait", "input": "I"}
    panels = [{"id": f"P{at}", "x": x, "y": y, **rest} for at, (x, y) in enumerate(centers)]
    models = [{"id": "M", "watts": 400, "width": 1000, "length": 1700}]
    design = json.dumps({"models": models, "faces": [face], "panels": panels})
    command = [os.environ["PROGRAM"], "-", "--format", "json", *options]
    before = processor_seconds()
    printed = subprocess.run(command, input=design, capture_output=True, text=True).stdout
    seconds = processor_seconds() - before
    assert limit is None or seconds < limit, f"it took {seconds:.0f} s, and may take {limit:.0f}"
    return json.loads(printed), seconds


block = [(2000 + 1020 * i, 2000 + 1720 * k) for i in range(316) for k in range(316)]
box = [(x, y, "parapet") for x, y in [(0, 0), (330_000, 0), (330_000, 552_000), (0, 552_000)]]
plain, pace = run(None, box, block)
limit = pace * MOST_TIMES_SLOWER
assert [array["clearances"] for array in plain["arrays"]] == [[{"edge": "parapet", "distance": 1150}]]


def warehouse(*kinds):
    """Its east wall has 250 loading bays, whose four edges are of these kinds."""
    corners = box[:2]
    for y in range(1000, 551_000, 2200):
        bay = [(330_000, y), (333_000, y), (333_000, y + 1100), (330_000, y + 1100)]
        corners += [(*corner, kind) for corner, kind in zip(bay, kinds)]
    return corners + box[2:]


bays = warehouse("parapet", "parapet", "parapet", "parapet")
assert run(limit, bays, block)[0] == plain
