#!/usr/bin/env python3
"""Runs the built program on 1,000 houses with dormers and ridge chimneys, and on a round roof of
100,000 corners, with and without fire access rules."""
import json
import math
import os
import subprocess

HOUSES, CORNERS = 1000, 100_000


def box(west, south, east, north):
    corners = [(west, south), (east, south), (east, north), (west, north)]
    return [{"x": x, "y": y} for x, y in corners]


def face(name, pitch, azimuth, corners, obstructions=()):
    outline = [{**corner, "edge": "eave"} for corner in corners]
    angles = {"pitch": pitch, "azimuth": azimuth}
    return {"id": name, **angles, "outline": outline, "obstructions": obstructions}


def run(faces, panels, *options):
    models = [{"id": "M", "watts": 400, "width": 1000, "length": 1700}]
    design = json.dumps({"models": models, "faces": faces, "panels": panels})
    command = [os.environ["PROGRAM"], "-", "--format", "json", *options]
    return subprocess.run(command, input=design, capture_output=True, text=True)


faces, panels, overlaps, covered = [], [], [], []
for at in range(HOUSES):
    x, y = at % 40 * 10_000, at // 40 * 10_000
    chimney = {"id": f"chimney {at}", "outline": box(x + 900, y + 4400, x + 1100, y + 5600)}
    faces += [
        face(f"south {at}", 30, 180, box(x, y, x + 10_000, y + 5000)),
        face(f"north {at}", 30, 0, box(x, y + 5000, x + 10_000, y + 10_000), [chimney]),
        face(f"dormer {at}", 10, 180, box(x + 8400, y + 1000, x + 9900, y + 4000)),
    ]
    for column in range(8):
        center = {"x": x + 1000 + column * 1020, "y": y + 4000}
        angles = {"tilt": 30, "azimuth": 180, "orientation": "portrait"}
        panels.append({"id": f"{at}-{column}", "model": "M", **center, **angles, "input": "A"})
    overlaps.append(
        f"Seen from above, the face dormer {at} overlaps panel {at}-7 of south {at}."
        " Check which is on top."
    )
    covered.append(f"On south {at}, chimney {at} is under panel {at}-0.")

notes = json.loads(run(faces, panels).stdout)["notes"]
assert [note["text"] for note in notes] == overlaps + covered

with open("rules.json", "w") as file:
    json.dump({"units": "mm", "setbacks": {"eave": 200, "obstruction": 1}, "pathway": 900}, file)

# The houses stand wall to wall, and the dormers add nothing to their area.
report = json.loads(run(faces, panels, "--rules", "rules.json").stdout)["fire_access"]
assert report["covered_percent"] == math.ceil(8 * 1.7 * math.cos(math.radians(30)) * 10) / 10
assert [list(check.values()) for check in report["checks"]] == [
    [f"south {at}", *rest]
    for at in range(HOUSES)
    for rest in [
        ("eave", "pass", 200, 304, []),
        ("obstruction", "fail", 1, 0, [f"{at}-0"]),
        ("pathway", "unchecked", 900, []),
    ]
]

turns = [at * math.tau / CORNERS for at in range(CORNERS)]
circle = [{"x": round(1e6 * math.cos(turn)), "y": round(1e6 * math.sin(turn))} for turn in turns]
assert run([face("round", 0, 180, circle)], []).returncode == 0
lone = {**panels[0], "x": 0, "y": 0}
checked = run([face("round", 0, 180, circle)], [lone], "--rules", "rules.json")
assert checked.returncode == 5 and json.loads(checked.stdout)["fire_access"]["covered_percent"] == 0.1

# Two sides of nearly 50,000 rakes each climb from one short eave, and the widest pipe stands on one.
tank = {"id": "tank", "x": 1_000_000, "y": 0, "diameter": 10_000}
climbed = face("round", 0, 180, circle, [tank])
for at, corner in enumerate(climbed["outline"]):
    corner["edge"] = "eave" if at == 75_000 else "rake"
report = json.loads(run([climbed], [lone], "--rules", "rules.json").stdout)["fire_access"]
_, obstruction, pathway = report["checks"]
assert pathway["result"] == "pass"  # by the side that the tank isn't on
assert obstruction["has"] == 1_000_000 - 5000 - 500
assert abs(pathway["has"] - (1_000_000 - math.hypot(500, 850 * math.cos(math.radians(30))))) < 2

circle[70_000], circle[70_500] = circle[70_500], circle[70_000]
tangled = run([face("round", 0, 180, circle)], [])
assert tangled.returncode == 1 and "crosses itself" in tangled.stderr
