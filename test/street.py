#!/usr/bin/env python3
"""Runs the built program on 1,000 houses with dormers and ridge chimneys, and on a round roof of
100,000 corners, with and without fire access rules."""
import json
import math

from designs import box, circle, edged, face, obstruction, panel, pipe, run

HOUSES, CORNERS = 1000, 100_000
RULES = {"units": "mm", "setbacks": {"eave": 200, "obstruction": 1}, "pathway": 900}

faces, panels, overlaps, covered = [], [], [], []
for at in range(HOUSES):
    x, y = at % 40 * 10_000, at // 40 * 10_000
    chimney = obstruction(f"chimney {at}", box(x + 900, y + 4400, x + 1100, y + 5600))
    faces += [
        face(f"south {at}", edged("eave", box(x, y, x + 10_000, y + 5000)), 30),
        face(f"north {at}", edged("eave", box(x, y + 5000, x + 10_000, y + 10_000)), 30, 0, [chimney]),
        face(f"dormer {at}", edged("eave", box(x + 8400, y + 1000, x + 9900, y + 4000)), 10),
    ]
    for column in range(8):
        panels.append(panel(f"{at}-{column}", x + 1000 + column * 1020, y + 4000, 30, input="A"))
    overlaps.append(
        f"Seen from above, the face dormer {at} overlaps panel {at}-7 of south {at}."
        " Check which is on top."
    )
    covered.append(f"On south {at}, chimney {at} is under panel {at}-0.")

notes = json.loads(run(faces, panels).stdout)["notes"]
assert [note["text"] for note in notes] == overlaps + covered

# The houses stand wall to wall, and the dormers add nothing to their area.
report = json.loads(run(faces, panels, RULES).stdout)["fire_access"]
assert report["covered_percent"] == math.ceil(8 * 1.7 * math.cos(math.radians(30)) * 10) / 10
assert [list(check.values()) for check in report["checks"]] == [
    [f"south {at}", *rest]
    for at in range(HOUSES)
    for rest in [
        ("eave", "pass", 200, 304, []),
        ("obstruction", "fail", 1, 0, [f"{at}-0"]),
        ("pathway", "unchecked", 900, []),
    ]
]

rim = edged("eave", circle(1_000_000, CORNERS, 0))
assert run([face("round", rim)], []).returncode == 0
lone = {**panels[0], "x": 0, "y": 0}
checked = run([face("round", rim)], [lone], RULES)
assert checked.returncode == 5 and json.loads(checked.stdout)["fire_access"]["covered_percent"] == 0.1

# Two sides of nearly 50,000 rakes each climb from one short eave, and the widest pipe stands on one.
tank = pipe("tank", 1_000_000, 0, 10_000)
rakes = [(x, y, "eave" if at == 75_000 else "rake") for at, (x, y, _) in enumerate(rim)]
climbed = face("round", rakes, obstructions=[tank])
report = json.loads(run([climbed], [lone], RULES).stdout)["fire_access"]
_, setback, pathway = report["checks"]
assert pathway["result"] == "pass"  # by the side that the tank isn't on
assert setback["has"] == 1_000_000 - 5000 - 500
assert abs(pathway["has"] - (1_000_000 - math.hypot(500, 850 * math.cos(math.radians(30))))) < 2

rim[70_000], rim[70_500] = rim[70_500], rim[70_000]
tangled = run([face("round", rim)], [])
assert tangled.returncode == 1 and "crosses itself" in tangled.stderr
