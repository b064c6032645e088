#!/usr/bin/env python3
"""Runs the built program on a warehouse roof of about 100,000 panels, with 1,000 vents, and
then again with fire access rules, and with round vents."""
import json
import math
import os
import random
import subprocess
from decimal import Decimal

SIDE, PITCH, AZIMUTH = 330, 5, 203.7
WATTS = {"big": Decimal("400"), "small": Decimal("327.55")}


def from_above(across, up):
    turn, level = math.radians(AZIMUTH - 180), up * math.cos(math.radians(PITCH))
    return {
        "x": round(across * math.cos(turn) + level * math.sin(turn), 3),
        "y": round(level * math.cos(turn) - across * math.sin(turn), 3),
    }


def box(left, bottom, right, top):
    corners = [(left, bottom), (right, bottom), (right, top), (left, top)]
    return [from_above(*corner) for corner in corners]


rng = random.Random(1)
panels, spots, vents, pipes = [], {}, [], []
for row in range(SIDE):
    for column in range(SIDE):
        across, up = column * 1020, -row * 1720
        if rng.random() < 0.08:
            if len(vents) < 1000:
                outline = box(across - 100, up - 100, across + 100, up + 100)
                vents.append({"id": f"vent {len(vents)}", "outline": outline})
                pipes.append({"id": vents[-1]["id"], **from_above(across, up), "diameter": 200})
            continue
        name, model = f"P{len(panels)}", "small" if rng.random() < 0.01 else "big"
        center = from_above(across + rng.randint(-8, 8), up + rng.randint(-8, 8))
        angles = {"tilt": PITCH, "azimuth": AZIMUTH, "orientation": "portrait"}
        panels.append({"id": name, "model": model, **center, **angles})
        spots[name] = (row, column, model)

for at, panel in enumerate(panels):
    if at % 20 == 19 or at == len(panels) - 1:
        panel["input"] = f"input {at // 60}"
    else:
        panel["next"] = panels[at + 1]["id"]

rng.shuffle(panels)
corners = box(-2000, -SIDE * 1720 - 2000, SIDE * 1020 + 2000, 2000)
outline = [{**corner, "edge": "parapet"} for corner in corners]
design = {
    "models": [{"id": m, "watts": float(w), "width": 1000, "length": 1700} for m, w in WATTS.items()],
    "faces": [
        {"id": "roof", "pitch": PITCH, "azimuth": AZIMUTH, "outline": outline, "obstructions": vents}
    ],
    "panels": panels,
}
with open("large.json", "w") as file:
    json.dump(design, file)

printed = subprocess.check_output([os.environ["PROGRAM"], "large.json", "--format", "json"])
permit = json.loads(printed, parse_float=Decimal)

for records in (permit["arrays"], permit["wiring_groups"]):
    listed = [name for record in records for names in record["panel_ids"] for name in names]
    assert sorted(listed) == sorted(spots), "a panel is lost or repeated"
    total = sum(WATTS[model] for _, _, model in spots.values())
    assert sum(record["watts"] for record in records) == permit["watts"] == total

for array in permit["arrays"]:
    top, left, _ = spots[array["panel_ids"][0][0]]
    assert [[spots[name] for name in names] for names in array["panel_ids"]] == [
        [(top + row, left + column, array["model"]) for column in range(array["columns"])]
        for row in range(array["rows"])
    ], f"{array['id']} isn't a full rectangle of one model"

assert sum(note["kind"] == "obstruction" for note in permit["notes"]) == len(vents)

# The longest setback that rules can ask for is 254 m, which takes in many panels and leaves many out.
with open("rules.json", "w") as file:
    json.dump({"units": "inches", "setbacks": {"parapet": 36, "obstruction": 10_000}}, file)

command = [os.environ["PROGRAM"], "large.json", "--format", "json", "--rules", "rules.json"]
checked = subprocess.run(command, capture_output=True)
with_rules = json.loads(checked.stdout, parse_float=Decimal)
report = with_rules.pop("fire_access")
assert checked.returncode == 4 and with_rules == permit

share = len(panels) * 1000 * 1700 / ((SIDE * 1020 + 4000) * (SIDE * 1720 + 4000))
assert report["covered_percent"] * 10 == math.ceil(share * 1000)

parapet, obstruction = report["checks"]
least = min(array["clearances"][0]["distance"] for array in permit["arrays"])
assert (parapet["result"], parapet["has"]) == ("pass", least * 10 // 254)
assert (obstruction["result"], obstruction["has"]) == ("fail", 16)

# The vents are in the first 40 rows, and 254 m is about 148 rows.
named = set(obstruction["panel_ids"])
for name, (row, _, _) in spots.items():
    assert (name in named) == (row < 170) or 170 <= row < 190

design["faces"][0]["obstructions"] = pipes
with open("large.json", "w") as file:
    json.dump(design, file)

checked = subprocess.run(command, capture_output=True)
with_pipes = json.loads(checked.stdout, parse_float=Decimal)
assert checked.returncode == 4 and with_pipes["arrays"] == permit["arrays"]


def distances(records):
    told = [note["text"].split() for note in records["notes"] if note["kind"] == "obstruction"]
    return [int(words[5]) for words in told]


# Each pipe is as wide as its square vent was, and 42 mm short of that one's corners.
assert len(distances(with_pipes)) == len(pipes)
assert all(-1 <= new - old <= 42 for new, old in zip(distances(with_pipes), distances(permit)))
obstruction = with_pipes["fire_access"]["checks"][1]
assert (obstruction["result"], obstruction["has"]) == ("fail", 16)
named = set(obstruction["panel_ids"])
for name, (row, _, _) in spots.items():
    assert (name in named) == (row < 170) or 170 <= row < 190
