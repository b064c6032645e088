#!/usr/bin/env python3
"""Runs the built program on a warehouse roof of about 100,000 panels, with 1,000 vents, and
then again with fire access rules, and with round vents."""
import json
import math
import random
from decimal import Decimal

from designs import MODEL, box, edged, face, obstruction, panel, pipe, run

SIDE, PITCH, AZIMUTH = 330, 5, 203.7
WATTS = {"big": Decimal("400"), "small": Decimal("327.55")}


def from_above(across, up):
    turn, level = math.radians(AZIMUTH - 180), up * math.cos(math.radians(PITCH))
    return (
        round(across * math.cos(turn) + level * math.sin(turn), 3),
        round(level * math.cos(turn) - across * math.sin(turn), 3),
    )


def on_slope(corners):
    return [from_above(*corner) for corner in corners]


rng = random.Random(1)
panels, spots, vents, pipes = [], {}, [], []
for row in range(SIDE):
    for column in range(SIDE):
        across, up = column * 1020, -row * 1720
        if rng.random() < 0.08:
            if len(vents) < 1000:
                square = on_slope(box(across - 100, up - 100, across + 100, up + 100))
                vents.append(obstruction(f"vent {len(vents)}", square))
                pipes.append(pipe(vents[-1]["id"], *from_above(across, up), 200))
            continue
        name, model = f"P{len(panels)}", "small" if rng.random() < 0.01 else "big"
        center = from_above(across + rng.randint(-8, 8), up + rng.randint(-8, 8))
        panels.append(panel(name, *center, PITCH, AZIMUTH, model))
        spots[name] = (row, column, model)

for at, each in enumerate(panels):
    if at % 20 == 19 or at == len(panels) - 1:
        each["input"] = f"input {at // 60}"
    else:
        each["next"] = panels[at + 1]["id"]

rng.shuffle(panels)
walls = edged("parapet", on_slope(box(-2000, -SIDE * 1720 - 2000, SIDE * 1020 + 2000, 2000)))
models = [{**MODEL, "id": name, "watts": float(watts)} for name, watts in WATTS.items()]


def permit_with(obstructions, rules, exit_code):
    roof = face("roof", walls, PITCH, AZIMUTH, obstructions)
    done = run([roof], panels, rules, models, path="large.json")
    assert done.returncode == exit_code
    return json.loads(done.stdout, parse_float=Decimal)


permit = permit_with(vents, None, exit_code=0)

for records in (permit["arrays"], permit["wiring_groups"]):
    listed = [name for record in records for names in record["panel_ids"] for name in names]
    assert sorted(listed) == sorted(spots), "a panel is lost or repeated"
    total = sum(WATTS[model] for _, _, model in spots.values())
    assert sum(record["watts"] for record in records) == permit["watts"] == total

for array in permit["arrays"]:
    top, left, _ = spots[array["panel_ids"][0][0]]
    assert [[spots[name] for name in names] for names in array["panel_ids"]] == [
        [(top + row, left + column, array["model"]) for column in range(array["columns"])]
        for row in range(array["rows"])
    ], f"{array['id']} isn't a full rectangle of one model"

assert sum(note["kind"] == "obstruction" for note in permit["notes"]) == len(vents)

# The longest setback that rules can ask for is 254 m, which takes in many panels and leaves many out.
rules = {"units": "inches", "setbacks": {"parapet": 36, "obstruction": 10_000}}
with_rules = permit_with(vents, rules, exit_code=4)
report = with_rules.pop("fire_access")
assert with_rules == permit

share = len(panels) * 1000 * 1700 / ((SIDE * 1020 + 4000) * (SIDE * 1720 + 4000))
assert report["covered_percent"] * 10 == math.ceil(share * 1000)

parapet, setback = report["checks"]
least = min(array["clearances"][0]["distance"] for array in permit["arrays"])
assert (parapet["result"], parapet["has"]) == ("pass", least * 10 // 254)
assert (setback["result"], setback["has"]) == ("fail", 16)

# The vents are in the first 40 rows, and 254 m is about 148 rows.
named = set(setback["panel_ids"])
for name, (row, _, _) in spots.items():
    assert (name in named) == (row < 170) or 170 <= row < 190

with_pipes = permit_with(pipes, rules, exit_code=4)
assert with_pipes["arrays"] == permit["arrays"]


def distances(records):
    told = [note["text"].split() for note in records["notes"] if note["kind"] == "obstruction"]
    return [int(words[5]) for words in told]


# Each pipe is as wide as its square vent was, and 42 mm short of that one's corners.
assert len(distances(with_pipes)) == len(pipes)
assert all(-1 <= new - old <= 42 for new, old in zip(distances(with_pipes), distances(permit)))
setback = with_pipes["fire_access"]["checks"][1]
assert (setback["result"], setback["has"]) == ("fail", 16)
named = set(setback["panel_ids"])
for name, (row, _, _) in spots.items():
    assert (name in named) == (row < 170) or 170 <= row < 190
