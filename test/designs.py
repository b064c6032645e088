"""Builds designs for the scripts beside this file, and runs the built program on them. Lengths are in
millimeters."""
import json
import math
import os
import subprocess

MODEL = {"id": "M", "watts": 400, "width": 1000, "length": 1700}


def box(west, south, east, north):
    return [(west, south), (east, south), (east, north), (west, north)]


def circle(radius, count, decimals):
    """Its corners run counterclockwise from the east."""
    turns = [at * math.tau / count for at in range(count)]
    return [
        (round(radius * math.cos(turn), decimals), round(radius * math.sin(turn), decimals))
        for turn in turns
    ]


def edged(kind, points):
    """Corners whose edges are all of one kind."""
    return [(x, y, kind) for x, y in points]


def face(name, corners, pitch=0, azimuth=180, obstructions=()):
    outline = [{"x": x, "y": y, "edge": edge} for x, y, edge in corners]
    angles = {"pitch": pitch, "azimuth": azimuth}
    return {"id": name, **angles, "outline": outline, "obstructions": obstructions}


def obstruction(name, points):
    return {"id": name, "outline": [{"x": x, "y": y} for x, y in points]}


def pipe(name, x, y, diameter):
    return {"id": name, "x": x, "y": y, "diameter": diameter}


def panel(name, x, y, tilt=0, azimuth=180, model="M", **wiring):
    angles = {"tilt": tilt, "azimuth": azimuth, "orientation": "portrait"}
    return {"id": name, "model": model, "x": x, "y": y, **angles, **wiring}


def run(faces, panels, rules=None, models=(MODEL,), path="-"):
    """Returns the finished process, whose output is JSON. With no path, the design is piped in."""
    design = json.dumps({"models": models, "faces": faces, "panels": panels})
    if path != "-":
        with open(path, "w") as file:
            file.write(design)
    command = [os.environ["PROGRAM"], path, "--format", "json"]
    if rules is not None:
        with open("rules.json", "w") as file:
            json.dump(rules, file)
        command += ["--rules", "rules.json"]
    return subprocess.run(command, input=design if path == "-" else "", capture_output=True, text=True)
