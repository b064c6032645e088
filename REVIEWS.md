# Reviews

## 2027-01-09, at be30e58
I found one bug, which is about speed. I found no wrong distance, count or total, and no panic.

In the examples, the model is 1000 x 1700 mm and panels are portrait. Each corner is followed by the
edge that leaves it.

### Bug: a large roof with many corners takes minutes
**Input.** One level warehouse roof of 330 x 552 m, with parapets, whose east wall has 250 loading
bays. That's 1,004 corners. It has one block of 316 x 316 panels, no obstructions and no rules.

    import json
    corners = [(0, 0), (330000, 0)]
    for y in range(1000, 551000, 2200):
        corners += [(330000, y), (333000, y), (333000, y + 1100), (330000, y + 1100)]
    corners += [(330000, 552000), (0, 552000)]
    outline = [{"x": x, "y": y, "edge": "parapet"} for x, y in corners]
    print(json.dumps({
        "models": [{"id": "M", "watts": 400, "width": 1000, "length": 1700}],
        "faces": [{"id": "r", "pitch": 0, "azimuth": 180, "outline": outline}],
        "panels": [{"id": f"P{i}_{k}", "model": "M", "x": 2000 + 1020 * i, "y": 2000 + 1720 * k,
                    "tilt": 0, "azimuth": 180, "orientation": "portrait", "input": "I"}
                   for i in range(316) for k in range(316)]}))

**Right answer.** One array, 1150 mm from the parapet, in seconds. README.md gives about 10 seconds for
100,000 panels and 1,000 vents, and doesn't warn about corners. With the bays left out, this roof gets
that answer in 1.3 s.

**What it did.** It gave that answer after 142 s. With 10,000 panels it took 13 s. A round roof of
100,000 panels took 30 s with 200 corners, and 153 s with 1,000. Houses aren't affected.

### For the owner to decide
Each of these follows the rules as they're written, but could hurt a user. Worst first. Faces have a
pitch of 30 and an azimuth of 180, and panels lie flat on them, unless it says otherwise. "The row" is
8 panels at x = 600, 1620, ... 7740, which leave 100 mm at each end of a face that's 8340 wide. The
pathway needs 900 mm.

1. **A blocked pathway passes if the face has a small wing with its own ridge or eave.** README.md's
   limits don't mention this. Should a side have to run the face's whole height?
   - A low ridge: (0, 0) eave, (11000, 0) rake, (11000, 1000) ridge, (8340, 1000) rake, (8340, 4000)
     ridge, (0, 4000) rake, with the row at y = 2500. It passes with 2897 and exits with 0, by the
     wing's rake, which stops 3 m short of the main ridge.
   - A high eave: (0, 0) eave, (8340, 0) rake, (8340, 3500) eave, (11000, 3500) rake, (11000, 4000)
     ridge, (0, 4000) rake, with the row at y = 2000. It passes with 2897, by a rake of 500 mm that's
     wholly above the panels. It does the same with a wall in place of the ridge.
2. **A vent right beside a panel is missed if it's just over the line, on the next face.** Two faces
   in one plane meet at x = 4000. The west one has a panel at (3490, 2000), and the east one has a pipe
   of 100 mm at (4060, 2000). They're 20 mm apart. With an obstruction setback of 300, there's no
   detail and no check, and it exits with 0. Should the setback reach across to a neighboring face?
3. **A pathway passes with a chimney across it.** On a gable of 8340 x 4000, leave out the row's first
   panel, move the rest 20 mm west, and put a chimney from (0, 1500) to (1050, 2500). With the row at
   y = 2000, it passes with 1100, where 50 mm is free. README.md says so, but the permit doesn't.
   Should it?
4. **A blocked pathway exits with 0 if both rakes end at a short wall.** (0, 0) eave, (8340, 0) rake,
   (8340, 3700) wall, (8340, 4000) wall, (0, 4000) wall, (0, 3700) rake, with the row at y = 2000, is
   `unchecked`. A script that reads only the exit code takes that for a pass. Should it have its own
   code?
5. **A slit that leads to a cut-out dormer counts as a real edge.** README.md suggests slits, and
   doesn't say so. (0, 0) eave, (12000, 0) rake, (12000, 6000) ridge, (0, 6000) rake, then walls from
   (0, 4000), (6000, 4000), (8000, 4000), (8000, 5000), (6000, 5000) and (6000, 4000), and (0, 4000)
   rake. A panel at (3000, 4000) is 2500 mm from both the rake and the dormer. Yet it "crosses the
   wall", has a clearance of 0, fails a wall setback, and blocks that side's pathway. Should a stretch
   that's drawn twice be left out?
6. **Half a degree of azimuth decides a shed roof's pathway.** (0, 0) eave, (8340, 0) rake,
   (8340, 4000) wall, (0, 4000) rake, with the row's first 7 panels at y = 2000. If the face's azimuth
   is 180.5, it passes with 1120. At 179.5 it fails with 99, though the east rake is just as clear.
   Should the top be deeper on a wide face?

### What I tried
- 50,000 random designs with round and square obstructions, overlapping faces, turned racks and
  pitches up to 80, some 10 km from the origin. I compared clearances, details, checks and named panels
  with a model of my own. They differed only within the margins that NOTES.md gives.
- 35,000 small grids with holes, offsets and uneven angles, against an exhaustive search for the
  fewest rectangles, and 27,000 rougher ones with the options at their limits. Shuffling the panels
  changed none of their permits.
- 58,000 roofs whose faces touch, cross or nearly coincide, with the coverage against exact fractions.
- Wrong, partial and repeated diameters, odd rules files, ids with control characters, and the same
  vent or face twice. Files that are empty, cut short, doubled, linked or piped, the permit as its own
  input, and a full or closed output.
- About 100,000 panels with offsets, with uneven angles, with 31,000 holes, in one string, and with an
  input each: about 2 s at most. On 5,000 houses: 17 s. Under 50 diagonal conduits: 15 s, or 32 s with
  rules.
