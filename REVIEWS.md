# Reviews

## 2027-01-09, at 0901477
This second review looked where the one below didn't. I found one bug, which is in the number of
arrays. I found no wrong distance or total, and no panic. The code hasn't changed since that review, so
its bug and its questions stand.

In the examples, the model is 1000 x 1700 mm and panels are portrait.

### Bug: two tidy blocks at slightly different angles become 22 arrays
**Input.** A level roof with two full blocks of 6 x 12, side by side, at azimuths of 180 and 182. The
gap between them is about 70 mm at the south end, and 430 mm at the north. The options are the
defaults.

    import json, math
    def block(name, east, azimuth):
        c, s = math.cos(math.radians(azimuth - 180)), math.sin(math.radians(azimuth - 180))
        return [{"id": f"{name}{i}_{k}", "model": "M", "x": round(east + 1020 * k * c + 1720 * i * s),
                 "y": round(1720 * i * c - 1020 * k * s), "tilt": 0, "azimuth": azimuth,
                 "orientation": "portrait", "input": "I"} for i in range(6) for k in range(12)]
    corners = [(-3000, -3000), (30000, -3000), (30000, 12000), (-3000, 12000)]
    outline = [{"x": x, "y": y, "edge": "parapet"} for x, y in corners]
    print(json.dumps({
        "models": [{"id": "M", "watts": 400, "width": 1000, "length": 1700}],
        "faces": [{"id": "r", "pitch": 0, "azimuth": 180, "outline": outline}],
        "panels": block("a", 0, 180) + block("b", 12320, 182)}))

**Right answer.** Two arrays of 6 x 12. SPEC.md asks for few rectangles. README.md says that full blocks
"side by side at slightly different angles" take no more arrays together than alone, and each of these
is one array alone. NOTES.md says that such blocks "are also tried apart, and the way with fewest arrays
is taken". Its exceptions don't apply: the angles span no more than 2 degrees, and each block's rows run
exactly along its own azimuth.

**What it did.** It listed 22 arrays, said that they "are built as one grid", and exited with 0. It cut
the east block into 18 arrays of 2 x 2, and the west one, which is square to the roof, into 4. It gives 2
if the east block is 100 mm farther off, or at 182.1.

It isn't only at the limit of 2 degrees, or on large roofs:
- With `block("b", 12370, 181.5)` it gives 16 arrays.
- Two rows of 4, one from (0, 0) at 180 and one from (0, 1850) at 178.5, are 3 arrays.
- I tried 8,714 pairs of full blocks that don't overlap, side by side or stacked, 20 to 200 mm apart at
  one corner and turned by 0.5 to 2 degrees. Of those, 2,450 took more than 2 arrays.

### For the owner to decide
Each of these follows the rules as they're written, but could hurt a user. Worst first. Faces have a
pitch of 30 and an azimuth of 180, and panels lie flat on them, unless it says otherwise. The rules are
`{"units": "mm", "pathway": 900, "setbacks": {"valley": 450, "ridge": 450}}`.

1. **A row whose panels all overlap gets a clean permit.** That's what a layout that was drawn for a
   narrower model looks like. On a gable of 12500 x 4000, put 12 panels at y = 2000 and x = 500, 1455,
   ... 11005, so that each overlaps the next by 45 mm. There are no details, the pathway passes with 995,
   and it exits with 0. Built, the row is at least 12000 wide, which leaves 500. Should an overlap that's
   within the tolerance get a detail?
2. **A setback isn't checked if the edge is another face's.** NOTES.md says so of clearances, but the
   permit gives no warning. Both of these have no details, and exit with 0. Should a nearby face's edges
   count?
   - On a gable of 12000 x 6000, a dormer of pitch 10 from (6000, 1000) to (9000, 4000) has valleys at
     its sides, and isn't cut out. A panel at (5480, 2500) is 20 mm from a valley, and there's no valley
     check.
   - A gable of 12000 x 4000 is drawn as two faces in one plane, which meet in a `wall` at y = 3800. A
     panel at (5480, 3000) is 304 mm from the ridge, and there's no ridge check.
3. **A second `--rules` silently replaces the first.** With a ridge setback of 5000 mm in a.json,
   examples/house.json exits with 4. Adding `--rules b.json`, which has only `units`, makes that 0.
   Someone who gives the state's rules and then the town's has only the town's checked. Should it be
   refused?
4. **Blocks that are well apart can split each other if their azimuths were rounded.** On a level roof,
   two rows of 12 start at (0, 0) and (12820, 0), so they're 600 mm apart. They really face 180.4 and
   179.6, and both are exported as 180. They're 4 arrays, with four details that call them out of line.
   Start the second at (13320, 0), and they're 2, with no details. Should blocks that don't touch each
   be lined up by themselves?
5. **Nothing says why a block fell apart when its angles span over 2 degrees.** A full block of 2 x 8,
   whose tilts alternate between 28.9 and 31.1, is 16 arrays, and the details say "None." Should one say
   that they're built as one grid?

### What I tried
- 20,000 random wirings, with mixed models, loops, forks and strings across faces, against a model of my
  own. The groups, their watts and arrays, their table, their details and the refusals all agreed.
- 17,500 random outlines, with repeated corners and either direction, against my own reading of the
  pathway's sides, with a ridge and without. All agreed.
- 30,000 sets of blocks at one angle, with offsets, different gaps, and rounded azimuths or tilts. None
  took more arrays than it had blocks. 15,000 more, with holes or at different angles, were compared with
  each block alone, which found the bug and question 4.
- 40,000 designs at the limits: models of 100 x 10,000 mm, a pitch of 80, azimuths around north, faces
  20 km wide, and outlines with no area. None panicked, and shuffling the panels changed no permit.
- A byte order mark, UTF-16, repeated names, nulls, exponents, numbers in quotes, -0, and options that
  are repeated, misspelled or out of order.
- About 100,000 panels in east-west racks, in staggered rows, with scattered angles, on 316 faces, all in
  one place, and in one loop: 5 s at most. With 1,000 vents of 64 corners: 14 s. With a model each: 17 s.
  With 5,400 skylights: 26 s.

## 2027-01-09, at be30e58
I found one bug, which is about speed. I found no wrong distance, count or total, and no panic.

In the examples, the model is 1000 x 1700 mm and panels are portrait. Each corner is followed by the
edge that leaves it.

### Bug: a large roof with many corners takes minutes
**Input.** One level warehouse roof of 330 x 552 m, with parapets, whose east wall has 250 loading
bays. That's 1,004 corners. It has one block of 316 x 316 panels, no obstructions and no rules.

    import json
    corners = [(0, 0), (330000, 0)]
    for y in range(1000, 551000, 2200):
        corners += [(330000, y), (333000, y), (333000, y + 1100), (330000, y + 1100)]
    corners += [(330000, 552000), (0, 552000)]
    outline = [{"x": x, "y": y, "edge": "parapet"} for x, y in corners]
    print(json.dumps({
        "models": [{"id": "M", "watts": 400, "width": 1000, "length": 1700}],
        "faces": [{"id": "r", "pitch": 0, "azimuth": 180, "outline": outline}],
        "panels": [{"id": f"P{i}_{k}", "model": "M", "x": 2000 + 1020 * i, "y": 2000 + 1720 * k,
                    "tilt": 0, "azimuth": 180, "orientation": "portrait", "input": "I"}
                   for i in range(316) for k in range(316)]}))

**Right answer.** One array, 1150 mm from the parapet, in seconds. README.md gives about 10 seconds for
100,000 panels and 1,000 vents, and doesn't warn about corners. With the bays left out, this roof gets
that answer in 1.3 s.

**What it did.** It gave that answer after 142 s. With 10,000 panels it took 13 s. A round roof of
100,000 panels took 30 s with 200 corners, and 153 s with 1,000. Houses aren't affected.

### For the owner to decide
Each of these follows the rules as they're written, but could hurt a user. Worst first. Faces have a
pitch of 30 and an azimuth of 180, and panels lie flat on them, unless it says otherwise. "The row" is
8 panels at x = 600, 1620, ... 7740, which leave 100 mm at each end of a face that's 8340 wide. The
pathway needs 900 mm.

1. **A blocked pathway passes if the face has a small wing with its own ridge or eave.** README.md's
   limits don't mention this. Should a side have to run the face's whole height?
   - A low ridge: (0, 0) eave, (11000, 0) rake, (11000, 1000) ridge, (8340, 1000) rake, (8340, 4000)
     ridge, (0, 4000) rake, with the row at y = 2500. It passes with 2897 and exits with 0, by the
     wing's rake, which stops 3 m short of the main ridge.
   - A high eave: (0, 0) eave, (8340, 0) rake, (8340, 3500) eave, (11000, 3500) rake, (11000, 4000)
     ridge, (0, 4000) rake, with the row at y = 2000. It passes with 2897, by a rake of 500 mm that's
     wholly above the panels. It does the same with a wall in place of the ridge.
2. **A vent right beside a panel is missed if it's just over the line, on the next face.** Two faces
   in one plane meet at x = 4000. The west one has a panel at (3490, 2000), and the east one has a pipe
   of 100 mm at (4060, 2000). They're 20 mm apart. With an obstruction setback of 300, there's no
   detail and no check, and it exits with 0. Should the setback reach across to a neighboring face?
3. **A pathway passes with a chimney across it.** On a gable of 8340 x 4000, leave out the row's first
   panel, move the rest 20 mm west, and put a chimney from (0, 1500) to (1050, 2500). With the row at
   y = 2000, it passes with 1100, where 50 mm is free. README.md says so, but the permit doesn't.
   Should it?
4. **A blocked pathway exits with 0 if both rakes end at a short wall.** (0, 0) eave, (8340, 0) rake,
   (8340, 3700) wall, (8340, 4000) wall, (0, 4000) wall, (0, 3700) rake, with the row at y = 2000, is
   `unchecked`. A script that reads only the exit code takes that for a pass. Should it have its own
   code?
5. **A slit that leads to a cut-out dormer counts as a real edge.** README.md suggests slits, and
   doesn't say so. (0, 0) eave, (12000, 0) rake, (12000, 6000) ridge, (0, 6000) rake, then walls from
   (0, 4000), (6000, 4000), (8000, 4000), (8000, 5000), (6000, 5000) and (6000, 4000), and (0, 4000)
   rake. A panel at (3000, 4000) is 2500 mm from both the rake and the dormer. Yet it "crosses the
   wall", has a clearance of 0, fails a wall setback, and blocks that side's pathway. Should a stretch
   that's drawn twice be left out?
6. **Half a degree of azimuth decides a shed roof's pathway.** (0, 0) eave, (8340, 0) rake,
   (8340, 4000) wall, (0, 4000) rake, with the row's first 7 panels at y = 2000. If the face's azimuth
   is 180.5, it passes with 1120. At 179.5 it fails with 99, though the east rake is just as clear.
   Should the top be deeper on a wide face?

### What I tried
- 50,000 random designs with round and square obstructions, overlapping faces, turned racks and
  pitches up to 80, some 10 km from the origin. I compared clearances, details, checks and named panels
  with a model of my own. They differed only within the margins that NOTES.md gives.
- 35,000 small grids with holes, offsets and uneven angles, against an exhaustive search for the
  fewest rectangles, and 27,000 rougher ones with the options at their limits. Shuffling the panels
  changed none of their permits.
- 58,000 roofs whose faces touch, cross or nearly coincide, with the coverage against exact fractions.
- Wrong, partial and repeated diameters, odd rules files, ids with control characters, and the same
  vent or face twice. Files that are empty, cut short, doubled, linked or piped, the permit as its own
  input, and a full or closed output.
- About 100,000 panels with offsets, with uneven angles, with 31,000 holes, in one string, and with an
  input each: about 2 s at most. On 5,000 houses: 17 s. Under 50 diagonal conduits: 15 s, or 32 s with
  rules.
