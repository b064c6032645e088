#!/bin/sh
# A permit that couldn't be written mustn't look finished.
echo '{"models": [], "faces": [], "panels": []}' | "$PROGRAM" - >/dev/full 2>errors.txt
[ $? -eq 3 ] && grep -q 'the output is incomplete' errors.txt || exit 1

# That goes for one that fails a fire access check too, which otherwise exits with 4.
cat >design.json <<'END'
{"models": [{"id": "M", "watts": 400, "width": 1000, "length": 1700}],
 "faces": [{"id": "roof", "pitch": 0, "azimuth": 180, "outline": [{"x": 0, "y": 0, "edge": "eave"},
   {"x": 9000, "y": 0, "edge": "hip"}, {"x": 0, "y": 9000, "edge": "hip"}]}],
 "panels": [{"id": "P", "model": "M", "x": 2000, "y": 1000, "tilt": 0, "azimuth": 180,
   "orientation": "portrait"}]}
END
echo '{"units": "mm", "setbacks": {"eave": 300}}' >rules.json
"$PROGRAM" design.json --rules rules.json >permit.txt
[ $? -eq 4 ] || exit 1
"$PROGRAM" design.json --rules rules.json >/dev/full 2>errors.txt
[ $? -eq 3 ] && grep -q 'the output is incomplete' errors.txt
