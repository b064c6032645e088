#!/bin/sh
# A permit that couldn't be written mustn't look finished.
echo '{"models": [], "faces": [], "panels": []}' | "$PROGRAM" - >/dev/full 2>errors.txt
[ $? -eq 3 ] && grep -q 'the output is incomplete' errors.txt
