#!/bin/sh
# Tries the built program, $PROGRAM, from an empty folder.
set -e

printf 'w w\n\n60 #\n' > grid
echo '{"cutoff": 30, "points": [{"name": "A", "x": 1, "y": 1, "z": 1, "travel_seconds": 30}]}' > plan
"$PROGRAM" grid plan > out
grep -q '^Recovery  *100.0%  *100.0%$' out

code=0
"$PROGRAM" missing plan 2> err || code=$?
test "$code" = 2
grep -q 'no such file or folder' err
