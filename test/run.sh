#!/bin/sh
# Tries the built program, $PROGRAM, from an empty folder.
set -e

printf 'w w\n\n60 #\n' > grid
"$PROGRAM" grid | grep -q '2 x 1 x 2'

code=0
"$PROGRAM" missing 2> err || code=$?
test "$code" = 2
grep -q 'no such file or folder' err
