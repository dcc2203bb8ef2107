#!/bin/sh
# Tries the built program, $PROGRAM, on the example. It runs in an empty folder.
set -e
example="$(dirname "$0")/../example"

draw() { "$PROGRAM" "$example/cave.txt" "$example/plan.json" "$@"; }

# A seed gives the same report on every run and machine.
draw > first
draw --seed 1 > second
cmp first second
grep -q '^Recovery  *52.2%  *53.3%$' first
grep -q '^Dilution  *14.2%  *14.6%$' first

draw --seed 2 > other
grep -q '^Recovery  *51.1%  *50.5%$' other

# A series is made of those same runs.
draw --runs 2 > series
grep -q '^Recovery, range  *51.1% to 52.2%  *50.5% to 53.3%$' series

# README.md warns that Even's waiting can decide the comparison under a time limit.
sed 's/"loaders": 2/"loaders": 5, "hours": 4/' "$example/plan.json" > short_shift
"$PROGRAM" "$example/cave.txt" short_shift > hurried
grep -q '^Recovery  *33.2%  *40.7%$' hurried

code=0
"$PROGRAM" missing "$example/plan.json" 2> err || code=$?
test "$code" = 2
grep -q 'no such file or folder' err

# A report that can't be written doesn't pass for a success.
code=0
draw >&- 2> err || code=$?
test "$code" = 3
grep -q 'output was lost' err
