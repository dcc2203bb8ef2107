#!/bin/sh
# Tries the built program, $PROGRAM, on the examples. It runs in an empty folder.
set -e
example="$(dirname "$0")/../example"

draw() { "$PROGRAM" "$example/cave.txt" "$example/plan.json" "$@"; }

# A seed gives the same report on every run and machine.
draw > first
draw --seed 1 > second
cmp first second
grep -q '^Recovery  *52.2%  *53.3%$' first
grep -q '^Dilution  *14.2%  *14.6%$' first

draw --seed 2 > other
grep -q '^Recovery  *51.1%  *50.5%$' other

# A series is made of those same runs.
draw --runs 2 > series
grep -q '^Recovery, range  *51.1% to 52.2%  *50.5% to 53.3%$' series

# README.md shows that the example is nearly a tie.
draw --runs 100 > hundred
grep -q '^Recovery, overall  *50.3%  *50.1%$' hundred
grep -q '^Dilution, overall  *13.9%  *13.8%$' hundred

# README.md warns that Even's waiting can decide the comparison under a time limit.
sed 's/"loaders": 2/"loaders": 5, "hours": 4/' "$example/plan.json" > short_shift
"$PROGRAM" "$example/cave.txt" short_shift > hurried
grep -q '^Recovery  *33.2%  *40.7%$' hurried

# README.md shows what a minimum does for the points that Richest neglects.
richest_buckets() {
  "$PROGRAM" "$example/cave.txt" "$1" | awk '/^Richest, by/ { on = 1 } on && /^[A-E] / { printf "%s ", $2 }'
}

sed 's/"loaders": 2/&, "hours": 4/' "$example/plan.json" > four_hours
test "$(richest_buckets four_hours)" = '40 33 16 1 1 '

richest_with_minimums() {
  sed "s/\"travel_seconds\"/\"min_buckets\": $1, &/" four_hours > with_minimums
  richest_buckets with_minimums
}

test "$(richest_with_minimums 10)" = '33 33 13 10 10 '

# There's time for 21 buckets each. There isn't for 30, and then the points share the shortfall.
test "$(richest_with_minimums 21)" = '24 24 21 21 21 '
test "$(richest_with_minimums 30)" = '23 23 22 22 22 '

# README.md warns that travel times can decide the comparison under a time limit.
"$PROGRAM" "$example/cave.txt" four_hours --runs 100 > far_and_near
grep -q '^Recovery, overall  *17.9%  *15.3%$' far_and_near
grep -q '^Recovery, runs won  *100  *0$' far_and_near

sed 's/"travel_seconds": [0-9]*/"travel_seconds": 100/' four_hours > equal_travel
"$PROGRAM" "$example/cave.txt" equal_travel --runs 100 > equally_far
grep -q '^Recovery, overall  *18.4%  *19.0%$' equally_far
grep -q '^Recovery, runs won  *0  *100$' equally_far

# README.md warns that only the heading gives away a grid that has lost its top levels.
sed -n '/z=14$/,$p' "$example/cave.txt" > no_top
"$PROGRAM" no_top "$example/plan.json" > shallow
grep -q '^Cave: 33 x 5 x 14 cells' shallow
grep -q '^Recovery  *43.5% ' shallow

# README.md compares the second example with the same points, all open from the start.
"$PROGRAM" "$example/retreat_cave.txt" "$example/retreat_plan.json" > in_order
test "$(grep -c 'closed: below cutoff' in_order)" = 56
grep -q '^Dilution  *28.4%  *28.1%$' in_order
grep -q '^Time  *35:04:15  *36:49:20$' in_order

sed 's/, "after".*7200//' "$example/retreat_plan.json" > no_order
"$PROGRAM" "$example/retreat_cave.txt" no_order > at_once
grep -q '^Dilution  *21.7%  *23.2%$' at_once
grep -q '^Time  *17:21:55  *17:52:00$' at_once

code=0
"$PROGRAM" missing "$example/plan.json" 2> err || code=$?
test "$code" = 2
grep -q 'no such file or folder' err

# A report that can't be written doesn't pass for a success.
code=0
draw >&- 2> err || code=$?
test "$code" = 3
grep -q 'output was lost' err
