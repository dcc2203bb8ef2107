#!/bin/sh
# Draws a cave of a million cells through 100 points, and checks that the report adds up. Then
# tries a long chain of points that wait for each other, with and without the largest minimums, and a
# much longer circle.
set -e

awk 'BEGIN {
  for (z = 100; z >= 1; z--) {
    for (y = 1; y <= 100; y++) {
      row = ""
      for (x = 1; x <= 100; x++) row = row (z > 80 ? "w" : 50 + (x + y + z) % 17) " "
      print row
    }
    print ""
  }
}' > grid

awk 'BEGIN {
  printf "{\"cutoff\": 30, \"loaders\": 12, \"points\": ["
  for (i = 0; i < 100; i++) {
    printf "%s{\"name\": \"P%d\", \"z\": 1, ", (i ? "," : ""), i
    printf "\"x\": %d, \"y\": %d, ", 5 + i % 10 * 10, 5 + int(i / 10) * 10
    printf "\"travel_seconds\": %d}", 30 + i
  }
  print "]}"
}' > plan

"$PROGRAM" grid plan > report
grep -q 'with 800,000 blocks of ore' report
test "$(grep -c 'closed: below cutoff' report)" = 200
tr -d , < report | awk '
  /^Ore blocks/ { even += $4; richest += $5 }
  END { exit !(even == 800000 && richest == 800000) }'

# Writes a row of $1 points that each wait for the next, with the longest delay. The last waits for $2.
write_chain() {
  awk -v size="$1" 'BEGIN { for (x = 1; x <= size; x++) printf "60 " }' > grid
  awk -v size="$1" -v last="$2" 'BEGIN {
    printf "{\"cutoff\": 30, \"points\": ["
    for (x = 1; x <= size; x++) {
      printf "%s{\"name\": \"P%d\", \"x\": %d, \"y\": 1, \"z\": 1, ", (x > 1 ? "," : ""), x, x
      printf "\"travel_seconds\": 30, \"delay_seconds\": 4294967295, "
      printf "\"after\": [%s]}", (x < size ? "\"P" (x + 1) "\"" : last)
    }
    print "]}"
  }' > plan
}

# Each point takes its delay, and then five trips of two minutes.
write_chain 3600 ''
"$PROGRAM" grid plan > report
test "$(grep -c 'closed: below cutoff' report)" = 7200
grep -q '^Time  *4294967895:00:00  *4294967895:00:00$' report

# Waste never runs out, so this only ends because the cutoff closes a point under its minimum.
sed 's/"travel_seconds"/"min_buckets": 4294967295, &/g' plan > with_minimums
"$PROGRAM" grid with_minimums > report
tr -d , < report | awk '
  /closed: below cutoff [0-9]* short$/ && $2 + $(NF - 1) == 4294967295 { rows++ }
  END { exit rows != 7200 }'

write_chain 100000 '"P1"'
code=0
"$PROGRAM" grid plan 2> err || code=$?
test "$code" = 2
grep -q 'after "P100000" after "P1"$' err
