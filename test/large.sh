#!/bin/sh
# Draws a cave of a million cells through 100 points, and checks that the report adds up.
set -e

awk 'BEGIN {
  for (z = 100; z >= 1; z--) {
    for (y = 1; y <= 100; y++) {
      row = ""
      for (x = 1; x <= 100; x++) row = row (z > 80 ? "w" : 50 + (x + y + z) % 17) " "
      print row
    }
    print ""
  }
}' > grid

awk 'BEGIN {
  printf "{\"cutoff\": 30, \"loaders\": 12, \"points\": ["
  for (i = 0; i < 100; i++) {
    printf "%s{\"name\": \"P%d\", \"z\": 1, ", (i ? "," : ""), i
    printf "\"x\": %d, \"y\": %d, ", 5 + i % 10 * 10, 5 + int(i / 10) * 10
    printf "\"travel_seconds\": %d}", 30 + i
  }
  print "]}"
}' > plan

"$PROGRAM" grid plan > report
grep -q 'with 800,000 blocks of ore' report
test "$(grep -c 'closed: below cutoff' report)" = 200
tr -d , < report | awk '
  /^Ore blocks/ { even += $4; richest += $5 }
  END { exit !(even == 800000 && richest == 800000) }'
