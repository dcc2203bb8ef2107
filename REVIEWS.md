# Reviews

## 2027-01-08, at 4dcf8f7
**No bug found.**

### What was tried
- A separate Python model, on 6,000 random mines with no spread. They mixed minimums, `after`,
  delays, time limits, tied grades, trips of no time, and points over one another. The totals,
  So far, both tables by point and the sections on all three axes matched every time.
- On 1,000 of those mines with spread, the ore added up, and `--runs 3` agreed with its seeds run one
  by one. Over 50,000 seeds, a void's steps had the right odds at spreads of 40 and 99.
- About 90 odd inputs: grades, line ends, near labels, repeated JSON fields, the ends of ranges,
  names with control characters, and options. Also files cut short, doubled, swapped, linked and
  piped, the report fed back as a grid, and a full disk. There was no panic.
- README.md's figures for both examples hold, and so do its sizes. A million cells with 100 points
  took 3 seconds and 95 MB, and ten million with 900 points took 90 seconds and 822 MB. More points
  cost more: 10,000 in a million cells took 34 seconds, and 12,000 rings in ten million took 176.

### For the owner to decide
Each of these follows the rules as they're written, but could hurt a planner. The first example is
example/cave.txt with example/plan.json, at seed 1.

1. **The cutoff overrides a minimum.** This is the open question in NOTES.md. Give each point of the
   first example `"min_buckets": 60`. Richest closes C after 49 buckets, as
   `closed: below cutoff, 11 short`, though it has rock and there's no time limit. The ticket says
   that loaders keep coming, and SPEC.md says that the point closes. Which should win?
2. **Richest can miss minimums that there was time to meet.** Give the first example `"hours": 4`, and
   each point a minimum of 21. Even meets all five. Richest gives A 28 buckets and leaves E 5 short,
   since it comes to E last, and only one loader fits there. With minimums of 30, E gets no bucket at
   all, where it got one without any minimum. The statuses do show the shortfalls. Should the point
   that's furthest short go first, in place of the first in the plan?
3. **A damaged grid can get a believable report, with no warning.** The first example recovers 52.2%
   under Even. Each of these copies exits with 0, and only the size and the ore in its heading give it away:
   - Without the levels above z=14, it recovers 43.5%. Its labels are all still right, since z counts
     from the bottom. README.md only warns about grids without labels.
   - Without its labels and its last two levels, it recovers 45.1%.

   Also, with its labels written as `// Z=3` and its levels upside down, it recovers 0.5% under the
   usual heading. A label that ends in a no-break space goes unchecked too, and looks just like a real
   one. Should near labels be refused, and should a plan be able to state the grid's size?
4. **An empty bucket counts toward a minimum.** Take a column of `#`, `60` and `60`, with A at z=1, and
   B at z=2 with `"after": ["A"]` and a minimum of 1. A draws both blocks, and B's status is
   `closed: ran dry` with no shortfall, though it gave no rock. Should it be 1 short?
