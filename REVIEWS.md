# Reviews

## 2027-01-08, at 4dcf8f7
**No bug found.**

### What was tried
- A separate Python model, on 6,000 random mines with no spread. They mixed minimums, `after`,
  delays, time limits, tied grades, trips of no time, and points over one another. The totals,
  So far, both tables by point and the sections on all three axes matched every time.
- On 1,000 of those mines with spread, the ore added up, and `--runs 3` agreed with its seeds run one
  by one. Over 50,000 seeds, a void's steps had the right odds at spreads of 40 and 99.
- About 90 odd inputs: grades, line ends, near labels, repeated JSON fields, the ends of ranges,
  names with control characters, and options. Also files cut short, doubled, swapped, linked and
  piped, the report fed back as a grid, and a full disk. There was no panic.
- README.md's figures for both examples hold, and so do its sizes. A million cells with 100 points
  took 3 seconds and 95 MB, and ten million with 900 points took 90 seconds and 822 MB. More points
  cost more: 10,000 in a million cells took 34 seconds, and 12,000 rings in ten million took 176.

### For the owner to decide
Each of these follows the rules as they're written, but could hurt a planner. The first example is
example/cave.txt with example/plan.json, at seed 1.

1. **The cutoff overrides a minimum.** This is the open question in NOTES.md. Give each point of the
   first example `"min_buckets": 60`. Richest closes C after 49 buckets, as
   `closed: below cutoff, 11 short`, though it has rock and there's no time limit. The ticket says
   that loaders keep coming, and SPEC.md says that the point closes. Which should win?
2. **Richest can miss minimums that there was time to meet.** Give the first example `"hours": 4`, and
   each point a minimum of 21. Even meets all five. Richest gives A 28 buckets and leaves E 5 short,
   since it comes to E last, and only one loader fits there. With minimums of 30, E gets no bucket at
   all, where it got one without any minimum. The statuses do show the shortfalls. Should the point
   that's furthest short go first, in place of the first in the plan?
3. **A damaged grid can get a believable report, with no warning.** The first example recovers 52.2%
   under Even. Each of these copies exits with 0, and only the size and the ore in its heading give it away:
   - Without the levels above z=14, it recovers 43.5%. Its labels are all still right, since z counts
     from the bottom. README.md only warns about grids without labels.
   - Without its labels and its last two levels, it recovers 45.1%.

   Also, with its labels written as `// Z=3` and its levels upside down, it recovers 0.5% under the
   usual heading. A label that ends in a no-break space goes unchecked too, and looks just like a real
   one. Should near labels be refused, and should a plan be able to state the grid's size?
4. **An empty bucket counts toward a minimum.** Take a column of `#`, `60` and `60`, with A at z=1, and
   B at z=2 with `"after": ["A"]` and a minimum of 1. A draws both blocks, and B's status is
   `closed: ran dry` with no shortfall, though it gave no rock. Should it be 1 short?

## 2027-01-08, a second review, at e5c2465
**No bug found.**

### What was tried
- The first review's model had no spread. A new Python model uses the same random numbers as the
  program, and so follows every void. On both examples and 3,000 random mines with spreads from 1 to
  99, it matched every table, including that of `--runs`, and the sections on all three axes. The mines
  had roofs, up to half solid rock, widths of 45, 46 and 103, the longest trips, the most loaders, and
  the lowest and highest seeds.
- Builds from before each of the last three tickets, on 1,000 of those mines with the newer fields left
  out. The reports were the same as today's, apart from the row for idle loaders. The 23 given cases pass.
- 10,000 copies of the second example with a few bytes damaged. Each got a report, or exit 2 and a
  message of one line. Also 127 spaces, control characters and invisible marks at eight places in a
  grid, decimal commas, UTF-16, Windows-1252, and JSON a million deep. There was no panic.
- Large in other ways. All finished, but the times are rough: a million cells with 100 points took
  from 6 to 16 seconds here, and the older builds took 5 to 7.

  | Input | Seconds | MB |
  |-|-|-|
  | A million cells with 100 points, and all 300 sections | 12 | 90 |
  | A million cells, with 1,089 points that each wait for 1,089 others | 24 | 221 |
  | A million cells, with 400 points and loaders, buckets of 1 block, and 1,000 recent | 58 | 254 |
  | A million cells with 100 points, spread 99, and a cutoff of 0.01 over 1,000 buckets | 110 | 378 |
  | 30 x 30 x 1,000 cells with 9 points, so that each void rises 1,000 levels | 170 | 93 |
  | The second example, with buckets of 1,000 blocks, and a cutoff of 0.01 over 1,000 | 29 | 932 |
  | The second example, with `--runs 20000` | 43 | 14 |

### For the owner to decide
The four above are still open. These follow the rules as they're written too, and all exit with 0.

5. **Under a time limit, travel times can decide which rule wins.** Give the first example
   `"hours": 4` and `--runs 100`. Even wins all 100 on recovery, with 17.9% to 15.3%, because the richest
   point is also the furthest. Set every `travel_seconds` to their average of 100, and Richest wins
   all 100, with 19.0% to 18.4%. README.md only warns that Even's waiting can decide the comparison.
   Should it warn of this too?
6. **A block written as `0` is ore.** A block model exported as plain grades would have barren waste
   written so. Replace each bare `w` in the first example's rows with `0`. The very same buckets are
   drawn, but Even's dilution falls from 14.2% to 4.5%, and its recovery from 52.2% to 43.6%. Should ore
   with no iron be refused?
7. **Joining a file for each level can turn the labels' check off.** Some Windows tools begin a file
   with an invisible byte-order mark, and only the grid's first is dropped. A label after any other is
   an ordinary comment. Swap the first example's levels z=21 and z=2, labels and all, and it's rightly
   refused. Then put U+FEFF before each label, as joining such files would, and it gets a report with
   50.9% recovered under Even. This is another way into 3 above.
8. **Two points can have names that look the same.** `"A"` and `"A "` count as different, and so do an
   `Å` of one character and an `A` with a combining ring. The tables then show two rows of one name, and
   an `after` waits for just one of them. Should such names be refused?
