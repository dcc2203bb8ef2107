# Notes

## Open questions about the spec
None.

## Rules that must always hold
1. Every block is either in the grid or in exactly one bucket.
2. Solid rock never moves, and no block passes through it.
3. A point closes when its recent buckets average below the cutoff, even if it's under its minimum, and
   a closed point is never drawn from again.
4. Dispatch uses only the grades of buckets already drawn, and never looks into the rock.
5. The comparison is fair and can be repeated: both rules start from the same cave, and the same
   files and seed give the same report.
6. The report adds up: the ore recovered and the ore stranded are all the ore that there was.
7. In any grid that gets a report, every block of ore has some iron.
8. In any grid that gets a report, every label stands before the first row of the level that it
   names, and the report is exactly the same as without the labels.
9. No loader sets out for a point until all of its `after` points are finished and its delay has
   passed. A point is finished when it has closed and the loader with its last bucket is back.
10. Without a time limit, a run doesn't end until every point has opened and closed.
11. Among open points with free tunnels, Richest never takes a tried one over one that's untried or
    further short of its minimum. So it never picks by grade while one of them is under its minimum.
12. Every point either gives its minimum, or its status says how far short it fell.

## Other rules
### The files
- The mistake that's reported is the first in this order: any in the grid but a wrong label, a wrong
  label, any in the plan but the next two, the first unknown name in an `after`, and a circle. Of
  several circles just one is named, which may not be the shortest.
- A label's number may have leading zeros and be of any size.
- In a label, a space or invisible mark is any character that Unicode calls white space, default
  ignorable, format or control. One between the number's digits makes the line an ordinary comment.
  A line break inside a label is refused, as in any other line.
- An unknown field in the plan is refused.
- A plan's times in seconds are whole numbers, below 2^32.
- Names are compared without any Unicode white space at their ends, and in Unicode's form NFC. That
  also equates the few signs that Unicode has twice, such as the Kelvin sign and K. The refusal names
  the later point.

### The rock
- The grid's sides and floor act as solid rock. Beside a wall or under a roof, a void chooses among
  the blocks that can fall, in their usual proportions.
- Each point has its own random numbers, by its place in the plan, so reordering the points changes
  the run.

### The loaders
- A trip is the drive out, the loading and the drive back. The loader scoops as it arrives, and holds
  its tunnel until it's back at the tip.
- Within one second, loaders on their way arrive or get back, in the plan's order. Then points open,
  and then free loaders are sent. If one of those has no travel time, the three steps repeat in that
  second. So it scoops after those that were already on their way, and a trip that takes no time at
  all can finish a point, and open the next, before any more loaders are sent.
- A trip that has begun when the plan's hours are up is completed. Its bucket counts, and it can
  still finish its point.

### The report
- Blocks count by volume: ore is no heavier than waste in recovery, dilution or a grade.
- The last bucket of a point that runs dry is counted even if it's empty, both in the report and
  toward the point's minimum.
- All ore that's still in the grid at the end counts as stranded, even over a point that the time
  limit left open or kept from opening. A cross section's count includes any that its ▲ marks hide.
- Idle time includes a pause before the first point opens, and all the time of a loader that's never
  needed.
- With `--runs`, "overall" pools the blocks of every run, and a tied run is won by neither rule.
