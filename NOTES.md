# Notes

## Open questions about the spec
None.

## Rules that must always hold
1. Every block is either in the grid or in exactly one bucket.
2. Solid rock never moves, and no block passes through it.
3. A point closes when its recent buckets average below the cutoff, even if it's under its minimum, and
   a closed point is never drawn from again.
4. Dispatch uses only the grades of buckets already drawn, and never looks into the rock.
5. The comparison is fair and can be repeated: both rules start from the same cave, and the same
   files and seed give the same report.
6. The report adds up: the ore recovered and the ore stranded are all the ore that there was.
7. In any grid that gets a report, every block of ore has some iron, and every label stands before
   the first row of the level that it names.
8. Correct labels change nothing: a grid gives exactly the same report with them as without.
9. No loader sets out for a point until all of its `after` points are finished and its delay has
   passed. A point is finished when it has closed and the loader with its last bucket is back.
10. Without a time limit, a run doesn't end until every point has opened and closed.
11. Among open points with free tunnels, Richest never takes a tried one over one that's untried or
    further short of its minimum. So it never picks by grade while one of them is under its minimum.
12. Every point either gives its minimum, or its status says how far short it fell.

## Other rules
- The waste above never runs out. Barren waste sinks in wherever a void reaches the top level, so a
  thin cap of waste can't understate dilution. A top level of solid rock keeps it out.
- Blocks count by volume: ore is no heavier than waste in recovery, dilution or a grade.
- A point is judged against the cutoff only once it has given a full set of recent buckets.
- An average that's exactly the cutoff keeps a point open.
- A point that can't fill a bucket closes as dry. That last bucket is counted, even if it's empty,
  both in the report and toward the point's minimum.
- Even keeps a loader waiting rather than let a point pull ahead. That happens when all the open
  points with the lowest count have loaders in their tunnels.
- A point's count starts at the lowest among the points that are open as it opens, or at 0. A point
  that has closed isn't among them, even if its last loader is still on the way back.
- Within one second, loaders on their way arrive or get back, then points open, and then free loaders
  are sent. If one of those has no travel time, the three steps repeat in that second. So a trip that
  takes no time at all can finish a point, and open the next, before any more loaders are sent.
- A point that's due to open just as the plan's hours are up never opens. A point whose last loader
  gets back after that is still finished.
- A trip is the drive out, the loading and the drive back. All other time is idle, including a pause
  before the first point opens, and all the time of a loader that's never needed.
- When a rule ranks points equally, the one that's first in the plan gets the loader. Loaders that
  arrive in the same second scoop in that order too, but one with no travel time comes after those
  that were already on their way.
- A loader scoops as it arrives, and holds its tunnel until it's back at the tip. Travel times decide
  when things happen, but no rule ranks points by them.
- A trip that has begun when the plan's hours are up is finished, and its bucket counts.
- A block can't slide between two solid cells that meet at an edge. The grid's sides and floor act as
  solid rock.
- Beside a wall or under a roof, a void chooses among the blocks that can fall, in their usual
  proportions.
- Each point has its own random numbers, by its place in the plan, so reordering the points changes
  the run.
- Ore and waste are what the grid calls them, whatever their grades. All ore that's still in the
  grid at the end counts as stranded, even over a point that the time limit left open or kept from opening.
- A cross section's count includes any ore in the cells that its ▲ marks hide.
- Any other mistake in a grid is reported before a wrong label, and a wrong label before any mistake
  in the plan.
- A label's number may have leading zeros and be of any size. If several labels stand before one
  level, each has to be right.
- In a label, a space or invisible mark is any character that Unicode calls white space, default
  ignorable, format or control. One between the number's digits makes the line an ordinary comment,
  as a space does. A line break inside a label is refused, as in any other line.
- Two points can't share a name or a cell, and an unknown field in the plan is refused.
- Names are compared without any Unicode white space at their ends, and in Unicode's form NFC. That
  also equates the few signs that Unicode has twice, such as the Kelvin sign and K. The refusal names
  the later point.
- Any other mistake in a plan is reported before an unknown name in `after`, and the first unknown
  name before any circle. Of several circles just one is named, which may not be the shortest.
- Times are whole seconds, below 2^32. The cutoff's lower bound and the two limits of 1,000 are there
  because waste never runs out, so a point could otherwise be drawn without end.
- With `--runs`, "overall" pools the blocks of every run, and a tied run is won by neither rule.
