# Notes

## Open questions about the spec
- **Does the waste above run out?** Here it doesn't. Barren waste sinks in wherever a void reaches
  the top level, so that a grid with a thin cap of waste can't understate dilution. A top level of
  solid rock keeps it out.
- **Can one poor bucket close a new point?** Here it can't. A point is judged once it has given as
  many buckets as the plan calls recent.
- **Does even drawing keep a loader waiting?** Here it does, if the only points that are behind
  have loaders in their tunnels. Otherwise near points would pull ahead of far ones.
- **Is ore heavier than waste?** Here all blocks count the same, so recovery, dilution and grades
  are by volume.

## Rules that must always hold
1. Every block is either in the grid or in exactly one bucket.
2. Solid rock never moves, and no block passes through it.
3. A point closes when its recent buckets average below the cutoff, and a closed point is never
   drawn from again.
4. Dispatch uses only the grades of buckets already drawn, and never looks into the rock.
5. The comparison is fair and can be repeated: both rules start from the same cave, and the same
   files and seed give the same report.
6. The report adds up: the ore recovered and the ore stranded are all the ore that there was.
