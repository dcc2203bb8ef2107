# oredraw

oredraw is a command that helps a mine planner choose how to send loaders to their loading points. In
a caving mine, loaders scoop broken iron ore from tunnels while waste rock sinks in from above, so the
order of the scoops affects how much ore comes out and how much waste comes with it.

You give it a [grid](#the-grid) of the cave's blocks, and a [plan](#the-plan) with the loading points,
their travel times, and the cutoff grade below which a point closes. It simulates the cave bucket by
bucket, once under each of two dispatch rules:

- **Even** shares the buckets evenly among the open points.
- **Richest** tries each point, and then favors the one whose recent buckets held the most iron.

The report compares the ore recovered and the waste mixed in, and shows where ore is left stranded.
The main rules of the simulation are [proved](#whats-proved). Reading the files and working out the
report's figures are almost entirely [only tested](#whats-only-tested).

## Running it
From the project's top folder, build the command and run it on the first example.

    stet build -o tmp/oredraw
    tmp/oredraw example/cave.txt example/plan.json

It prints this report, where `…` stands for lines that are left out here.

```text
Cave: 33 x 5 x 22 cells, with 2,315 blocks of ore
Plan: 5 points, 2 loaders, cutoff 30.00% over 5 buckets, seed 1

Totals                    Even   Richest
Recovery                 52.2%     53.3%
Dilution                 14.2%     14.6%
Grade drawn              48.9%     48.6%
…

Cross section at y=3
 z  Even: 177 stranded                 Richest: 169 stranded
…
18  #·······························#  #·······························#
17  #██····························█#  #██····························█#
16  #██····························█#  #██····························█#
15  #███···········█···█···········█#  #███···········█···············█#
14  #██···········███··············█#  #██···········██···············█#
13  #███··········██··············██#  #███··········███·············██#
12  #███·········███····█···········#  #███·········███················#
11  #████········####··█···········█#  #████········####···█··········█#
10  #███·········####···█····█··█··█#  #███·········####····█······█··█#
 9  ##████········  ···███··██····█·#  ##████········  ██·███···█····█·#
 8  ##███········████·█·██···█····██#  ##███···█··········███···█····██#
 7  ##███···██···███··███████····█·█#  ##███···█····██·····██████···█·█#
 6  ###█··█······█·█·████···████··██#  ###█······█·█·██·█·██····███··██#
 5  ###███··███··████·███··███···███#  ###███·███··███·····█··████··███#
 4  ###██··███···███··███·█···██████#  ###███··███··████·███·█··█··████#
 3  ####█·····█··███···█████·███·███#  ####█··█·██··█████·█████·███·███#
 2  ####██·████·██████·████████···██#  ####██·██████████··████████···██#
 1  ######▲####▲#####▲#####▲####▲####  ######▲####▲#####▲#####▲####▲####
 x  1   5    10   15   20   25   30    1   5    10   15   20   25   30

█ stranded ore   · waste   # solid rock   ▲ loading point   (a blank is a void)
```

**Recovery** is the share of the ore blocks that were drawn. **Dilution** is the share of the drawn
blocks that were waste. **Loaders idle** is the share of loaders × Time that wasn't spent on trips.

Chance can outweigh the rule in one run, so compare many seeds before you pick a rule.

    tmp/oredraw example/cave.txt example/plan.json --runs 100

That adds this table to the report, which shows that the example is nearly a tie.

```text
Over 100 seeds                Even         Richest
Recovery, overall            50.3%           50.1%
Recovery, range     45.3% to 54.6%  46.7% to 55.5%
Recovery, runs won              52              47
Dilution, overall            13.9%           13.8%
Dilution, range     11.7% to 16.1%  10.5% to 16.3%
Dilution, runs won              49              51
```

| Option | |
|-|-|
| `--seed N` | Decides how the voids wander. It's 1 by default. |
| `--runs N` | Adds a table that compares the rules over N seeds, counting up from `--seed`. The rest of the report is of the first. |
| `--section y=3` | Shows this cross section, at an x, a y or a z, and can be repeated. Without it you get the two upright ones through the first point. |

It exits with 2 for a mistake in a file or an option, and with 3 if it can't write the report. A
closed pipe, as after `| head`, ends it quietly with 141.

## How it works
Each block that's scooped leaves a void. A block falls into it from the level above, either from
straight overhead or from one of that cell's four neighbors, and so the void rises. It stops if it's
trapped under solid rock. If it reaches the top level, barren waste sinks in to fill it. That waste
never runs out, so a thin cap of waste can't understate dilution. A top level of solid rock keeps it out.

A point is judged against the cutoff once it has given a full set of recent buckets, and an average
that's exactly the cutoff keeps it open. A point that can't fill a bucket closes as dry.

- **Even** sends a free loader to an open point with the lowest count. Each bucket adds one to its
  point's count, which starts at the lowest among the points already open, or at 0 if none is. So a
  late point has no catching up to do. A point that has closed isn't among those, even if its last
  loader is still on the way back.
- **Richest** chooses among the open points with free tunnels. It takes an untried point, or else the
  one that's the most buckets short of its [minimum](#the-least-that-a-point-must-give). If none is
  short, it takes the one whose recent buckets have the highest average.

Under both rules, ties go to the first in the plan. For Richest, all untried points tie.

If all the open points with the lowest count have loaders in their tunnels, Even keeps the next loader
waiting rather than let another point pull ahead. **Under a time limit this can decide the
comparison.** With 5 loaders and 4 hours, the example recovers 33% under Even and 41% under Richest.
With 5 loaders and no time limit, both recover 50% over 100 seeds.

Neither rule goes by travel times, and **under a time limit they can decide the comparison too.** The
example's richest point is also its furthest. With its 2 loaders and 4 hours, Even wins on recovery in
all of 100 seeds, by 17.9% to 15.3% overall. With every travel time at their average of 100 seconds,
Richest wins all 100, by 19.0% to 18.4%.

A million cells with 100 points take about 4 seconds and 90 MB. Ten million with 900 points take
about a minute and a half and 800 MB. [NOTES.md](NOTES.md) has the finer rules.

## The grid
A text file lists the levels from the top down, with a blank line between them. In a level, each
line is one y and each word is one x. All three coordinates count from 1, and z=1 is the bottom.

```text
// z=2
#  w   w4
#  58  w

// z=1
#  62.5  60
#  #     61
```

`#` is solid rock, a number is broken ore with that percentage of iron, `w` is barren waste, and
`w4` is waste with 4% iron. A grade has at most two decimals. `//` starts a comment. Lines end
with LF or CR LF.

Ore with a grade of zero is refused, so write `w` for barren rock. **Any other bare grade is ore,
however poor:** a block of `0.01` counts toward recovery, and one of `w0.01` toward dilution.

A line that holds only `// z=` or `// Z=` and digits is a **label**. Any kind of space or invisible
mark, such as a tab, a no-break space or a byte-order mark, may stand around the `//`, the `=` and the
number. Anything else is an ordinary comment, such as `// z=3 is the old haulage level`, `// z=-1`, or
a comment after a row's blocks.

The label `// z=N` says that the next row of blocks is the first row of level N. If that isn't so,
or no row follows, the grid is refused. The message has the line of the first label that stands
between two rows of one level, or else of the first wrong one. Labels are optional, level by level,
and never split or reorder levels.

**Nothing can check the levels of a grid without labels.** It gets a report even if it's upside
down, lacks a level or has lost its blank lines.

**Even labels can't reveal missing top levels,** since z counts from the bottom and a plan doesn't state
the grid's size. So check the size in the report's heading. Without its levels above z=14, the example
recovers 43.5% under Even, in place of 52.2%.

## The plan
The plan is a JSON file, such as [example/plan.json](example/plan.json).

| Field | Default | Meaning |
|-|-|-|
| `points` | required | Each has a `name`, the `x`, `y` and `z` of a cell of broken rock, and `travel_seconds`, one way from where the loaders tip. It may have `min_buckets`, `after` and `delay_seconds` too, as below. |
| `cutoff` | required | A point closes when its recent buckets average below this percentage of iron. It has to be above 0. |
| `recent_buckets` | 5 | How many buckets count as recent, from 1 to 1,000. |
| `bucket_blocks` | 4 | How many blocks fill a bucket, from 1 to 1,000. |
| `spread` | 40 | The chance in percent, from 0 to 99, that a rising void steps sideways at a level. More gives wider funnels. |
| `loaders` | 1 | How many loaders there are. A point's tunnel takes one at a time. |
| `loading_seconds` | 60 | What a trip takes besides the driving. |
| `hours` | none | No loader sets out after this long. Without it, a run lasts until every point has opened and closed. |

Two points can't share a cell or a name. Names count as the same if they differ only in spaces at either
end, in whether an accented letter is one character or two, or in both. Capitals count, and names are
shown as written. **Other lookalikes aren't caught,** such as a Latin and a Greek A, or a name with a
zero-width mark in it.

## The least that a point must give
Blasted rock that's left nearly undrawn packs tight, so a point can have a minimum.

| Field | Default | Meaning |
|-|-|-|
| `min_buckets` | 0 | How many buckets it should give at least, as the Buckets column counts them. It's a whole number from 0 to 4,294,967,295. |

Once it has tried every free point, Richest goes to the one that's the most buckets short of its
minimum. Even shares the buckets out anyway, and takes no notice. With `"hours": 4`, Richest gives the
first example's points D and E one bucket each. With `"min_buckets": 10` on every point they get ten,
and A gets 33 in place of 40. **A time limit can still leave a point short:** with minimums of 30,
Richest leaves each point 7 or 8 short.

A minimum doesn't open a point early or extend the plan's hours, and **a point under its minimum still
closes if it falls below the cutoff** or runs dry. In both tables by point, the status of a point
that ends under its minimum says by how much, as in `still open, 2 short` or
`closed: below cutoff, 1 short`.

## Opening points in order
A tunnel retreats ring by ring, with a pause for each blast, and a level waits for the one above.
Two fields of a point say so.

| Field | Default | Meaning |
|-|-|-|
| `after` | `[]` | The exact names of the points that it waits for, from anywhere in the plan. An unknown name is refused, and so are points that wait in a circle. |
| `delay_seconds` | 0 | How long after the last of those is finished it opens, or after the start if it has none. |

A point is **finished** when it has closed and the loader with its last bucket is back at the tip.
Until it opens, neither rule considers it, and other points may draw its rock away. If it isn't due
before the plan's hours are up, its status is `never opened`. When any point has to wait, the tables
by point show when each one opened and was finished.

The second example has two levels, each with two tunnels of seven rings. A blast takes two hours, and
the lower level stays at least three rings behind the upper one.

    tmp/oredraw example/retreat_cave.txt example/retreat_plan.json --section y=2 --section y=4

Its table by point for Even begins like this.

```text
Even, by point  Buckets  Ore  Waste  Grade    Opened  Finished  Status
A1                   13   43      9  44.8%   0:00:00   0:55:15  closed: below cutoff
A2                   13   39     13  42.4%   2:55:15   3:45:05  closed: below cutoff
…
```

Under Even it takes 35 hours, with 28% dilution. With every point open from the start, it would take
17 hours, with 22%.

## What's proved
These rules are proved for any run that finishes, whatever its grid, plan and seed. The next section
says where each group of proofs stops.

**The labels** ([src/grid.stet](src/grid.stet))
- The check passes if each label that was found stands before the first row of the level that it
  names, and fails otherwise.

**The rock** ([src/cave.stet](src/cave.stet))
- Every block, including waste that has sunk in, is either in the grid or in exactly one bucket.
  Scooping never changes a block's grade, and all that sinks in is barren waste.
- Solid rock never moves, and a scoop disturbs nothing that solid rock walls off from its point.
- As a void rises, a block that moves drops exactly one level and at most one cell sideways, and
  never between two solid cells that meet at an edge.
- After a scoop, no block is left where it could fall into a void.
- A bucket is only short if its point's cell has no block left, and none can fall into it. Its
  first block comes from that cell.

**The points and the loaders** ([src/point.stet](src/point.stet),
[src/dispatch.stet](src/dispatch.stet), [src/fleet.stet](src/fleet.stet))
- A point closes as soon as it has a full set of recent buckets that average below the cutoff, or a
  bucket comes up short, even if it's under its minimum. Nothing else closes it. It stays closed, no
  loader is sent to it, and it records no more buckets.
- Both rules pick only an open point with a free tunnel, and only pick none if the rule allows no
  such point. Of points that tie, they pick the first in the plan.
- Even never picks a point while another open one has a lower count, so it keeps open points' counts
  within one of each other. A count starts at the lowest among the open points, or at 0. In a plan with
  no `after` or delay, Even never lets a point get more than one real bucket ahead of an open one.
- Among the open points with free tunnels, Richest never takes a tried one over one that's untried or
  further short of its minimum. Only if none is untried or short does it pick by grade, and then it
  takes the highest recent average.
- No more loaders are out than the plan has.

**A whole run** ([src/simulation.stet](src/simulation.stet))
- The solid rock at the end is just where the planner's grid has it, and the cave and its buckets
  have as many blocks of ore between them as that grid had.
- A point's record has the size and the iron of each bucket that was scooped at its cell, in order,
  and nothing else.
- Dispatch never looks into the rock. Where and when each bucket is scooped, and when the run ends,
  follow from the plan, the rule, and the size and iron of the earlier buckets, with no grid or seed.
- No loader sets out for a point until each point in its `after` has closed and has its last loader
  back, and its delay has passed since then, or since the start.
- Without a time limit, a run doesn't end until every point has opened and closed.

**The report** ([src/report.stet](src/report.stet))
- If a point gave fewer real buckets than its `min_buckets`, its status says how many fewer, and
  otherwise it has no shortfall.

## What's only tested
None of these is proved.

**The files and their labels**
- Reading the grid and the plan, which of them are refused, and what a refusal names.
- Finding the labels and their places, running their check on every grid, and that correct labels
  change nothing.

**The rock**
- That waste only sinks in at the top.
- That each block scooped sends up just one void, and the odds of its steps.
- That a bucket's blocks after the first come from its point's cell.

**The points and the loaders**
- The loaders' timing: that a free one sets out at once, when it arrives and gets back, what comes
  first within a second, and the time limit.
- That when points tie, the loader goes to the very one that the rule picked. For Richest, all untried
  points tie in this way, and so do tried ones that are equally far under their minimums.

**A whole run**
- That a point opens no later than it's due.
- That a run does end.
- That both rules get the same grid, plan and luck, and that a seed gives the same report each time.

**The report**
- Its figures other than a shortfall, including recovery and dilution, and its cross sections.
- That a status begins with the right words, such as `still open` or `closed: ran dry`, is in its own
  point's row, and agrees with the Buckets column.

## What's checked on every run
The program tests these as it goes, and gives no report if one of them fails.

- Every block of ore has some iron.
- No two points share a cell or a name, which the rules above on records and on `after` rely on.
- No points wait in a circle.
- The ore recovered and the ore stranded add up to all the ore.

## Changing it
`stet prove --thorough` checks the proofs, and `stet test --thorough --scripts` runs all the tests. Each
module's tests are beside it in src/. Those of the whole command are in
[src/end_to_end/](src/end_to_end), by subject, with the exact reports that they expect in its folder
reports/. The scripts in test/ run the built command on the examples and on large inputs.
