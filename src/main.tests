// These tests run the real main on a simulated machine.
import json { Json }
import server/scenarios { CommandResult, run_command }

// A grid, and the fields of a plan. A field that's none is left out of the plan's file. These types
// are apart from the program's own, so that a test can leave a field out or give it a bad value.
//
// With no spread and one block to a bucket, each point drains its own column, and a run can be
// worked out by hand.
data Mine {
  grid: Text = "",
  points: List<Point>,
  cutoff: Int = 30,
  recent_buckets: Int = 1,
  bucket_blocks: Int = 1,
  spread: Int = 0,
  loaders: Int? = none,
  loading_seconds: Int? = none,
  hours: plan.Hours? = none,
}

Mine is Json { skip grid }

data Point is Json {
  name: Text,
  x: Int,
  y: Int = 1,
  z: Int = 1,
  travel_seconds: Int = 30,
  after: List<Text>? = none,
  delay_seconds: Int? = none,
  min_buckets: Int? = none,
}

// Runs main on a new machine, which has these two files as "grid" and "plan".
fn run_on_files(grid: Str, plan: Str, arguments: Str) -> CommandResult {
  var ended: CommandResult? = none
  scenarios.run(main, autostart: false, files: [("grid", grid), ("plan", plan)], () => {
    ended = run_command(arguments)
  })

  ended else panic("the scene runs the command")
}

fn Mine.run(self, options: Str = "") -> CommandResult {
  run_on_files(@grid, json.encode(self), "grid plan {options}")
}

// A closes on the waste in its column and strands the ore over it, and B runs dry. The third column
// has no point.
const two_columns = Mine {
  grid: "50  #   30\n\nw10 60  30\n\n40  60  30",
  points: [Point { name: "A", x: 1 }, Point { name: "B", x: 2, travel_seconds: 60 }],
}

fn refusal(message: Str) -> CommandResult {
  CommandResult { exit_code: 2, stderr: "oredraw: {message}\n" }
}

const reports: [(Str, Str)] = embed "end_to_end/reports/"

// A run that succeeds, and prints exactly what's in end_to_end/reports/NAME.txt.
fn saved_report(name: Str) -> CommandResult {
  (_, stdout) = reports.first_where(((file, _)) => file == "{name}.txt")
    else panic("each name is that of a saved report")
  CommandResult { stdout }
}

// Two or more spaces come between a table's cells.
fn cells_of(line: Str) -> List<Text> {
  line.split_text("  ").map(cell => "{cell.trim()}").filter(cell => not cell.is_empty())
}

// The cells after the label in every row that has it, or just those under the heading `column`.
// Either way, Even's come before Richest's.
fn figures(report: CommandResult, label: Str, column: Str? = none) -> List<Text> {
  var found = List<Text>()
  for part in report.stdout.split_text("\n\n") {
    rows = part.lines().map(cells_of)
    for row in rows {
      if row.first() != label { continue }
      for at in 1..row.size {
        if column is some(heading) and rows[0].get(at) != heading { continue }
        found.push(row[at])
      }
    }
  }

  found
}

fn number(figure: Str) -> Int { figure.to_int() else panic("that figure is a count") }

test "a whole report" with scenarios { expect two_columns.run() == saved_report("two_columns") }

// With time for three trips, Even goes to A, B and A, and Richest goes to A, B and B. So the rules
// differ in every table, and A's three coordinates differ too.
test "a whole report in which the rules differ" with scenarios {
  mine = Mine {
    grid: "# # #\n# 60 50\n\n# # #\n# 60 w10\n\n# # #\n# 60 40\n",
    points: [Point { name: "A", x: 3, y: 2 }, Point { name: "B", x: 2, y: 2, travel_seconds: 60 }],
    hours: 0.1,
  }

  expect mine.run("--runs 2") == saved_report("rules_differ")
}

test "the planner can choose the cross sections" with scenarios {
  report = two_columns.run("--section z=2 --section x=3").stdout
  expect report.lines().filter(line => line.starts_with("Cross"))
    == ["Cross section at z=2", "Cross section at x=3"]
  expect two_columns.run("--section y=2")
    == refusal("--section y=2 is outside the grid, which is 3 x 1 x 3")
  expect two_columns.run("--section top").stderr.contains("must be x=N, y=N or z=N")
}

test "any seed can start a series of runs" with scenarios {
  report = two_columns.run("--runs 3 --seed {each(Int.min_value(), 0, Int.max_value())}")
  expect figures(report, "Over 3 seeds") == ["Even", "Richest"]
  expect figures(report, "Recovery, overall") == ["42.9%", "42.9%"]
  expect two_columns.run("--runs 0").exit_code == 2
}

test "a cave with no ore has no recovery" with scenarios {
  report = Mine { ..two_columns, grid: "w w" }.run()
  expect figures(report, "Recovery") == ["-", "-"]
  expect figures(report, "Dilution") == ["100.0%", "100.0%"]
}

test "a time limit leaves points open" with scenarios {
  report = Mine { ..two_columns, hours: 0.01 }.run()
  expect report.stdout.contains("time limit 0.01 h")
  expect figures(report, "A")[..5] == ["1", "1", "0", "40.0%", "still open"]
  expect figures(report, "B")[..5] == ["0", "0", "0", "-", "still open"]
}

// A's two trips take 4 minutes, and B's three take 9, which is the whole run.
test "loaders are idle for the time that they don't spend on trips" with scenarios {
  (loaders, idle) = each((2, "27.8%"), (3, "51.9%"), (Int.max_value(), "100.0%"))
  expect figures(Mine { ..two_columns, loaders }.run(), "Loaders idle") == [idle, idle]
}

test "the longest trips leave no idle time, and instant ones have no share" with scenarios {
  (seconds, idle) = each((4_294_967_295, "0.0%"), (0, "-"))
  mine = Mine {
    grid: two_columns.grid,
    points: [Point { name: "A", x: 1, travel_seconds: seconds }],
    recent_buckets: 5,
    bucket_blocks: 4,
    spread: 40,
    loading_seconds: seconds,
  }

  expect figures(mine.run(), "Loaders idle") == [idle, idle]
}

test "a mistake in a file is reported with the file's name" with scenarios {
  expect run_on_files(two_columns.grid, json.encode(two_columns), each("lost plan", "grid lost"))
    == refusal("lost: no such file or folder")
  expect Mine { ..two_columns, grid: "w #" }.run() == refusal(`plan: point "B" is in solid rock`)
  expect Mine { ..two_columns, grid: "w w\nw\n" }.run()
    == refusal("grid: line 2: this row has 1 block, but the first has 2")
}

test "a grid whose lines end in a lone CR is refused, and not taken for one row" with scenarios {
  expect Mine { ..two_columns, grid: "60 60\r\r60 60\r" }.run()
    == refusal("grid: line 1: this line has to end with LF or CR LF")
}

fn one_point(grid: Str) -> Mine { Mine { grid, points: [Point { name: "A", x: 1 }] } }

test "ore with no iron is refused" with scenarios {
  expect one_point("w w\n\n50 0.00\n\n60 0\n").run()
    == refusal(`grid: line 3: "0.00" is ore with no iron: write w for barren waste`)
}

test "a label between two rows of one level is refused" with scenarios {
  expect one_point("// z=2\n50 50\n// z=1\n60 60\n").run()
    == refusal("grid: line 3: this label is inside a level: levels need a blank line between them")
}

test "a label that names another level is refused" with scenarios {
  (text, line, z) = each(
    ("// A small panel\n// z=1\n60 60\n\n// z=2\nw w\n", 2, 2),
    ("// z=4\nw w\n\n// z=2\n50 50\n\n// z=1\n60 60\n", 1, 3),
    ("// z=3\r\nw w\r\n\r\n50 50\r\n\r\n\t//z = 2 \r\n60 60\r\n", 6, 1),
    ("50 50\n\n// z=99999999999999999999999\n60 60\n", 3, 1),
  )
  expect one_point(text).run() == refusal(
    "grid: line {line}: this label's level is really z={z}: levels are listed from the top down"
  )
}

test "a label with a capital Z or invisible marks is checked like any other" with scenarios {
  (text, line) = each(
    ("\u{feff}// z=3\nw w\n\n\u{feff}// z=1\n60 60\n\n\u{feff}// z=2\n50 50\n", 4),
    ("// A small panel\n//\u{200b} Z=1\u{a0}\n60 60\n\nw w\n", 2),
  )
  expect one_point(text).run() == refusal(
    "grid: line {line}: this label's level is really z=2: levels are listed from the top down"
  )
}

test "a label after the last row is refused" with scenarios {
  expect one_point("50 50\n\n60 60\n\n// z=1\n").run()
    == refusal("grid: line 5: no level follows this label")
}

test "correct labels and ordinary comments don't change the report" with scenarios {
  (labeled, bare) = each(
    ("// z=3\n// the cap\nw w\n\n50 50\n  //z = 1\n\n60 60\n", "w w\n\n50 50\n\n60 60\n"),
    (
      "// z=3 is the old haulage level\n50 50 // z=9\n// z=1 lies below\n40 40\n\n// z=1\n60 60\n# #\n",
      "50 50\n40 40\n\n60 60\n# #\n",
    ),
  )
  expect one_point(labeled).run() == CommandResult { stdout: one_point(bare).run().stdout }
}

// Eight levels of 7 x 3 blocks, richer toward one end. Chance and the rule both matter here.
fn wide_mine(xs: [Int]) -> Mine {
  Mine {
    grid: "{"40 45 50 w10 55 60 65\n".repeat(3)}\n".repeat(8),
    points: xs.map(x => Point { name: "Drift{x}", x, y: 2, travel_seconds: 10 * x }),
    recent_buckets: 3,
    bucket_blocks: 2,
    spread: 40,
  }
}

fn sum_over_points(report: CommandResult, mine: Mine, column: Str, rule: Size) -> Int {
  mine.points.sum(point => number(figures(report, point.name, column)[rule]))
}

test "every part of the report agrees with its own rule's totals" with scenarios {
  mine = wide_mine([2, 4, 6])
  levels = List.filled_by(8, i => "--section z={i + 1}").join(" ")
  report = mine.run("--seed 3 {levels}")
  recovered = figures(report, "Ore blocks recovered").map(number)
  stranded = figures(report, "Ore blocks stranded").map(number)
  waste = figures(report, "Waste blocks drawn").map(number)
  buckets = figures(report, "Buckets").map(number)

  // Each level has a pair of captions such as "Even: 4 stranded".
  captions = figures(report, "y").map(caption => number(caption.words().list()[1]))

  // The last row of "So far" has the time of the longer run.
  at_the_end = figures(report, figures(report, "Time").sorted()[1])

  // If the rules tied, as they do on some seeds, one's figures could stand in for the other's.
  expect recovered[0] != recovered[1]
  for rule in 0..2 {
    expect recovered[rule] + stranded[rule] == 6 * 3 * 8
    expect sum_over_points(report, mine, "Buckets", rule) == buckets[rule]
    expect sum_over_points(report, mine, "Ore", rule) == recovered[rule]
    expect sum_over_points(report, mine, "Waste", rule) == waste[rule]
    expect captions.chunks(2).map(pair => pair[rule]).sum() == stranded[rule]
    expect at_the_end[2 * rule] == figures(report, "Recovery")[rule]
    expect at_the_end[2 * rule + 1] == figures(report, "Dilution")[rule]
  }
}

test "both rules get the same luck, so with one point they tie on every seed" with scenarios {
  report = wide_mine([6]).run("--runs 20 --seed {each(-5, 1, 77)}")
  for label in ["Recovery", "Dilution", "Grade drawn", "Buckets", "Time"] {
    row = figures(report, label)
    expect row[0] == row[1]
  }

  expect figures(report, "Recovery, runs won") == ["0", "0"]
  expect figures(report, "Dilution, runs won") == ["0", "0"]

  // The seeds differ from each other, so the ties aren't for want of chance.
  ranges = figures(report, "Recovery, range")
  ends = ranges[0].split_text(" to ").list()
  expect ends[0] != ends[1]
}

test "two points that would show the same name are refused" with scenarios {
  mine = Mine {
    grid: "w w\n\n60 60\n",
    points: [Point { name: "\u{c5}", x: 1 }, Point { name: "A\u{30a} ", x: 2 }],
  }

  expect mine.run() == refusal("plan: point \"A\u{30a} \" has the same name as another")
}

test "w0, the poorest ore, true labels and names that differ in case are all valid" with scenarios {
  mine = Mine {
    grid: "// Z=3\nw0 w\n\n\u{feff}// z=2\u{a0}\n50 0.01\n\n// z=-1\n60 60\n",
    points: [Point { name: "A", x: 1 }, Point { name: "a", x: 2 }],
  }

  expect mine.run("--section y=1") == saved_report("valid_spellings")
}

test "an unknown name in `after` is refused" with scenarios {
  mine = Mine {
    grid: "w w\n\n60 60\n",
    points: [Point { name: "North", x: 1 }, Point { name: "South", x: 2, after: ["Nroth"] }],
  }

  expect mine.run() == refusal(`plan: point "South" is after "Nroth", but no point has that name`)
}

test "points that wait in a circle are refused" with scenarios {
  mine = Mine {
    grid: "w w w w\n\n60 60 60 60\n",
    points: [
      Point { name: "East", x: 1 },
      Point { name: "West", x: 2, after: ["North"] },
      Point { name: "North", x: 3, after: ["East", "South"] },
      Point { name: "South", x: 4, after: ["North"] },
    ],
  }

  expect mine.run() == refusal(`plan: points wait in a circle: "North" after "South" after "North"`)
}

test "a ring opens a pause after the one before it is finished" with scenarios {
  mine = Mine {
    grid: "w w\n\n50 40\n\n60 60\n",
    points: [
      Point { name: "R1", x: 1 },
      Point { name: "R2", x: 2, travel_seconds: 20, after: ["R1"], delay_seconds: 600 },
    ],
    loaders: 2,
  }

  expect mine.run("--section y=1") == saved_report("ring_after_pause")
}

test "a late point doesn't hog the loader under Even" with scenarios {
  mine = Mine {
    grid: "w w w\n" + "\n60 w 50\n".repeat(6) + "\n60 40 50\n\n60 40 20\n",
    points: [
      Point { name: "A", x: 1 },
      Point { name: "B", x: 2 },
      Point { name: "C", x: 3, after: ["B"] },
    ],
    recent_buckets: 2,
    hours: 0.36,
  }

  expect mine.run("--section y=1") == saved_report("late_point")
}

test "a point waits for the last of several that come later in the plan" with scenarios {
  mine = Mine {
    grid: "w w\n\n50 w\n\n60 60\n\n55 45\n\n65 45\n",
    points: [
      Point { name: "Low", x: 1, travel_seconds: 60, after: ["U1", "U2", "U1"] },
      Point { name: "U1", x: 1, z: 3 },
      Point { name: "U2", x: 2, z: 3, travel_seconds: 15, after: [], delay_seconds: 45 },
    ],
    loaders: 2,
  }

  expect mine.run("--section y=1") == saved_report("last_of_several")
}

test "a point that's due just as the hours are up never opens" with scenarios {
  mine = Mine {
    grid: "w w w\n\n60 60 60\n",
    points: [
      Point { name: "A", x: 1 },
      Point { name: "B", x: 2, after: ["A"], delay_seconds: 120 },
      Point { name: "C", x: 3, after: ["B"] },
    ],
    hours: 0.1,
  }

  expect mine.run("--section y=1") == saved_report("due_as_hours_end")
}

test "a point whose rock was drawn away still opens, and runs dry" with scenarios {
  mine = Mine {
    grid: "# w\n\n50 w\n\n60 40\n",
    points: [
      Point { name: "Low", x: 1 },
      Point { name: "High", x: 1, z: 2, travel_seconds: 10, after: ["Low"] },
      Point { name: "Next", x: 2, after: ["High"], delay_seconds: 40 },
    ],
  }

  expect mine.run("--section y=1") == saved_report("rock_drawn_away")
}

test "a run in which no point opens takes no time" with scenarios {
  mine = Mine {
    grid: "w\n\n60\n",
    points: [Point { name: "A", x: 1, delay_seconds: 7200 }],
    hours: 1,
  }

  expect mine.run("--section y=1") == saved_report("no_point_opens")
}

test "an empty `after` and a delay of 0 change nothing" with scenarios {
  points = two_columns.points.map(point => Point { ..point, after: [], delay_seconds: 0 })
  expect Mine { ..two_columns, points }.run() == saved_report("two_columns")
}

// There's time for two trips. If B didn't wait, each point would get one, and all the ore be drawn.
test "a series follows the order under each rule" with scenarios {
  mine = Mine {
    grid: "60 60",
    points: [
      Point { name: "A", x: 1, travel_seconds: 60 },
      Point { name: "B", x: 2, travel_seconds: 60, after: ["A"] },
    ],
    hours: 0.1,
  }

  report = mine.run("--runs 3")
  expect figures(report, "Recovery, overall") == ["50.0%", "50.0%"]
}

test "a negative minimum is refused" with scenarios {
  mine = Mine { grid: "w\n\n60\n", points: [Point { name: "A", x: 1, min_buckets: -1 }] }

  refused = mine.run()
  expect refused.exit_code == 2 and refused.stdout == ""
  expect refused.stderr.contains("min_buckets")
}

test "minimums of 0 and 1 that are met leave no mark on the report" with scenarios {
  mine = Mine {
    grid: "w w w\n\n40 w35 50\n\n40 60 50\n",
    points: [
      Point { name: "A", x: 1, min_buckets: 0 },
      Point { name: "B", x: 2 },
      Point { name: "C", x: 3, min_buckets: 1 },
    ],
  }

  expect mine.run("--section y=1") == saved_report("minimums_met")
}

// A closes on its second bucket, and B's third is empty.
test "a point under its minimum still closes, and says how far short it fell" with scenarios {
  (minimum, poor, dry) = each(
    (2, "", ""),
    (3, ", 1 short", ""),
    (4, ", 2 short", ", 1 short"),
    (4_294_967_295, ", 4,294,967,293 short", ", 4,294,967,292 short"),
  )
  points = two_columns.points.map(point => Point { ..point, min_buckets: minimum })
  report = Mine { ..two_columns, points }.run()
  a: List<Text> = ["2", "1", "1", "25.0%", "closed: below cutoff{poor}"]
  b: List<Text> = ["3", "2", "0", "60.0%", "closed: ran dry{dry}"]
  expect figures(report, "A") == a + a
  expect figures(report, "B") == b + b
}

test "Richest gives a poorer point its minimum, and no more" with scenarios {
  mine = Mine {
    grid: "w w\n" + "\n60 40\n".repeat(6),
    points: [Point { name: "A", x: 1 }, Point { name: "B", x: 2, min_buckets: 2 }],
    hours: 0.2,
  }

  expect mine.run("--section y=1") == saved_report("poorer_point_minimum")
}

test "Richest meets the last point's minimum while there's still time" with scenarios {
  mine = Mine {
    grid: "w w w\n" + "\n60 40 50\n".repeat(6),
    points: [
      Point { name: "A", x: 1, min_buckets: 2 },
      Point { name: "B", x: 2, min_buckets: 2 },
      Point { name: "C", x: 3, min_buckets: 2 },
    ],
    loaders: 2,
    hours: 0.1,
  }

  expect mine.run("--section y=1") == saved_report("last_point_minimum")
}

test "Richest tries every point before it goes to the one that's furthest short" with scenarios {
  mine = Mine {
    grid: "w w w\n" + "\n60 40 50\n".repeat(6),
    points: [
      Point { name: "A", x: 1, min_buckets: 4 },
      Point { name: "B", x: 2, min_buckets: 6 },
      Point { name: "C", x: 3 },
    ],
    hours: 0.2,
  }

  expect mine.run("--section y=1") == saved_report("untried_before_short")
}

test "equal shortfalls go in the plan's order, and minimums don't extend its hours" with scenarios {
  mine = Mine {
    grid: "w w w\n" + "\n60 40 50\n".repeat(5),
    points: [
      Point { name: "A", x: 1 },
      Point { name: "B", x: 2, min_buckets: 4 },
      Point { name: "C", x: 3, min_buckets: 3 },
    ],
    hours: 0.2,
  }

  expect mine.run("--section y=1") == saved_report("equal_shortfalls")
}

test "a point can run dry under its minimum" with scenarios {
  mine = Mine {
    grid: "w w\n\n# 60\n\n40 60\n\n40 60\n",
    points: [Point { name: "A", x: 1, min_buckets: 4 }, Point { name: "B", x: 2, min_buckets: 2 }],
  }

  expect mine.run("--section y=1") == saved_report("dry_under_minimum")
}

test "the cutoff wins over a minimum, and an empty last bucket counts toward one" with scenarios {
  mine = Mine {
    grid: "# w\n\n60 w\n\n60 40\n",
    points: [
      Point { name: "A", x: 1 },
      Point { name: "B", x: 1, z: 2, after: ["A"], min_buckets: 1 },
      Point { name: "C", x: 2, min_buckets: 5 },
    ],
  }

  expect mine.run("--section y=1") == saved_report("cutoff_over_minimum")
}

test "a minimum goes by real buckets, and doesn't open a point early" with scenarios {
  mine = Mine {
    grid: "w w w\n" + "\n60 40 50\n".repeat(8),
    points: [
      Point { name: "A", x: 1 },
      Point { name: "B", x: 2, min_buckets: 3, delay_seconds: 480 },
      Point { name: "C", x: 3, min_buckets: 1200, after: ["B"] },
    ],
    hours: 0.3,
  }

  expect mine.run("--section y=1") == saved_report("late_point_minimum")
}

test "a loader doesn't wait for the tunnel of a point that's under its minimum" with scenarios {
  mine = Mine {
    grid: "w w w\n" + "\n50 40 60\n".repeat(6),
    points: [
      Point { name: "A", x: 1 },
      Point { name: "B", x: 2, min_buckets: 4 },
      Point { name: "C", x: 3 },
    ],
    hours: 0.2,
    loaders: 2,
  }

  expect mine.run("--section y=1") == saved_report("busy_under_minimum")
}

// There's time for four trips. If B had no minimum, Richest would draw only one block of its waste.
test "a series goes by the minimums on every seed" with scenarios {
  mine = Mine {
    grid: "60 w40\n\n".repeat(3),
    points: [
      Point { name: "A", x: 1, travel_seconds: 60 },
      Point { name: "B", x: 2, travel_seconds: 60, min_buckets: 3 },
    ],
    hours: 0.2,
  }

  report = mine.run("--runs 3")
  expect figures(report, "Dilution, range") == ["50.0% to 50.0%", "75.0% to 75.0%"]
}

test "the Buckets column and the shortfall add up to the minimum" with scenarios {
  minimums = each([0, 30, 999], [12, 0, 5], [20, 20, 20])
  wide = wide_mine([2, 4, 6])
  points = List.filled_by(3, at => Point { ..wide.points[at], min_buckets: minimums[at] })
  report = Mine { ..wide, points, hours: each(none, 0.5) }.run()
  for at, point in points {
    buckets = figures(report, point.name, "Buckets").map(number)
    expect buckets.size == 2
    for rule in 0..2 {
      status = figures(report, point.name, "Status")[rule]
      missing = minimums[at] - buckets[rule]
      expect status.ends_with("short") == (missing > 0)
      if missing > 0 { expect status.ends_with(", {missing} short") }
    }
  }
}
