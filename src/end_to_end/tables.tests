// The report's layout and figures.
import server/scenarios { CommandResult }
import ./harness { Mine, Point, figures, number, saved_report, two_columns, wide_mine }

test "a whole report" with scenarios { expect two_columns.run() == saved_report("two_columns") }

// With time for three trips, Even goes to A, B and A, and Richest goes to A, B and B. So the rules
// differ in every table, and A's three coordinates differ too.
test "a whole report in which the rules differ" with scenarios {
  mine = Mine {
    grid: "# # #\n# 60 50\n\n# # #\n# 60 w10\n\n# # #\n# 60 40\n",
    points: [Point { name: "A", x: 3, y: 2 }, Point { name: "B", x: 2, y: 2, travel_seconds: 60 }],
    hours: 0.1,
  }

  expect mine.run("--runs 2") == saved_report("rules_differ")
}

test "a cave with no ore has no recovery" with scenarios {
  report = Mine { ..two_columns, grid: "w w" }.run()
  expect figures(report, "Recovery") == ["-", "-"]
  expect figures(report, "Dilution") == ["100.0%", "100.0%"]
}

test "a time limit leaves points open" with scenarios {
  report = Mine { ..two_columns, hours: 0.01 }.run()
  expect report.stdout.contains("time limit 0.01 h")
  expect figures(report, "A")[..5] == ["1", "1", "0", "40.0%", "still open"]
  expect figures(report, "B")[..5] == ["0", "0", "0", "-", "still open"]
}

// A's two trips take 4 minutes, and B's three take 9, which is the whole run.
test "loaders are idle for the time that they don't spend on trips" with scenarios {
  (loaders, idle) = each((2, "27.8%"), (3, "51.9%"), (Int.max_value(), "100.0%"))
  expect figures(Mine { ..two_columns, loaders }.run(), "Loaders idle") == [idle, idle]
}

test "the longest trips leave no idle time, and instant ones have no share" with scenarios {
  (seconds, idle) = each((4_294_967_295, "0.0%"), (0, "-"))
  mine = Mine {
    grid: two_columns.grid,
    points: [Point { name: "A", x: 1, travel_seconds: seconds }],
    recent_buckets: 5,
    bucket_blocks: 4,
    spread: 40,
    loading_seconds: seconds,
  }

  expect figures(mine.run(), "Loaders idle") == [idle, idle]
}

fn sum_over_points(report: CommandResult, mine: Mine, column: Str, rule: Size) -> Int {
  mine.points.sum(point => number(figures(report, point.name, column)[rule]))
}

test "every part of the report agrees with its own rule's totals" with scenarios {
  mine = wide_mine([2, 4, 6])
  levels = List.filled_by(8, i => "--section z={i + 1}").join(" ")
  report = mine.run("--seed 3 {levels}")
  recovered = figures(report, "Ore blocks recovered").map(number)
  stranded = figures(report, "Ore blocks stranded").map(number)
  waste = figures(report, "Waste blocks drawn").map(number)
  buckets = figures(report, "Buckets").map(number)

  // Each level has a pair of captions such as "Even: 4 stranded".
  captions = figures(report, "y").map(caption => number(caption.words().list()[1]))

  // The last row of "So far" has the time of the longer run.
  at_the_end = figures(report, figures(report, "Time").sorted()[1])

  // If the rules tied, as they do on some seeds, one's figures could stand in for the other's.
  expect recovered[0] != recovered[1]
  for rule in 0..2 {
    expect recovered[rule] + stranded[rule] == 6 * 3 * 8
    expect sum_over_points(report, mine, "Buckets", rule) == buckets[rule]
    expect sum_over_points(report, mine, "Ore", rule) == recovered[rule]
    expect sum_over_points(report, mine, "Waste", rule) == waste[rule]
    expect captions.chunks(2).map(pair => pair[rule]).sum() == stranded[rule]
    expect at_the_end[2 * rule] == figures(report, "Recovery")[rule]
    expect at_the_end[2 * rule + 1] == figures(report, "Dilution")[rule]
  }
}
