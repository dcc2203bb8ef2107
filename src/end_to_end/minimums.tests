// Points that should give at least some number of buckets.
import server/scenarios
import ./harness { Mine, Point, figures, number, saved_report, two_columns, wide_mine }

test "minimums of 0 and 1 that are met leave no mark on the report" with scenarios {
  mine = Mine {
    grid: "w w w\n\n40 w35 50\n\n40 60 50\n",
    points: [
      Point { name: "A", x: 1, min_buckets: 0 },
      Point { name: "B", x: 2 },
      Point { name: "C", x: 3, min_buckets: 1 },
    ],
  }

  report = mine.run("--section y=1")
  expect not report.stdout.contains("short")
  expect report == saved_report("minimums_met")
}

test "Richest gives a poorer point its minimum, and no more" with scenarios {
  mine = Mine {
    grid: "w w\n" + "\n60 40\n".repeat(6),
    points: [Point { name: "A", x: 1 }, Point { name: "B", x: 2, min_buckets: 2 }],
    hours: 0.2,
  }

  report = mine.run("--section y=1")
  expect figures(report, "B", "Buckets") == ["3", "2"]
  expect report == saved_report("poorer_point_minimum")
}

test "Richest meets the last point's minimum while there's still time" with scenarios {
  mine = Mine {
    grid: "w w w\n" + "\n60 40 50\n".repeat(6),
    points: [
      Point { name: "A", x: 1, min_buckets: 2 },
      Point { name: "B", x: 2, min_buckets: 2 },
      Point { name: "C", x: 3, min_buckets: 2 },
    ],
    loaders: 2,
    hours: 0.1,
  }

  report = mine.run("--section y=1")
  expect figures(report, "C", "Buckets") == ["2", "2"]
  expect report == saved_report("last_point_minimum")
}

test "Richest tries every point before it goes to the one that's furthest short" with scenarios {
  mine = Mine {
    grid: "w w w\n" + "\n60 40 50\n".repeat(6),
    points: [
      Point { name: "A", x: 1, min_buckets: 4 },
      Point { name: "B", x: 2, min_buckets: 6 },
      Point { name: "C", x: 3 },
    ],
    hours: 0.2,
  }

  report = mine.run("--section y=1")
  expect figures(report, "C", "Buckets") == ["2", "1"]
  expect figures(report, "B", "Status") == ["still open, 4 short", "still open, 3 short"]
  expect report == saved_report("untried_before_short")
}

test "equal shortfalls go in the plan's order, and minimums don't extend its hours" with scenarios {
  mine = Mine {
    grid: "w w w\n" + "\n60 40 50\n".repeat(5),
    points: [
      Point { name: "A", x: 1 },
      Point { name: "B", x: 2, min_buckets: 4 },
      Point { name: "C", x: 3, min_buckets: 3 },
    ],
    hours: 0.2,
  }

  report = mine.run("--section y=1")
  expect figures(report, "B", "Buckets") == ["2", "3"]
  expect figures(report, "C", "Buckets") == ["2", "2"]
  expect figures(report, "Time") == ["0:12:00", "0:12:00"]
  expect report == saved_report("equal_shortfalls")
}

test "a minimum goes by real buckets, and doesn't open a point early" with scenarios {
  mine = Mine {
    grid: "w w w\n" + "\n60 40 50\n".repeat(8),
    points: [
      Point { name: "A", x: 1 },
      Point { name: "B", x: 2, min_buckets: 3, delay_seconds: 480 },
      Point { name: "C", x: 3, min_buckets: 1200, after: ["B"] },
    ],
    hours: 0.3,
  }

  report = mine.run("--section y=1")
  expect figures(report, "B", "Opened") == ["0:08:00", "0:08:00"]
  expect figures(report, "B", "Buckets") == ["2", "3"]
  expect report == saved_report("late_point_minimum")
}

test "a loader doesn't wait for the tunnel of a point that's under its minimum" with scenarios {
  mine = Mine {
    grid: "w w w\n" + "\n50 40 60\n".repeat(6),
    points: [
      Point { name: "A", x: 1 },
      Point { name: "B", x: 2, min_buckets: 4 },
      Point { name: "C", x: 3 },
    ],
    hours: 0.2,
    loaders: 2,
  }

  report = mine.run("--section y=1")
  expect figures(report, "Loaders idle") == ["4.0%", "0.0%"]
  expect report == saved_report("busy_under_minimum")
}

// There's time for four trips. If B had no minimum, Richest would draw only one block of its waste.
test "a series goes by the minimums on every seed" with scenarios {
  mine = Mine {
    grid: "60 w40\n\n".repeat(3),
    points: [
      Point { name: "A", x: 1, travel_seconds: 60 },
      Point { name: "B", x: 2, travel_seconds: 60, min_buckets: 3 },
    ],
    hours: 0.2,
  }

  report = mine.run("--runs 3")
  expect figures(report, "Dilution, range") == ["50.0% to 50.0%", "75.0% to 75.0%"]
}

// A closes on its second bucket, and B's third is empty.
test "a point under its minimum still closes, and says how far short it fell" with scenarios {
  (minimum, poor, dry) = each(
    (2, "", ""),
    (3, ", 1 short", ""),
    (4, ", 2 short", ", 1 short"),
    (4_294_967_295, ", 4,294,967,293 short", ", 4,294,967,292 short"),
  )
  points = two_columns.points.map(point => Point { ..point, min_buckets: minimum })
  report = Mine { ..two_columns, points }.run()
  a: List<Text> = ["2", "1", "1", "25.0%", "closed: below cutoff{poor}"]
  b: List<Text> = ["3", "2", "0", "60.0%", "closed: ran dry{dry}"]
  expect figures(report, "A") == a + a
  expect figures(report, "B") == b + b
}

test "a point can run dry under its minimum" with scenarios {
  mine = Mine {
    grid: "w w\n\n# 60\n\n40 60\n\n40 60\n",
    points: [Point { name: "A", x: 1, min_buckets: 4 }, Point { name: "B", x: 2, min_buckets: 2 }],
  }

  report = mine.run("--section y=1")
  expect figures(report, "A", "Status") == ["closed: ran dry, 1 short", "closed: ran dry, 1 short"]
  expect report == saved_report("dry_under_minimum")
}

test "the cutoff wins over a minimum, and an empty last bucket counts toward one" with scenarios {
  mine = Mine {
    grid: "# w\n\n60 w\n\n60 40\n",
    points: [
      Point { name: "A", x: 1 },
      Point { name: "B", x: 1, z: 2, after: ["A"], min_buckets: 1 },
      Point { name: "C", x: 2, min_buckets: 5 },
    ],
  }

  report = mine.run("--section y=1")
  expect figures(report, "C", "Status")
    == ["closed: below cutoff, 3 short", "closed: below cutoff, 3 short"]
  expect figures(report, "B", "Status") == ["closed: ran dry", "closed: ran dry"]
  expect report == saved_report("cutoff_over_minimum")
}

test "the Buckets column and the shortfall add up to the minimum" with scenarios {
  minimums = each([0, 30, 999], [12, 0, 5], [20, 20, 20])
  wide = wide_mine([2, 4, 6])
  points = List.filled_by(3, at => Point { ..wide.points[at], min_buckets: minimums[at] })
  report = Mine { ..wide, points, hours: each(none, 0.5) }.run()
  for at, point in points {
    buckets = figures(report, point.name, "Buckets").map(number)
    expect buckets.size == 2
    for rule in 0..2 {
      status = figures(report, point.name, "Status")[rule]
      missing = minimums[at] - buckets[rule]
      expect status.ends_with("short") == (missing > 0)
      if missing > 0 { expect status.ends_with(", {missing} short") }
    }
  }
}
