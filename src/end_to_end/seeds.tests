// The options --seed and --runs.
import server/scenarios
import ./harness { Mine, Point, figures, saved_report, two_columns, wide_mine }

test "a series adds a table to the report of its first seed" with scenarios {
  mine = Mine {
    grid: "w w\n\n50 60\n\nw10 60\n\n40 60\n",
    points: [Point { name: "A", x: 1 }, Point { name: "B", x: 2 }],
    hours: 0.1,
  }

  report = mine.run("--seed 7 --runs 3 --section y=1")
  expect figures(report, "Recovery, runs won") == ["0", "3"]
  expect report == saved_report("series")
}

test "any seed can start a series of runs" with scenarios {
  report = two_columns.run("--runs 3 --seed {each(Int.min_value(), 0, Int.max_value())}")
  expect figures(report, "Over 3 seeds") == ["Even", "Richest"]
  expect figures(report, "Recovery, overall") == ["42.9%", "42.9%"]
  expect two_columns.run("--runs 0").exit_code == 2
}

test "both rules get the same luck, so with one point they tie on every seed" with scenarios {
  report = wide_mine([6]).run("--runs 20 --seed {each(-5, 1, 77)}")
  for label in ["Recovery", "Dilution", "Grade drawn", "Buckets", "Time"] {
    row = figures(report, label)
    expect row[0] == row[1]
  }

  expect figures(report, "Recovery, runs won") == ["0", "0"]
  expect figures(report, "Dilution, runs won") == ["0", "0"]

  // The seeds differ from each other, so the ties aren't for want of chance.
  ranges = figures(report, "Recovery, range")
  ends = ranges[0].split_text(" to ").list()
  expect ends[0] != ends[1]
}
