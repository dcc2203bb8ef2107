// Points that wait for others, or for a delay, before they open.
import server/scenarios
import ./harness { Mine, Point, figures, saved_report, two_columns }

test "an empty `after` and a delay of 0 change nothing" with scenarios {
  points = two_columns.points.map(point => Point { ..point, after: [], delay_seconds: 0 })
  expect Mine { ..two_columns, points }.run() == saved_report("two_columns")
}

test "a ring opens a pause after the one before it is finished" with scenarios {
  mine = Mine {
    grid: "w w\n\n50 40\n\n60 60\n",
    points: [
      Point { name: "R1", x: 1 },
      Point { name: "R2", x: 2, travel_seconds: 20, after: ["R1"], delay_seconds: 600 },
    ],
    loaders: 2,
  }

  report = mine.run("--section y=1")
  expect figures(report, "R1", "Finished") == ["0:06:00", "0:06:00"]
  expect figures(report, "R2", "Opened") == ["0:16:00", "0:16:00"]
  expect report == saved_report("ring_after_pause")
}

test "a point waits for the last of several that come later in the plan" with scenarios {
  mine = Mine {
    grid: "w w\n\n50 w\n\n60 60\n\n55 45\n\n65 45\n",
    points: [
      Point { name: "Low", x: 1, travel_seconds: 60, after: ["U1", "U2", "U1"] },
      Point { name: "U1", x: 1, z: 3 },
      Point { name: "U2", x: 2, z: 3, travel_seconds: 15, after: [], delay_seconds: 45 },
    ],
    loaders: 2,
  }

  report = mine.run("--section y=1")
  expect figures(report, "U1", "Finished") == ["0:06:00", "0:06:00"]
  expect figures(report, "U2", "Finished") == ["0:04:00", "0:03:45"]
  expect figures(report, "Low", "Opened") == ["0:06:00", "0:06:00"]
  expect report == saved_report("last_of_several")
}

test "a late point doesn't hog the loader under Even" with scenarios {
  mine = Mine {
    grid: "w w w\n" + "\n60 w 50\n".repeat(6) + "\n60 40 50\n\n60 40 20\n",
    points: [
      Point { name: "A", x: 1 },
      Point { name: "B", x: 2 },
      Point { name: "C", x: 3, after: ["B"] },
    ],
    recent_buckets: 2,
    hours: 0.36,
  }

  report = mine.run("--section y=1")

  // A has three buckets as C opens, and then they take turns at the five trips that are left.
  expect figures(report, "A", "Buckets")[0] == "6"
  expect figures(report, "C", "Buckets")[0] == "2"
  expect report == saved_report("late_point")
}

test "a point whose rock was drawn away still opens, and runs dry" with scenarios {
  mine = Mine {
    grid: "# w\n\n50 w\n\n60 40\n",
    points: [
      Point { name: "Low", x: 1 },
      Point { name: "High", x: 1, z: 2, travel_seconds: 10, after: ["Low"] },
      Point { name: "Next", x: 2, after: ["High"], delay_seconds: 40 },
    ],
  }

  report = mine.run("--section y=1")
  expect figures(report, "High", "Opened") == ["0:06:00", "0:06:00"]
  expect figures(report, "High", "Ore") == ["0", "0"]
  expect figures(report, "High", "Status") == ["closed: ran dry", "closed: ran dry"]
  expect report == saved_report("rock_drawn_away")
}

test "a point that's due just as the hours are up never opens" with scenarios {
  mine = Mine {
    grid: "w w w\n\n60 60 60\n",
    points: [
      Point { name: "A", x: 1 },
      Point { name: "B", x: 2, after: ["A"], delay_seconds: 120 },
      Point { name: "C", x: 3, after: ["B"] },
    ],
    hours: 0.1,
  }

  report = mine.run("--section y=1")
  expect figures(report, "A", "Finished") == ["0:04:00", "0:04:00"]
  expect figures(report, "B", "Status") == ["never opened", "never opened"]
  expect report == saved_report("due_as_hours_end")
}

test "a run in which no point opens takes no time" with scenarios {
  mine = Mine {
    grid: "w\n\n60\n",
    points: [Point { name: "A", x: 1, delay_seconds: 7200 }],
    hours: 1,
  }

  report = mine.run("--section y=1")
  expect figures(report, "Time") == ["0:00:00", "0:00:00"]
  expect report == saved_report("no_point_opens")
}

// There's time for two trips. If B didn't wait, each point would get one, and all the ore be drawn.
test "a series follows the order under each rule" with scenarios {
  mine = Mine {
    grid: "60 60",
    points: [
      Point { name: "A", x: 1, travel_seconds: 60 },
      Point { name: "B", x: 2, travel_seconds: 60, after: ["A"] },
    ],
    hours: 0.1,
  }

  report = mine.run("--runs 3")
  expect figures(report, "Recovery, overall") == ["50.0%", "50.0%"]
}
