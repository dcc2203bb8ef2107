// The cross sections, and the option that chooses them.
import server/scenarios
import ./harness { Mine, Point, figures, refusal, saved_report, two_columns }

test "the planner can choose the cross sections" with scenarios {
  report = two_columns.run("--section z=2 --section x=3").stdout
  expect report.lines().filter(line => line.starts_with("Cross"))
    == ["Cross section at z=2", "Cross section at x=3"]
  expect two_columns.run("--section y=2")
    == refusal("--section y=2 is outside the grid, which is 3 x 1 x 3")
  expect two_columns.run("--section top").stderr.contains("must be x=N, y=N or z=N")
}

test "one section outside the grid is refused, though another is inside it" with scenarios {
  mine = Mine { grid: "w w\n\n60 60\n", points: [Point { name: "A", x: 1 }] }
  expect mine.run("--section y=1 --section z=3")
    == refusal("--section z=3 is outside the grid, which is 2 x 1 x 2")
}

test "sections at z and at x each count their own stranded ore" with scenarios {
  mine = Mine {
    grid: "w w\nw 45\n\n50 #\n55 w\n\n60 40\n35 60\n",
    points: [Point { name: "A", x: 1 }, Point { name: "B", x: 2, y: 2 }],
  }

  report = mine.run("--section z=2 --section x=2")
  expect report.stdout.contains("at z=2\ny  Even: 1 stranded")
  expect report.stdout.contains("at x=2\nz  Even: 2 stranded")
  expect report == saved_report("sections_at_z_and_x")
}

// Solid rock is right over A. The 50 slides in, but the 60 can't pass between two solid cells.
test "a block that slides under an overhang leaves a void in the picture" with scenarios {
  mine = Mine {
    grid: "# # # #\n\n60 # 50 40\n\n# 62 45 40\n",
    points: [Point { name: "A", x: 2 }],
    bucket_blocks: 3,
    spread: 99,
  }

  report = mine.run("--section y=1")
  expect figures(report, "2") == ["█# █", "█# █"]
  expect report == saved_report("overhang")
}

test "pictures that are 46 cells wide go one below the other" with scenarios {
  mine = Mine { grid: "60 ".repeat(45) + "60\n", points: [Point { name: "A", x: 5 }] }
  report = mine.run("--section y=1")
  expect report.stdout.lines().has("z  Richest: 45 stranded")
  expect report == saved_report("wide_picture")
}
