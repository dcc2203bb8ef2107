// Which grids the command takes, and what it says of the others.
import server/scenarios { CommandResult }
import ./harness { Mine, Point, figures, refusal, saved_report, two_columns }

fn one_point(grid: Str) -> Mine { Mine { grid, points: [Point { name: "A", x: 1 }] } }

test "a grid whose lines end in a lone CR is refused, and not taken for one row" with scenarios {
  expect Mine { ..two_columns, grid: "60 60\r\r60 60\r" }.run()
    == refusal("grid: line 1: this line has to end with LF or CR LF")
}

test "ore with no iron is refused" with scenarios {
  expect one_point("w w\n\n50 0.00\n\n60 0\n").run()
    == refusal(`grid: line 3: "0.00" is ore with no iron: write w for barren waste`)
}

test "a label between two rows of one level is refused" with scenarios {
  expect one_point("// z=2\n50 50\n// z=1\n60 60\n").run()
    == refusal("grid: line 3: this label is inside a level: levels need a blank line between them")
}

test "a label that names another level is refused" with scenarios {
  (text, line, z) = each(
    ("// A small panel\n// z=1\n60 60\n\n// z=2\nw w\n", 2, 2),
    ("// z=4\nw w\n\n// z=2\n50 50\n\n// z=1\n60 60\n", 1, 3),
    ("// z=3\r\nw w\r\n\r\n50 50\r\n\r\n\t//z = 2 \r\n60 60\r\n", 6, 1),
    ("50 50\n\n// z=99999999999999999999999\n60 60\n", 3, 1),
  )
  expect one_point(text).run() == refusal(
    "grid: line {line}: this label's level is really z={z}: levels are listed from the top down"
  )
}

test "a label with a capital Z or invisible marks is checked like any other" with scenarios {
  (text, line) = each(
    ("\u{feff}// z=3\nw w\n\n\u{feff}// z=1\n60 60\n\n\u{feff}// z=2\n50 50\n", 4),
    ("// A small panel\n//\u{200b} Z=1\u{a0}\n60 60\n\nw w\n", 2),
  )
  expect one_point(text).run() == refusal(
    "grid: line {line}: this label's level is really z=2: levels are listed from the top down"
  )
}

test "a label after the last row is refused" with scenarios {
  expect one_point("50 50\n\n60 60\n\n// z=1\n").run()
    == refusal("grid: line 5: no level follows this label")
}

test "correct labels and ordinary comments don't change the report" with scenarios {
  (labeled, bare) = each(
    ("// z=3\n// the cap\nw w\n\n50 50\n  //z = 1\n\n60 60\n", "w w\n\n50 50\n\n60 60\n"),
    (
      "// z=3 is the old haulage level\n50 50 // z=9\n// z=1 lies below\n40 40\n\n// z=1\n60 60\n# #\n",
      "50 50\n40 40\n\n60 60\n# #\n",
    ),
  )
  expect one_point(labeled).run() == CommandResult { stdout: one_point(bare).run().stdout }
}

test "w0, the poorest ore, true labels and names that differ in case are all valid" with scenarios {
  mine = Mine {
    grid: "// Z=3\nw0 w\n\n\u{feff}// z=2\u{a0}\n50 0.01\n\n// z=-1\n60 60\n",
    points: [Point { name: "A", x: 1 }, Point { name: "a", x: 2 }],
  }

  report = mine.run("--section y=1")
  expect figures(report, "Ore blocks recovered") == ["4", "4"]
  expect figures(report, "a", "Ore") == ["2", "2"]
  expect report == saved_report("valid_spellings")
}
