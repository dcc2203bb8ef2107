// The command's options and files. These tests run the real main on a simulated machine, and so do
// those in end_to_end/, which has a file for each other subject.
import json
import server/scenarios { CommandResult, run_command }
import ./end_to_end/harness { Mine, figures, refusal, two_columns }

// Runs main on a new machine, which has these two files as "grid" and "plan".
pub fn run_on_files(grid: Str, plan: Str, arguments: Str) -> CommandResult {
  var ended: CommandResult? = none
  scenarios.run(main, autostart: false, files: [("grid", grid), ("plan", plan)], () => {
    ended = run_command(arguments)
  })

  ended else panic("the scene runs the command")
}

test "a mistake in a file is reported with the file's name" with scenarios {
  expect run_on_files(two_columns.grid, json.encode(two_columns), each("lost plan", "grid lost"))
    == refusal("lost: no such file or folder")
  expect Mine { ..two_columns, grid: "w #" }.run() == refusal(`plan: point "B" is in solid rock`)
  expect Mine { ..two_columns, grid: "w w\nw\n" }.run()
    == refusal("grid: line 2: this row has 1 block, but the first has 2")
}

test "the planner can choose the cross sections" with scenarios {
  report = two_columns.run("--section z=2 --section x=3").stdout
  expect report.lines().filter(line => line.starts_with("Cross"))
    == ["Cross section at z=2", "Cross section at x=3"]
  expect two_columns.run("--section y=2")
    == refusal("--section y=2 is outside the grid, which is 3 x 1 x 3")
  expect two_columns.run("--section top").stderr.contains("must be x=N, y=N or z=N")
}

test "any seed can start a series of runs" with scenarios {
  report = two_columns.run("--runs 3 --seed {each(Int.min_value(), 0, Int.max_value())}")
  expect figures(report, "Over 3 seeds") == ["Even", "Richest"]
  expect figures(report, "Recovery, overall") == ["42.9%", "42.9%"]
  expect two_columns.run("--runs 0").exit_code == 2
}
