// How the command reads its two files. These tests run the real main on a simulated machine, and so
// do those in end_to_end/, which has a file for each other subject.
import json
import server/scenarios { CommandResult, run_command }
import ./end_to_end/harness { Mine, refusal, saved_report, two_columns }

// Runs main on a new machine, which has these two files as "grid" and "plan".
pub fn run_on_files(grid: Str, plan: Str, arguments: Str) -> CommandResult {
  var ended: CommandResult? = none
  scenarios.run(main, autostart: false, files: [("grid", grid), ("plan", plan)], () => {
    ended = run_command(arguments)
  })

  ended else panic("the scene runs the command")
}

test "a plan with only its points and a cutoff gets the defaults" with scenarios {
  blocks = "# # #\n# # w4\n" + "\n# # #\n# # 50\n".repeat(3) + "\n# # #\n# # 60\n".repeat(4)
  fields = `{"cutoff": 30, "points": [{"name": "A", "x": 3, "y": 2, "z": 1, "travel_seconds": 30}]}`
  expect run_on_files(blocks, fields, "grid plan") == saved_report("defaults")
}

test "a mistake in a file is reported with the file's name" with scenarios {
  expect run_on_files(two_columns.grid, json.encode(two_columns), each("lost plan", "grid lost"))
    == refusal("lost: no such file or folder")
  expect Mine { ..two_columns, grid: "w #" }.run() == refusal(`plan: point "B" is in solid rock`)
  expect Mine { ..two_columns, grid: "w w\nw\n" }.run()
    == refusal("grid: line 2: this row has 1 block, but the first has 2")
}

test "an uneven row is reported before a wrong label, and a plan with no points" with scenarios {
  expect Mine { grid: "// z=9\nw w\n\n60\n", points: [] }.run()
    == refusal("grid: line 4: this row has 1 block, but the first has 2")
}
