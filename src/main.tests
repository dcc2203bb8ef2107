// These tests run the real main on a simulated machine.
import server/scenarios { CommandResult, run_command, write_file }

fn with_tool(scene: fn()) {
  scenarios.run(main, autostart: false, files: [("grid", "w w\n\n60 #\n")], scene)
}

fn refusal(message: Str) -> CommandResult {
  CommandResult { exit_code: 2, stderr: "oredraw: {message}\n" }
}

test "the grid's size" with scenarios {
  with_tool(() => {
    expect run_command("grid") == CommandResult { stdout: "Grid: 2 x 1 x 2\n" }
  })
}

test "a mistake in the grid is reported with its file and line" with scenarios {
  with_tool(() => {
    expect run_command("lost") == refusal("lost: no such file or folder")
    write_file("grid", "w w\nw\n")
    expect run_command("grid") == refusal("grid: line 2: this row has 1 block, but the first has 2")
  })
}
