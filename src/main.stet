// oredraw GRID
//
// This module reads the files and prints. The others only compute.
import cli
import io
import system
import ./grid { Grid }

// Reads a cave's block grid.
data Options {
  grid: cli.File,  // the blocks of the cave
}

Options is cli.Cli { grid as "GRID" }

// A mistake in what the planner supplied.
type BadInput { message: Text }

fn read_text(file: cli.File) -> Text {
  io.read_text(file.path()) catch e { fail BadInput { message: e.unquoted() } }
}

fn read_grid(file: cli.File) -> Grid {
  text = read_text(file)
  grid.parse(text) catch e { fail BadInput { message: "{file}: {e.message()}" } }
}

fn output(options: Options) -> Text { "Grid: {read_grid(options.grid).shape}\n" }

fn main() -> u8 {
  options = cli.read<Options>("oredraw") catch e { return cli.report(e) }
  text = output(options) catch e {
    return io.report(2, "oredraw: {system.unquoted_line(e.message)}")
  }

  io.with_stdout(add => add(text)) catch e { return io.report(3, "oredraw: output was lost: {e}") }
  0
}
