// oredraw GRID PLAN
//
// This module reads the files and prints. The others only compute.
import cli
import io
import system
import ./dispatch { Rule }
import ./grid { Grid }
import ./plan { Plan }
import ./report
import ./section { Section }
import ./series { Runs }
import ./simulation

// Draws ore from a cave evenly, and again by chasing the richest point, and compares the results.
data Options {
  grid: cli.File,           // the blocks of the cave, as text
  plan: cli.File,           // the loading points, travel times and cutoff, as JSON
  seed: Int = 1,            // decides how the voids wander
  runs: Runs = 1,           // also compare the rules over this many seeds, counting up from --seed
  sections: List<Section>,  // show this cross section, such as y=3, in place of the usual two
}

Options is cli.Cli {
  grid as "GRID", plan as "PLAN", sections as "--section AXIS=N"
}

// A mistake in what the planner supplied.
type BadInput { message: Text }

fn read_text(file: cli.File) -> Text {
  io.read_text(file.path()) catch e { fail BadInput { message: e.unquoted() } }
}

fn read_grid(file: cli.File) -> Grid {
  text = read_text(file)
  grid.parse(text) catch e { fail BadInput { message: "{file}: {e.message()}" } }
}

fn read_plan(file: cli.File, grid: Grid) -> Plan {
  text = read_text(file)
  plan.parse(text, grid) catch e { fail BadInput { message: "{file}: {e.message}" } }
}

fn choose_sections(asked: [Section], grid: Grid, plan: Plan) -> List<Section> {
  if asked.first_where(each => not each.is_within(grid.shape)) is some(outside) {
    fail BadInput { message: "--section {outside} is outside the grid, which is {grid.shape}" }
  }

  if asked.is_empty() { section.defaults(plan) } else { asked }
}

fn output(options: Options) -> Text {
  grid = read_grid(options.grid)
  plan = read_plan(options.plan, grid)
  sections = choose_sections(options.sections, grid, plan)
  outcomes = Rule.all.map(rule => simulation.run(grid, plan, rule, options.seed))
  var parts: List<Text> = [
    report.heading(outcomes[0], plan, options.seed),
    report.totals(outcomes, plan),
  ]
  if options.runs > 1 {
    parts.push(series.compare(grid, plan, options.seed, options.runs))
  }

  parts.push(report.progress(outcomes))
  for outcome in outcomes { parts.push(report.points(outcome, plan)) }
  for each in sections { parts.push(each.draw(outcomes, plan)) }
  parts.push(section.legend)
  parts.join("\n")
}

fn main() -> u8 {
  options = cli.read<Options>("oredraw") catch e { return cli.report(e) }
  text = output(options) catch e {
    return io.report(2, "oredraw: {system.unquoted_line(e.message)}")
  }

  io.with_stdout(add => add(text)) catch e { return io.report(3, "oredraw: output was lost: {e}") }
  0
}
