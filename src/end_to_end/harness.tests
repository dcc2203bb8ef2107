// How the tests of the whole command set up a mine, run it, and read what it printed.
import json { Json }
import server/scenarios { CommandResult }
import ../main { run_on_files }
import ../plan

// A grid, and the fields of a plan. A field that's none is left out of the plan's file. These types
// are apart from the program's own, so that a test can leave a field out or give it a bad value.
//
// With no spread and one block to a bucket, each point drains its own column, and a run can be
// worked out by hand.
pub data Mine {
  grid: Text = "",
  points: List<Point>,
  cutoff: Int = 30,
  recent_buckets: Int = 1,
  bucket_blocks: Int = 1,
  spread: Int = 0,
  loaders: Int? = none,
  loading_seconds: Int? = none,
  hours: plan.Hours? = none,
}

Mine is Json { skip grid }

pub data Point is Json {
  name: Text,
  x: Int,
  y: Int = 1,
  z: Int = 1,
  travel_seconds: Int = 30,
  after: List<Text>? = none,
  delay_seconds: Int? = none,
  min_buckets: Int? = none,
}

pub fn Mine.run(self, options: Str = "") -> CommandResult {
  run_on_files(@grid, json.encode(self), "grid plan {options}")
}

// A closes on the waste in its column and strands the ore over it, and B runs dry. The third column
// has no point.
pub const two_columns = Mine {
  grid: "50  #   30\n\nw10 60  30\n\n40  60  30",
  points: [Point { name: "A", x: 1 }, Point { name: "B", x: 2, travel_seconds: 60 }],
}

// Eight levels of 7 x 3 blocks, richer toward one end. Chance and the rule both matter here.
pub fn wide_mine(xs: [Int]) -> Mine {
  Mine {
    grid: "{"40 45 50 w10 55 60 65\n".repeat(3)}\n".repeat(8),
    points: xs.map(x => Point { name: "Drift{x}", x, y: 2, travel_seconds: 10 * x }),
    recent_buckets: 3,
    bucket_blocks: 2,
    spread: 40,
  }
}

pub fn refusal(message: Str) -> CommandResult {
  CommandResult { exit_code: 2, stderr: "oredraw: {message}\n" }
}

const reports: [(Str, Str)] = embed "reports/"

// A run that succeeds, and prints exactly what's in reports/NAME.txt.
pub fn saved_report(name: Str) -> CommandResult {
  (_, stdout) = reports.first_where(((file, _)) => file == "{name}.txt")
    else panic("each name is that of a saved report")
  CommandResult { stdout }
}

// Two or more spaces come between a table's cells.
fn cells_of(line: Str) -> List<Text> {
  line.split_text("  ").map(cell => "{cell.trim()}").filter(cell => not cell.is_empty())
}

// The cells after the label in every row that has it, or just those under the heading `column`.
// Either way, Even's come before Richest's.
pub fn figures(report: CommandResult, label: Str, column: Str? = none) -> List<Text> {
  var found = List<Text>()
  for part in report.stdout.split_text("\n\n") {
    rows = part.lines().map(cells_of)
    for row in rows {
      if row.first() != label { continue }
      for at in 1..row.size {
        if column is some(heading) and rows[0].get(at) != heading { continue }
        found.push(row[at])
      }
    }
  }

  found
}

pub fn number(figure: Str) -> Int { figure.to_int() else panic("that figure is a count") }
