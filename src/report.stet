// The tables that compare the rules.
import unicode
import ./dispatch { Rule }
import ./plan { Plan }
import ./point { Point, Status }
import ./simulation { Outcome }
import ./tally { Ratio, Tally }

pub table title(rule: Rule) -> Str {
  :even    => "Even"
  :richest => "Richest"
}

table describe(status: Status) -> Str {
  :unopened     => "never opened"
  :open         => "still open"
  :below_cutoff => "closed: below cutoff"
  :dry          => "closed: ran dry"
}

fn status_cell(point: Point) -> Text {
  // A point either gave its minimum, or its status says how far short it fell.
  spec missing = point.limits.min_buckets - point.buckets.size
  claim if missing > 0 {
    result == "{describe(point.status)}, {missing.with_commas()} short"
  } else {
    result == describe(point.status)
  }

  status = describe(point.status)
  shortfall = point.shortfall()
  if shortfall > 0 { "{status}, {shortfall.with_commas()} short" } else { status }
}

type Tenths = Decimal(1)

pub fn percent(ratio: Ratio) -> Text {
  if ratio.whole == 0 { return "-" }
  tenths = ratio.part.mul_div(1000, ratio.whole, :half_up) else panic("a part is within its whole")
  "{Tenths.units(Int(tenths))}%"
}

fn clock(seconds: Int) -> Text {
  "{seconds / 3600}:{(seconds / 60 % 60).zero_pad(2)}:{(seconds % 60).zero_pad(2)}"
}

fn clock_or_dash(second: Int?) -> Text { second.map(clock) else "-" }

// Lines up rows that each have a label and then numbers.
pub fn number_table(rows: [List<Text>]) -> Text {
  unicode.format_table(rows, List.filled_by(rows[0].size, i => if i == 0 { :left } else { :right }))
}

pub fn heading(outcome: Outcome, plan: Plan, seed: Int) -> Text {
  ore = tally.all_ore(outcome.cave).with_noun("block", "blocks")
  points = plan.points.size.with_noun("point", "points")
  loaders = plan.loaders.with_noun("loader", "loaders")
  recent = plan.recent_buckets.with_noun("bucket", "buckets")
  limit = if plan.hours is some(hours) { ", time limit {hours} h" } else { "" }
  "Cave: {outcome.cave.shape} cells, with {ore} of ore\n"
    + "Plan: {points}, {loaders}, cutoff {plan.cutoff}% over {recent}{limit}, seed {seed}\n"
}

fn row(label: Str, tallies: [Tally], cell: fn(Tally) -> Text) -> List<Text> {
  ["{label}"] + tallies.map(cell)
}

pub fn totals(outcomes: [Outcome], plan: Plan) -> Text {
  tallies = outcomes.map(outcome => Tally(outcome, plan))
  number_table([
    ["Totals"] + outcomes.map(outcome => "{title(outcome.rule)}"),
    row("Recovery", tallies, each => percent(each.recovery())),
    row("Dilution", tallies, each => percent(each.drawn.dilution())),
    row("Grade drawn", tallies, each => percent(each.drawn.grade())),
    row("Ore blocks recovered", tallies, each => each.drawn.ore.with_commas()),
    row("Ore blocks stranded", tallies, each => each.stranded.with_commas()),
    row("Waste blocks drawn", tallies, each => each.drawn.waste.with_commas()),
    row("Buckets", tallies, each => each.drawn.buckets.with_commas()),
    row("Time", tallies, each => clock(each.seconds)),
    row("Loaders idle", tallies, each => percent(each.idle)),
  ])
}

// Rules that end alike can differ on the way, so this compares them at each quarter of the longer
// run.
pub fn progress(outcomes: [Outcome]) -> Text {
  ore = tally.all_ore(outcomes[0].cave)
  end = outcomes.map(outcome => outcome.seconds).max()
    else panic("there's an outcome for each rule")
  var header: List<Text> = ["So far"]
  for outcome in outcomes {
    header.append(["{title(outcome.rule)}: recovery", "dilution"])
  }

  var rows: List<List<Text>> = [header]
  for quarter in 1..=4 {
    second = end * quarter / 4
    var cells: List<Text> = [clock(second)]
    for outcome in outcomes {
      haul = tally.haul_where(outcome, draw => draw.second <= second)
      cells.append([percent(Ratio { part: haul.ore, whole: ore }), percent(haul.dilution())])
    }

    rows.push(cells)
  }

  number_table(rows)
}

// The columns of a table by point.
table Column | heading: Str | align: unicode.Align {
  point      | "by point"   | :left
  buckets    | "Buckets"    | :right
  ore        | "Ore"        | :right
  waste      | "Waste"      | :right
  grade      | "Grade"      | :right
  opened     | "Opened"     | :right
  finished   | "Finished"   | :right
  status     | "Status"     | :left
}

fn columns_for(plan: Plan) -> List<Column> {
  shows_times = plan.has_order()
  Column.all.filter(column => shows_times or column is not :opened | :finished)
}

pub fn points(outcome: Outcome, plan: Plan) -> Text {
  columns = columns_for(plan)
  var header = columns.map(column => "{column.heading}")
  header[0] = "{title(outcome.rule)}, {header[0]}"
  var rows: List<List<Text>> = [header]
  for at, haul in tally.hauls_by_point(outcome) {
    rows.push(columns.map(column => match column {
      :point => "{plan.points[at].name}"
      :buckets => haul.buckets.with_commas()
      :ore => haul.ore.with_commas()
      :waste => haul.waste.with_commas()
      :grade => percent(haul.grade())
      :opened => clock_or_dash(outcome.spans[at].opened)
      :finished => clock_or_dash(outcome.spans[at].finished)
      :status => status_cell(outcome.points[at])
    }))
  }

  unicode.format_table(rows, columns.map(column => column.align))
}

expect percent(Ratio { part: 2, whole: 3 }) == "66.7%"
expect percent(Ratio { part: 0, whole: 0 }) == "-"
expect clock(100 * 3600 + 65) == "100:01:05"
