// Cross sections of the cave after a run, which show where ore is stranded.
import unicode
import ./cave { Cave }
import ./grid { Position, Shape }
import ./plan { Plan }
import ./report
import ./simulation { Outcome }
import ./tally

// A section is square to one axis. The other two run across the picture, and along its side.
pub table Axis | across: Str | side: Str {
  x            | "y"         | "z"
  y            | "x"         | "z"
  z            | "x"         | "y"
}

// The cells that have one coordinate in common, written as in y=3.
pub data Section { axis: Axis, at: Int }

pub Section is Shown {
  fn text(self) -> Text { "{@axis.name}={@at}" }
}

pub Section is FromText {
  misfit = "must be x=N, y=N or z=N"

  fn read(text: Str) -> Section? {
    (axis, number) = text.cut('=')
    Section { axis: try Axis.from_name(axis), at: try (try number).to_int() }
  }
}

// The two upright sections through the plan's first point.
pub fn defaults(plan: Plan) -> List<Section> {
  first = plan.points[0]
  [Section { axis: :y, at: first.y }, Section { axis: :x, at: first.x }]
}

fn Section.position(self, across: Int, side: Int) -> Position {
  match @axis {
    :x => Position { x: @at, y: across, z: side }
    :y => Position { x: across, y: @at, z: side }
    :z => Position { x: across, y: side, z: @at }
  }
}

pub fn Section.is_within(self, shape: Shape) -> Bool { shape.has(@position(1, 1)) }

fn Section.width(self, shape: Shape) -> Size {
  if @axis is :x { shape.y } else { shape.x }
}

// The coordinate of each row, from the top. A level is shown as the grid's file has it.
fn Section.rows(self, shape: Shape) -> List<Int> {
  if @axis is :z {
    List.filled_by(shape.y, i => i + 1)
  } else {
    List.filled_by(shape.z, i => shape.z - i)
  }
}

pub const legend =
  "█ stranded ore   · waste   # solid rock   ▲ loading point   (a blank is a void)\n"

fn symbol(cave: Cave, position: Position) -> Str {
  match cave.at(position) {
    :solid => "#"
    :void => " "
    :block(id) => if cave.rocks[id].kind is :ore { "█" } else { "·" }
  }
}

// Numbers the first column and every fifth.
fn ruler(width: Size) -> Text {
  var text = "1"
  for column in 5..=width by 5 {
    if text.size < column - 1 { text = "{text.pad_end(column - 1)}{column}" }
  }

  text
}

// One rule's picture: a caption, a line for each row, and a ruler.
fn Section.panel(self, outcome: Outcome, points: Set<Position>) -> List<Text> {
  cave = outcome.cave
  var lines = List<Text>(), stranded = 0
  for side in @rows(cave.shape) {
    var line = ""
    for across in 1..=@width(cave.shape) {
      position = @position(across, side)
      line.add(if points.has(position) { "▲" } else { symbol(cave, position) })
      if tally.holds_ore(cave, cave.at(position)) { stranded += 1 }
    }

    lines.push(line)
  }

  caption = "{report.title(outcome.rule)}: {stranded.with_commas()} stranded"
  [caption] + lines + [ruler(@width(cave.shape))]
}

// Two panels of this width just fit in 100 columns. Wider ones go one below the other.
const max_width_side_by_side = 45

pub fn Section.draw(self, outcomes: [Outcome], plan: Plan) -> Text {
  require @is_within(outcomes[0].cave.shape)

  shape = outcomes[0].cave.shape
  points = Set.of(plan.points.map(site => site.position()))
  panels = outcomes.map(outcome => @panel(outcome, points))
  labels: List<Text> = ["{@axis.side}"] + @rows(shape).map(side => "{side}") + ["{@axis.across}"]
  abreast = if @width(shape) <= max_width_side_by_side { 2 } else { 1 }
  var text = "Cross section at {self}\n"
  for group in panels.chunks(abreast) {
    rows = List.filled_by(labels.size, i => [labels[i]] + group.map(panel => panel[i]))
    text.add(unicode.format_table(rows, [:right]))
  }

  text
}
