// The planner's block grid, and the text file that it's read from.
import unicode
import ./rock { Grade, Percent, Rock, barren_waste }

// Each coordinate counts from 1, and z is the height.
pub data Position { x: Int, y: Int, z: Int }

// How many cells there are along each axis.
pub data Shape { x: Extent, y: Extent, z: Extent }
type Extent = Size where it >= 1

pub Shape is Shown {
  fn text(self) -> Text { "{@x} x {@y} x {@z}" }
}

pub fn Shape.has(self, at: Position) -> Bool {
  1 <= at.x <= @x and 1 <= at.y <= @y and 1 <= at.z <= @z
}

// Where a cell is in a list of them all, which is in the file's order: the top level comes first.
pub spec fn Shape.place(self, at: Position) -> Int {
  opaque

  claim if @has(at) { 0 <= result < @x * @y * @z }

  (@z - at.z) * @y * @x + (at.y - 1) * @x + (at.x - 1)
}

pub fn Shape.index(self, at: Position) -> Int {
  require @has(at)
  claim result == @place(at)

  ((@z - at.z) * @y + (at.y - 1)) * @x + (at.x - 1)
}

// No two positions share a cell.
pub proof fn index_is_unique(shape: Shape, a: Position, b: Position) {
  require shape.has(a) and shape.has(b)

  about shape.place(a), shape.place(b)
  claim if shape.place(a) == shape.place(b) { a == b }
}

pub type Ground = solid | broken(Rock)

pub data Grid { shape: Shape, cells: List<Ground> }

pub fn Grid.at(self, position: Position) -> Ground { @cells[@shape.index(position)] }

pub spec fn Grid.ore_blocks(self) -> Int {
  @cells.count(ground => ground is :broken(rock) and rock.kind is :ore)
}

pub type BadGrid =
  | empty
  | bad_line_end(line: Int)
  | bad_block(line: Int, word: Text)
  | barren_ore(line: Int, word: Text)
  | uneven_row(line: Int, found: Int, expected: Int)
  | uneven_level(line: Int, found: Int, expected: Int)
  | label_inside_level(line: Int)
  | wrong_label(line: Int, real_z: Int)
  | label_without_level(line: Int)

pub fn BadGrid.message(self) -> Text {
  match self {
    :empty => "there are no blocks"
    :bad_line_end(line) => "line {line}: this line has to end with LF or CR LF"
    :bad_block(line, word) =>
      "line {line}: \"{word}\" isn't a block: write #, w, an ore grade such as 62.5 or a waste "
        + "grade such as w4, from 0 to 100 with at most two decimals"
    :barren_ore(line, word) =>
      "line {line}: \"{word}\" is ore with no iron: write w for barren waste"
    :uneven_row(line, found, expected) =>
      "line {line}: this row has {found.with_noun("block", "blocks")}, but the first has {expected}"
    :uneven_level(line, found, expected) =>
      "line {line}: this level has {found.with_noun("row", "rows")}, but the first has {expected}"
    :label_inside_level(line) =>
      "line {line}: this label is inside a level: levels need a blank line between them"
    :wrong_label(line, real_z) =>
      "line {line}: this label's level is really z={real_z}: levels are listed from the top down"
    :label_without_level(line) => "line {line}: no level follows this label"
  }
}

fn parse_grade(text: Str) -> Grade? { Grade.of(try Percent.read(text)) }

fn parse_block(word: Str, line: Int) -> Ground {
  if word == "#" { return :solid }
  if word == "w" { return :broken(barren_waste) }
  grade = parse_grade(word.strip_prefix("w") else word) else fail BadGrid.bad_block(line, word)
  if word.starts_with("w") { return :broken(Rock { kind: :waste, grade }) }
  if grade == 0 { fail BadGrid.barren_ore(line, word) }
  :broken(Rock { kind: :ore, grade })
}

data Row { line: Int, text: Str }

// A line such as `// z=3`. Its z is none if the number is too large for an Int.
data Label { line: Int, z: Int?, rows_before: Size }

fn is_invisible(c: Char) -> Bool {
  c.is_space() or unicode.is_default_ignorable(c) or unicode.category(c) is :format | :control
}

fn trim_invisible(text: Str) -> Str { unicode.trim_where(text, is_invisible) }

// The digits of a label, or none for any other line.
fn label_digits(line: Str) -> Str? {
  var rest = trim_invisible(line)
  for mark in ["//", "z", "="] {
    if not rest.first_bytes(mark.size).equals_no_case_ascii(mark) { return none }
    rest = trim_invisible(rest[mark.size..])
  }

  if not rest.is_empty() and rest.bytes.all(byte => byte.is_digit()) { rest } else { none }
}

// A line break that `lines` doesn't split at would join two rows, or hide one in a comment.
fn has_inner_break(line: Str) -> Bool {
  unicode.trim(line).chars
    .any(c => c is '\r' | '\u{b}' | '\u{c}' | '\u{85}' | '\u{2028}' | '\u{2029}')
}

fn check_line_ends(lines: [Str]) {
  if lines.find_where(has_inner_break) is some(index) { fail BadGrid.bad_line_end(index + 1) }
}

// Groups the rows into levels, and notes where each label stands among them. Blank lines separate
// the levels. A line that only holds a comment doesn't.
fn find_levels_and_labels(lines: [Str]) -> (List<List<Row>>, List<Label>) {
  var levels = List<List<Row>>(), level = List<Row>(), labels = List<Label>(), rows_before = 0
  for index, line in lines {
    (blocks, comment) = line.cut_text("//")

    // Labels come first, since `is_blank` doesn't know every mark that may stand before one.
    if label_digits(line) is some(digits) {
      labels.push(Label { line: index + 1, z: digits.parse_digits(10), rows_before })
    } else if not blocks.is_blank() {
      level.push(Row { line: index + 1, text: blocks })
      rows_before += 1
    } else if comment is none and not level.is_empty() {
      levels.push(replace(edit level, []))
    }
  }

  if not level.is_empty() { levels.push(level) }
  (levels, labels)
}

// This counts on every level having `shape.y` rows.
fn check_labels(labels: [Label], shape: Shape) {
  // Labels pass just if each stands before the first cell of the level that it names.
  claim succeeds == every label in labels {
    label.z is some(z)
      and 1 <= z <= shape.z
      and shape.place(Position { x: 1, y: 1, z }) == label.rows_before * shape.x
  }

  if labels.first_where(label => label.rows_before % shape.y != 0) is some(inside) {
    fail BadGrid.label_inside_level(inside.line)
  }

  for label in labels {
    real_z = shape.z - label.rows_before / shape.y
    if real_z < 1 { fail BadGrid.label_without_level(label.line) }
    if label.z != real_z { fail BadGrid.wrong_label(label.line, real_z) }
  }
}

pub fn parse(text: Str) -> Grid {
  // Some Windows tools begin a file with a byte-order mark. A label skips it, but on any other
  // first line it would be read as a block, or as part of one.
  lines = text.trim_prefix("\u{feff}").lines()
  check_line_ends(lines)
  (levels, labels) = find_levels_and_labels(lines)
  top = levels.first() else fail BadGrid.empty
  shape = Shape { x: top[0].text.words().count(), y: top.size, z: levels.size }
  var cells = List<Ground>()
  for level in levels {
    if level.size != shape.y {
      fail BadGrid.uneven_level(level[0].line, level.size, shape.y)
    }

    for row in level {
      words = row.text.words().list()
      if words.size != shape.x { fail BadGrid.uneven_row(row.line, words.size, shape.x) }
      for word in words { cells.push(parse_block(word, row.line)) }
    }
  }

  check_labels(labels, shape)
  Grid { shape, cells }
}
