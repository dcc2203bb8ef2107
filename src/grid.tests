fn ore(grade: Grade) -> Ground { :broken(Rock { kind: :ore, grade }) }

test "levels are listed from the top, rows by y and blocks by x" {
  grid = parse("1 2 3\n4 5 6\n\n7 8 9\n10 11 12\n")
  expect grid.shape == Shape { x: 3, y: 2, z: 2 }
  expect grid.at(Position { x: 1, y: 1, z: 2 }) == ore(1)
  expect grid.at(Position { x: 3, y: 1, z: 1 }) == ore(9)
  expect grid.at(Position { x: 2, y: 2, z: 1 }) == ore(11)
}

test "each kind of block" {
  expect parse("# w w4.5 62.25 0.01 100").cells == [
    :solid,
    :broken(Rock { kind: :waste, grade: 0 }),
    :broken(Rock { kind: :waste, grade: 4.5 }),
    ore(62.25),
    ore(0.01),
    ore(100),
  ]
}

test "comments, spacing and Windows files don't change the grid" {
  expect parse("\u{feff}// top\r\n\r\n 1\t2 // y=1\r\n// between\r\n3  4\r\n \r\n\r\n5 6\r\n7 8")
    == parse("1 2\n3 4\n\n5 6\n7 8\n")
}

type Few = Int where 1 <= it <= 3

// A grid whose blocks count up from 1, with `ending` after each row and `gap` after each level.
fn numbered_file(shape: Shape, ending: Str, gap: Str) -> Text {
  var text = ""
  for row in 0..shape.y * shape.z {
    text.add(List.filled_by(shape.x, i => "{row * shape.x + i + 1}").join(" ") + ending)
    if (row + 1) % shape.y == 0 { text.add(gap) }
  }

  text
}

// Unicode's line breaks, apart from LF.
const stray_breaks: List<Text> = ["\r", "\u{b}", "\u{c}", "\u{85}", "\u{2028}", "\u{2029}"]

test "however its lines end, a grid is read as it was written, or refused" (
  x: Few,
  y: Few,
  z: Few,
) {
  // Some programs write CR CR LF on Windows.
  line_break = each(["\n", "\r\n", "\r\r\n"] + stray_breaks)
  shape = Shape { x, y, z }
  text = numbered_file(shape, "{each("", " // note")}{line_break}", line_break) + each("", "\n")
  grid = parse(text) catch _ {
    expect not line_break.ends_with("\n")
    return
  }

  expect grid
    == Grid { shape, cells: List.filled_by(x * y * z, i => ore(Percent.units(100 * (i + 1)))) }
}

test "a word that isn't a block is refused" {
  word = each("ore", "-1", "100.01", "w101", "ww", "##", "1.234", "6,5", "99999999999999999999")
  expect parse("w w\nw {word}") fails BadGrid.bad_block(2, word)
}

test "however zero is written, it's a grade for waste and not for ore" {
  zero = "{each("", "+", "-")}{each("0", "00", "0.", ".0", "0.00", "0.000")}{each("", "e2", "E-9")}"
  expect parse("w{zero}") == parse("w")
  expect reading("w w\n0.01 {zero}")
    == :refused("line 2: \"{zero}\" is ore with no iron: write w for barren waste")
}

test "every other bare grade is ore, however poor" {
  for units in 1..=10_000 {
    grade = Percent.units(units)
    expect parse("{grade}").cells == [ore(grade)]
  }
}

test "a grid has to be a box" {
  expect parse(each("", "\n \n", "// nothing")) fails BadGrid.empty
  expect parse("w w\nw\n") fails BadGrid.uneven_row(2, 1, 2)
  expect parse("w\n\nw w\n") fails BadGrid.uneven_row(3, 2, 1)
  expect parse("w\nw\n\nw\n") fails BadGrid.uneven_level(4, 1, 2)
}

test "a damaged file is refused, or fills its box" (position: u8, replacement: Text) {
  valid = "# w\nw4 62.5 // note\n\n1 2\n3 4\n"
  at = Int(position) % valid.size
  grid = parse("{valid[..at]}{replacement}{valid[at + 1..]}") catch _ { return }
  expect grid.cells.size == grid.shape.x * grid.shape.y * grid.shape.z
}

type Line = row | blank | comment | label(Height)
type Height = Int where 0 <= it <= 4

// How the labels are written. The gap goes wherever a label may have spaces.
data Spelling { letter: Text = "z", gap: Text = " " }

fn Spelling.label(self, z: Int) -> Text { "{@gap}//{@gap}{@letter}{@gap}={@gap}{z}{@gap}" }

// Each row is one block, whose grade is its line's number, so that it can be found in the grid.
fn file_of(lines: [Line], ending: Str, spelling: Spelling = Spelling {}) -> Text {
  var text = ""
  for index, line in lines {
    match line {
      :row => text.add("{index + 1}")
      :blank => {}
      :comment => text.add("// note")
      :label(z) => text.add(spelling.label(z))
    }

    text.add(ending)
  }

  text
}

// Where the simulation would find the first row after this line.
fn next_row(grid: Grid, lines: [Line], index: Size) -> Position? {
  line_number = index + 1 + try lines[index..].find(:row)
  for z in 1..=grid.shape.z {
    for y in 1..=grid.shape.y {
      at = Position { x: 1, y, z }
      if grid.at(at) == ore(Percent.units(100 * line_number)) { return at }
    }
  }

  panic("every row is in the grid")
}

type Reading = accepted(Grid) | refused(Text)

fn reading(text: Str) -> Reading {
  :accepted(parse(text) catch e { return :refused(e.message()) })
}

// Reads the file without its labels, and then holds each label against that grid.
fn expected_reading(lines: [Line]) -> Reading {
  unlabeled = lines.map(line => if line is :label(_) { Line.comment } else { line })
  plain = reading(file_of(unlabeled, "\n"))
  :accepted(grid) = plain else return plain
  var inside = List<Text>(), wrong = List<Text>()
  for index, line in lines {
    :label(z) = line else continue
    start = "line {index + 1}:"
    match next_row(grid, lines, index) {
      none => wrong.push("{start} no level follows this label")
      some(at) if at.y != 1 =>
        inside.push("{start} this label is inside a level: levels need a blank line between them")
      some(at) if at.z != z => wrong.push(
        "{start} this label's level is really z={at.z}: levels are listed from the top down"
      )
      some(_) => {}
    }
  }

  if (inside + wrong).first() is some(message) { :refused(message) } else { plain }
}

test "in every short file, labels are true and change nothing, or the first at fault is named" {
  kinds: List<Line> = [:row, :blank, :comment, :label(1), :label(2)]
  for size in 0..=6 {
    for number in 0..kinds.size.pow(size) {
      lines = List.filled_by(size, i => kinds[number / kinds.size.pow(i) % kinds.size])
      expect reading(file_of(lines, "\n")) == expected_reading(lines)
    }
  }
}

type Slip = insert(at: u8, Line) | remove(at: u8) | swap(a: u8, b: u8)
type Slips = List<Slip> where it.size <= 4

test "no slip in a labeled grid leaves a false label unnoticed" (y: Few, z: Few, slips: Slips) {
  var lines = List<Line>()
  for level in reverse 1..=z {
    lines += [Line.label(level)] + List.filled(y, Line.row) + [Line.blank]
  }

  for slip in slips {
    match slip {
      :insert(at, line) => lines.insert(at % (lines.size + 1), line)
      _ if lines.is_empty() => {}
      :remove(at) => lines.remove(at % lines.size)
      :swap(a, b) => lines.swap(a % lines.size, b % lines.size)
    }
  }

  spelling = Spelling {
    letter: each("z", "Z"),
    gap: each("", " ", "\u{feff}", "\u{200e} \u{a0}\u{200b}"),
  }

  expect reading(file_of(lines, each("\n", "\r\n", "\r\r\n"), spelling)) == expected_reading(lines)
}

test "a label may have spaces, tabs and leading zeros" {
  gap = each("", " ", "\t", " \t ")
  start = "{each("", "\u{feff}")}{gap}//{gap}z{gap}={gap}{"0".repeat(each(0, 1, 30))}"
  expect parse("{start}1{gap}\nw") == parse("w")
  expect reading("{start}{each("0", "2", "10", "18446744073709551617")}{gap}\nw")
    == :refused("line 1: this label's level is really z=1: levels are listed from the top down")
}

test "no space or invisible mark hides a label, or makes a row of it" {
  property = each("White_Space", "Default_Ignorable_Code_Point", "Format", "Control")
  ranges = unicode.property_ranges(property) else panic("Unicode has that property")
  for range in ranges.chunks(2) {
    for code in range[0]..=range[1] {
      mark = Char.of(u32(code)) else panic("none of these is a surrogate")
      if mark == '\n' or stray_breaks.has("{mark}") { continue }
      spelling = Spelling { gap: "{mark}" }
      expect reading("w\n\n{spelling.label(1)}\nw") == reading("w\n\nw")
      expect parse("w\n\n{spelling.label(2)}\nw") fails BadGrid.wrong_label(3, 1)
    }
  }
}

test "a stray line break is refused inside a label, and doesn't hide one that it's beside" {
  mark = each(stray_breaks)
  expect parse("//{mark}z=1\nw") fails BadGrid.bad_line_end(1)
  expect parse("{mark}// z=2{mark}\nw") fails BadGrid.wrong_label(1, 1)
}

test "anything else is an ordinary comment" {
  comment = each(
    "z=3 is the old haulage level",
    "level z=3",
    "z=3 // top",
    "/ z=3",
    "y=3",
    "z 3",
    "z=",
    "z==3",
    "z=-3",
    "z=+3",
    "z=3.0",
    "z=3 3",
    "z=٣",
    "z=3\u{200b}3",
  )
  expect parse("//{comment}\nw\n//{comment}\nw // z=3\n//{comment}") == parse("w\nw")
}

test "any other mistake in a grid is reported before a wrong label" {
  expect parse("// z=9\n") fails BadGrid.empty
  expect parse("// z=9\nw\n// z=8\nw\rw\n") fails BadGrid.bad_line_end(4)
  expect parse("// z=9\nw\n// z=8\nore\n") fails BadGrid.bad_block(4, "ore")
  expect parse("// z=9\nw\n// z=8\n0\n") fails BadGrid.barren_ore(4, "0")
  expect parse("// z=9\nw\n// z=8\nw w\n") fails BadGrid.uneven_row(4, 2, 1)
  expect parse("// z=9\nw\n// z=8\nw\n\nw\n") fails BadGrid.uneven_level(6, 1, 2)
}
