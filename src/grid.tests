fn ore(grade: Grade) -> Ground { :broken(Rock { kind: :ore, grade }) }

test "levels are listed from the top, rows by y and blocks by x" {
  grid = parse("1 2 3\n4 5 6\n\n7 8 9\n10 11 12\n")
  expect grid.shape == Shape { x: 3, y: 2, z: 2 }
  expect grid.at(Position { x: 1, y: 1, z: 2 }) == ore(1)
  expect grid.at(Position { x: 3, y: 1, z: 1 }) == ore(9)
  expect grid.at(Position { x: 2, y: 2, z: 1 }) == ore(11)
}

test "each kind of block" {
  expect parse("# w w4.5 62.25 0 100").cells == [
    :solid,
    :broken(Rock { kind: :waste, grade: 0 }),
    :broken(Rock { kind: :waste, grade: 4.5 }),
    ore(62.25),
    ore(0),
    ore(100),
  ]
}

test "comments, spacing and Windows files don't change the grid" {
  expect parse("\u{feff}// top\r\n\r\n 1\t2 // y=1\r\n// between\r\n3  4\r\n \r\n\r\n5 6\r\n7 8")
    == parse("1 2\n3 4\n\n5 6\n7 8\n")
}

type Few = Int where 1 <= it <= 3

// A grid whose blocks count up from 0, with `ending` after each row and `gap` after each level.
fn numbered_file(shape: Shape, ending: Str, gap: Str) -> Text {
  var text = ""
  for row in 0..shape.y * shape.z {
    text.add(List.filled_by(shape.x, i => "{row * shape.x + i}").join(" ") + ending)
    if (row + 1) % shape.y == 0 { text.add(gap) }
  }

  text
}

test "however its lines end, a grid is read as it was written, or refused" (
  x: Few,
  y: Few,
  z: Few,
) {
  // These are Unicode's line breaks, and the CR CR LF that some programs write on Windows.
  line_break =
    each("\n", "\r\n", "\r\r\n", "\r", "\u{b}", "\u{c}", "\u{85}", "\u{2028}", "\u{2029}")
  shape = Shape { x, y, z }
  text = numbered_file(shape, "{each("", " // note")}{line_break}", line_break) + each("", "\n")
  grid = parse(text) catch _ {
    expect not line_break.ends_with("\n")
    return
  }

  expect grid == Grid { shape, cells: List.filled_by(x * y * z, i => ore(Percent.units(100 * i))) }
}

test "a word that isn't a block is refused" {
  word = each("ore", "-1", "100.01", "w101", "ww", "##", "1.234", "6,5", "99999999999999999999")
  expect parse("w w\nw {word}") fails BadGrid.bad_block(2, word)
}

test "a grid has to be a box" {
  expect parse(each("", "\n \n", "// nothing")) fails BadGrid.empty
  expect parse("w w\nw\n") fails BadGrid.uneven_row(2, 1, 2)
  expect parse("w\n\nw w\n") fails BadGrid.uneven_row(3, 2, 1)
  expect parse("w\nw\n\nw\n") fails BadGrid.uneven_level(4, 1, 2)
}

test "a damaged file is refused, or fills its box" (position: u8, replacement: Text) {
  valid = "# w\nw4 62.5 // note\n\n1 2\n3 4\n"
  at = Int(position) % valid.size
  grid = parse("{valid[..at]}{replacement}{valid[at + 1..]}") catch _ { return }
  expect grid.cells.size == grid.shape.x * grid.shape.y * grid.shape.z
}
