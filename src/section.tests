import ./dispatch { Rule }
import ./grid
import ./plan { Site }
import ./simulation

// The command refuses such a section before it draws anything.
type BadSection {}

// Draws one column dry, from the grid's first corner, and pictures what's left.
fn picture(blocks: Str, section: Str) -> List<Text> {
  site = Site { name: "A", x: 1, y: 1, z: 1, travel_seconds: 1 }
  plan = Plan { points: [site], cutoff: 30, spread: 0 }
  outcomes = Rule.all.map(rule => simulation.run(grid.parse(blocks), plan, rule, 1))
  chosen = Section.read(section) else fail BadSection {}
  if not chosen.is_within(outcomes[0].cave.shape) { fail BadSection {} }
  chosen.draw(outcomes, plan).lines().map(line => "{line.trim_end()}")
}

const two_rows = "# w 60\n60 # w\n\n60 60 #\nw w 60\n\n60 # w\n60 60 60"

test "a section at y has x across it and z up its side" {
  expect picture(two_rows, "y=1") == [
    "Cross section at y=1",
    "z  Even: 2 stranded  Richest: 2 stranded",
    "3  #·█               #·█",
    "2   █#                █#",
    "1  ▲#·               ▲#·",
    "x  1                 1",
  ]
}

test "a section at x has y across it" {
  expect picture(two_rows, "x=3")[1..] == [
    "z  Even: 3 stranded  Richest: 3 stranded",
    "3  █·                █·",
    "2  #█                #█",
    "1  ·█                ·█",
    "y  1                 1",
  ]
}

test "a section at z is laid out like a level of the file" {
  expect picture(two_rows, "z=3")[1..] == [
    "y  Even: 2 stranded  Richest: 2 stranded",
    "1  #·█               #·█",
    "2  █#·               █#·",
    "x  1                 1",
  ]
}

test "wide pictures go one below the other" {
  lines = picture("w ".repeat(46), "y=1")
  expect lines[1] == "z  Even: 0 stranded" and lines[4] == "z  Richest: 0 stranded"
}

test "a section has to pass through the grid" {
  expect picture(two_rows, each("x=0", "x=4", "y=0", "y=3", "z=0", "z=4")) fails BadSection {}
}

expect ruler(16) == "1   5    10   15"
expect Section.read(each("", "y", "y=", "w=1", "y=1.5")) is none
