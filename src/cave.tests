import ./grid

fn cave_of(text: Str, spread: Spread) -> Cave { Cave.new(grid.parse(text), spread) }

fn grades(rocks: [Rock]) -> List<Int> { rocks.map(rock => rock.grade.to_int(:down)) }

fn bottom(x: Int, y: Int = 1) -> Position { Position { x, y, z: 1 } }

test "a column comes out from the bottom, and then waste follows it" {
  var cave = cave_of("30\n\n20\n\n10", 50), rng = random.new(1)
  expect grades(cave.scoop(bottom(1), 2, edit rng)) == [10, 20]
  expect cave.scoop(bottom(1), 3, edit rng)
    == [Rock { kind: :ore, grade: 30 }, barren_waste, barren_waste]
}

test "under a solid roof a point runs dry" {
  var cave = cave_of("#\n\n20\n\n10", 50), rng = random.new(1)
  expect grades(cave.scoop(bottom(1), 3, edit rng)) == [10, 20]
  expect cave.scoop(bottom(1), 3, edit rng).is_empty()
  expect cave.cells == [:solid, :void, :void]
}

test "blocks slide in under an overhang, unless there's no spread" {
  overhang = "# #\n\n# 30\n\n10 20"
  var cave = cave_of(overhang, 1), rng = random.new(1)
  expect grades(cave.scoop(bottom(1), 9, edit rng)) == [10, 30]
  cave = cave_of(overhang, 0)
  expect grades(cave.scoop(bottom(1), 9, edit rng)) == [10]
}

test "a sloping wall one block thick doesn't leak" {
  var cave = cave_of(each("# 60\n\n10 #", "#\n60\n\n10\n#"), 99), rng = random.new(1)
  expect grades(cave.scoop(bottom(1), 9, edit rng)) == [10]
}

test "a void steps sideways as often as the spread says, and equally in each direction" {
  spread: Spread = each(10, 40, 99)
  start = cave_of("w 1 w\n2 3 4\nw 5 w\n\nw w w\nw w w\nw w w", spread)
  var counts = [0; 6], rng = random.new(7)
  for _ in 0..10_000 {
    var cave = copy start
    counts[grades(cave.scoop(bottom(2, 2), 2, edit rng))[1]] += 1
  }

  // 200 is at least four standard deviations of any count.
  side = 100 * spread / 4
  for grade, expected in [0, side, side, 100 * (100 - spread), side, side] {
    expect (counts[grade] - expected).abs() <= 200
  }

  expect counts[0] == 0
}

type Coordinate = Int where 1 <= it <= 4
data Spot { x: Coordinate, y: Coordinate, z: Coordinate }

fn Spot.position(self) -> Position { Position { x: @x, y: @y, z: @z } }

fn every_position() -> List<Position> {
  List.filled_by(64, i => Position { x: 1 + i % 4, y: 1 + i / 4 % 4, z: 1 + i / 16 })
}

fn random_cave(spread: Spread, edit rng: Rng) -> Cave {
  solids = rng.below(7)
  cells = List.filled_by(64, _ => {
    if rng.below(10) < solids { grid.Ground.solid } else { :broken(Rock { kind: :ore, grade: 60 }) }
  })

  Cave.new(Grid { shape: Shape { x: 4, y: 4, z: 4 }, cells }, spread)
}

// The cells that can be reached from `start` through faces, without crossing solid rock.
fn chamber(cave: Cave, start: Position) -> List<Position> {
  var found: List<Position> = [start], next = 0
  while next < found.size {
    from = found[next]
    next += 1
    for to in every_position() {
      distance = (to.x - from.x).abs() + (to.y - from.y).abs() + (to.z - from.z).abs()
      if distance == 1 and cave.at(to) is not :solid { found.push_unique(to) }
    }
  }

  found
}

test "a scoop only disturbs its own chamber, and leaves no block over a void" (
  seed: u32,
  spread: Spread,
  spots: [Spot; 6],
) {
  var rng = random.new(seed), cave = random_cave(spread, edit rng)
  for spot in spots {
    before = copy cave
    _ = cave.scoop(spot.position(), 3, edit rng)
    reachable = chamber(before, spot.position())
    for at in every_position() {
      expect reachable.has(at) or cave.at(at) == before.at(at)
      if cave.at(at) is :void {
        expect at.z < 4 and cave.at(Position { ..at, z: at.z + 1 }) is not :block(_)
      }
    }
  }
}

test "a bucket fills a block at a time, and each lets a block drop by one level at most" (
  seed: u32,
  spread: Spread,
  spot: Spot,
) {
  var cave_rng = random.new(seed), cave = random_cave(spread, edit cave_rng)
  var at_once = copy cave, rng = copy cave_rng
  _ = at_once.scoop(spot.position(), 12, edit cave_rng)
  for _ in 0..12 {
    before = copy cave
    _ = cave.scoop(spot.position(), 1, edit rng)
    for to in every_position() {
      if cave.at(to) is :void or cave.at(to) == before.at(to) { continue }
      if every_position().first_where(at => before.at(at) == cave.at(to)) is some(from) {
        expect from.z == to.z + 1 and (to.x - from.x).abs() + (to.y - from.y).abs() <= 1
      } else {
        expect to.z == 4 and cave.at(to) is :block(id) and cave.rocks[id] == barren_waste
      }
    }
  }

  expect at_once.cells == cave.cells
  expect at_once.buckets[0] == cave.buckets.flat_map(bucket => bucket)
}
