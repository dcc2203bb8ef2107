// The terms that the cave's claims are written in. They share only `Shape.has` with the code that
// moves blocks, so that a slip anywhere else can't change both.
part of cave

spec fn times_drawn(buckets: [List<BlockId>], id: BlockId) -> Int {
  buckets.sum(bucket => bucket.count_of(id))
}

pub spec fn same_solids(before: [Cell], after: [Cell]) -> Bool {
  before.size == after.size and every i, cell in before { (cell is :solid) == (after[i] is :solid) }
}

pub spec fn only_waste_from(first: Int, rocks: [Rock]) -> Bool {
  every id, rock in rocks {
    if id >= first { rock.kind is :waste and rock.grade == 0 }
  }
}

// What's at a position. Anywhere outside the grid counts as solid.
pub spec fn cell_at(cells: [Cell], shape: Shape, at: Position) -> Cell {
  if shape.has(at) { cells.get(shape.place(at)) else :solid } else { :solid }
}

// A way down goes one level, and at most one cell sideways, through a cell that isn't solid.
spec fn is_way_down(cells: [Cell], shape: Shape, from: Position, to: Position) -> Bool {
  from.z == to.z + 1
    and (from.x - to.x).abs() + (from.y - to.y).abs() <= 1
    and (cell_at(cells, shape, Position { ..to, z: from.z }) is not :solid
      or cell_at(cells, shape, Position { ..from, z: to.z }) is not :solid)
}

// Without spread, blocks only take the straight way down.
spec fn feeds(cells: [Cell], shape: Shape, spread: Int, from: Position, to: Position) -> Bool {
  is_way_down(cells, shape, from, to) and (spread > 0 or (from.x == to.x and from.y == to.y))
}

spec fn nothing_can_fall(cells: [Cell], shape: Shape, spread: Int, to: Position) -> Bool {
  every from: Position {
    if feeds(cells, shape, spread, from, to) { cell_at(cells, shape, from) is not :block(_) }
  }
}

// Every void is trapped below the top level, apart from one that may still be `rising`. They'll
// still be trapped once that one has been filled.
spec fn is_settled(cells: [Cell], shape: Shape, spread: Int, rising: Position?) -> Bool {
  every at: Position {
    if cell_at(cells, shape, at) is :void and rising != at {
      at.z < shape.z
        and nothing_can_fall(cells, shape, spread, at)
        and not (rising is some(from) and feeds(cells, shape, spread, from, at))
    }
  }
}

spec fn has_fallen(before: [Cell], shape: Shape, block: Cell, to: Position) -> Bool {
  any from: Position {
    cell_at(before, shape, from) == block and is_way_down(before, shape, from, to)
  }
}

// Each block is where it was, or one way down from there.
spec fn only_fell(before: [Cell], after: [Cell], shape: Shape) -> Bool {
  every at: Position {
    cell = cell_at(after, shape, at)
    cell is :void or cell == cell_at(before, shape, at) or has_fallen(before, shape, cell, at)
  }
}

spec fn share_a_face(a: Position, b: Position) -> Bool {
  (a.x - b.x).abs() + (a.y - b.y).abs() + (a.z - b.z).abs() == 1
}

// There's no way into or out of these positions, except through solid rock.
pub spec fn is_walled_off(cells: [Cell], shape: Shape, region: [Position]) -> Bool {
  every inside: Position {
    every outside: Position {
      if region.has(inside) and not region.has(outside) and share_a_face(inside, outside) {
        cell_at(cells, shape, inside) is :solid or cell_at(cells, shape, outside) is :solid
      }
    }
  }
}

pub spec fn is_undisturbed(
  before: [Cell],
  after: [Cell],
  shape: Shape,
  region: [Position],
) -> Bool {
  every at in region { cell_at(after, shape, at) == cell_at(before, shape, at) }
}

// Nothing has changed anywhere that solid rock walls off from `point`.
spec fn walls_hold(before: [Cell], after: [Cell], shape: Shape, point: Position) -> Bool {
  every region: List<Position> {
    if is_walled_off(before, shape, region) and not region.has(point) {
      is_undisturbed(before, after, shape, region)
    }
  }
}

// No solid rock walls `end` off from `start`.
spec fn is_reachable(cells: [Cell], shape: Shape, start: Position, end: Position) -> Bool {
  every region: List<Position> {
    if is_walled_off(cells, shape, region) and region.has(end) { region.has(start) }
  }
}

proof fn same_walls(before: [Cell], after: [Cell], shape: Shape) {
  require same_solids(before, after)
  claim every region: List<Position> {
    if is_walled_off(before, shape, region) { is_walled_off(after, shape, region) }
  }
}

proof fn no_way_through_a_wall(cells: [Cell], shape: Shape, from: Position, to: Position) {
  require is_way_down(cells, shape, from, to)
  require cell_at(cells, shape, from) is not :solid and cell_at(cells, shape, to) is not :solid
  claim is_reachable(cells, shape, to, from)
}
