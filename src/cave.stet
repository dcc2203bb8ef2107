// The broken rock in motion. Taking a block leaves a void, which wanders upward as blocks fall into
// it, until it's trapped under solid rock or reaches the top and lets in waste.
part cave_terms

import random { Rng }
import ./grid { Grid, Position, Shape }
import ./rock { Rock, barren_waste }

// The chance, in percent, that a void steps sideways as it rises through a level of open rock. It's
// below 100 so that a block over a void can always fall.
pub type Spread = Int where 0 <= it <= 99

// A block's position in `Cave.rocks`.
pub type BlockId = Size

pub type Cell = solid | void | block(BlockId)

pub type Cave {
  pub readonly shape: Shape,
  pub readonly cells: List<Cell>,
  // What each block is made of: first those of the grid, and then the waste that has sunk in.
  pub readonly rocks: List<Rock>,
  pub readonly buckets: List<List<BlockId>>,
  // Where each bucket was scooped.
  pub readonly mouths: ProofOnly<List<Position>> = proof_only([]),
  pub readonly spread: Spread,
}
  // Every block is either in the grid or in exactly one bucket, and no others are in either.
  claim every id: BlockId {
    @cells.count_of(:block(id)) + times_drawn(@buckets, id) == Int(id < @rocks.size)
  }
  // No block is left hanging where it could fall, so a point that's empty has really run dry.
  claim is_settled(@cells, @shape, @spread, none)
  // Solid rock never moves, and no block changes what it's made of.
  claim every method {
    same_solids(old @cells, @cells) and (old @rocks).is_prefix_of(@rocks)
  }
  claim every method { @shape == old @shape and @spread == old @spread }
  // All that sinks in is barren waste.
  claim every method { only_waste_from(old @rocks.size, @rocks) }

pub fn Cave.new(grid: Grid, spread: Spread) -> Cave {
  // The cave starts as the planner drew it.
  claim result.buckets.is_empty() and result.cells.size == grid.cells.size
  claim result.shape == grid.shape and result.spread == spread and result.mouths.is_empty()
  claim result.rocks.count(rock => rock.kind is :ore) == grid.ore_blocks()
  claim every i, ground in grid.cells {
    match ground {
      :solid => result.cells[i] is :solid
      :broken(rock) => result.cells[i] is :block(id) and result.rocks.get(id) == rock
    }
  }

  var cells = List<Cell>(), rocks = List<Rock>()
  for ground in grid.cells {
    cells.push(match ground {
      :solid => :solid
      :broken(rock) => new_block(edit rocks, rock)
    })
  }

  Cave { shape: grid.shape, cells, rocks, buckets: [], spread }
}

fn new_block(edit rocks: List<Rock>, rock: Rock) -> Cell {
  rocks.push(rock)
  :block(rocks.size - 1)
}

pub fn Cave.at(self, position: Position) -> Cell { @cells[@shape.index(position)] }

// Fills a new bucket from one cell, a block at a time, and returns what's in it. The bucket is
// short if nothing more falls into that cell.
pub fn Cave.scoop(edit self, point: Position, capacity: Size, edit rng: Rng) -> List<Rock> {
  claim @buckets.size == old @buckets.size + 1 and (old @buckets).is_prefix_of(@buckets)
  claim @mouths == old @mouths + [point]
  claim result.size <= capacity
  claim @buckets[@buckets.size - 1].all(id => id < @rocks.size)
  claim result == @buckets[@buckets.size - 1].map(id => @rocks[id])

  // A bucket starts with the block at its point, and is never short while there's one left there.
  claim if capacity > 0 and cell_at(old @cells, @shape, point) is :block(id) {
    @buckets[@buckets.size - 1].first() == id
  }

  claim result.size == capacity or cell_at(@cells, @shape, point) is not :block(_)

  // No block passes through solid rock.
  claim walls_hold(old @cells, @cells, @shape, point)

  mouth = @shape.index(point)
  var bucket = List<BlockId>()
  while bucket.size < capacity and @cells[mouth] is :block(id) {
    invariant every other: BlockId {
      @cells.count_of(:block(other)) + times_drawn(@buckets, other) + bucket.count_of(other)
        == Int(other < @rocks.size)
    }

    invariant same_solids(old @cells, @cells) and walls_hold(old @cells, @cells, @shape, point)
    invariant cell_at(old @cells, @shape, point)
      == if bucket.is_empty() { cell_at(@cells, @shape, point) } else { :block(bucket[0]) }
    invariant is_settled(@cells, @shape, @spread, none)

    bucket.push(id)
    @cells[mouth] = :void
    proof same_walls(old @cells, @cells, @shape)
    end = raise_void(edit @cells, @shape, point, @spread, edit rng)
    if end.z == @shape.z {
      @cells[@shape.index(end)] = new_block(edit @rocks, barren_waste)
    }
  }

  contents = bucket.map(id => @rocks[id])
  @buckets.push(bucket)
  @mouths = proof_only(@mouths + [point])
  contents
}

// Lets blocks fall into the void at `start` until none can, and returns where the void is then.
fn raise_void(
  edit cells: [Cell],
  shape: Shape,
  start: Position,
  spread: Spread,
  edit rng: Rng,
) -> Position {
  require cells[shape.index(start)] is :void
  proved require is_settled(cells, shape, spread, start)
  claim is_permutation(cells, old cells) and same_solids(old cells, cells)
  claim shape.has(result) and cells[shape.index(result)] is :void
  claim only_fell(old cells, cells, shape)
  claim walls_hold(old cells, cells, shape, start) and is_reachable(old cells, shape, start, result)
  claim is_settled(cells, shape, spread, result) and nothing_can_fall(cells, shape, spread, result)

  var void = start
  while choose_faller(cells, shape, void, spread, edit rng) is some(faller) {
    invariant shape.has(void) and cells[shape.index(void)] is :void
    invariant same_solids(old cells, cells) and only_fell(old cells, cells, shape)
    invariant every at: Position {
      if at.z > void.z { cell_at(cells, shape, at) == cell_at(old cells, shape, at) }
    }

    invariant is_reachable(old cells, shape, start, void)
    invariant is_settled(cells, shape, spread, void)

    proof no_way_through_a_wall(old cells, shape, faller, void)
    cells.swap(shape.index(void), shape.index(faller))
    void = faller
  }

  void
}

// Where a block can fall from, on the level above a void: straight over it, or over a neighbor.
const offsets = [(0, 0), (-1, 0), (1, 0), (0, -1), (0, 1)]

fn choose_faller(
  cells: [Cell],
  shape: Shape,
  void: Position,
  spread: Spread,
  edit rng: Rng,
) -> Position? {
  claim if result is some(faller) {
    shape.has(faller)
      and cells[shape.index(faller)] is :block(_)
      and is_way_down(cells, shape, faller, void)
  }

  claim if result is none { nothing_can_fall(cells, shape, spread, void) }

  var weights = [0; 5]
  for i, offset in offsets {
    if can_fall(cells, shape, from: above(void, offset), to: void) {
      weights[i] = if offset == (0, 0) { 4 * (100 - spread) } else { spread }
    }
  }

  total = weights.sum()
  if total == 0 { return none }
  var roll = rng.below(total)
  for i, weight in weights {
    if roll < weight { return above(void, offsets[i]) }
    roll -= weight
  }

  panic("the roll is below the sum of the weights")
}

fn above(void: Position, offset: (Int, Int)) -> Position {
  Position { x: void.x + offset.0, y: void.y + offset.1, z: void.z + 1 }
}

// A block can't squeeze between two solid cells that meet at an edge, or a sloping wall one block
// thick would leak.
fn can_fall(cells: [Cell], shape: Shape, from: Position, to: Position) -> Bool {
  if not shape.has(from) or cells[shape.index(from)] is not :block(_) { return false }
  over_void = cells[shape.index(Position { ..to, z: from.z })]
  under_block = cells[shape.index(Position { ..from, z: to.z })]
  over_void is not :solid or under_block is not :solid
}
