// Works a cave under one dispatch rule. The fleet says where each bucket is scooped, and the cave
// says what's in it.
import random
import ./cave { BlockId, Cave, Cell }
import ./dispatch { Rule }
import ./fleet {
  Draw, Fleet, Span, are_even, follow_plan, have_even_counts, is_within_span, keeps_to_names,
  open_in_order,
}
import ./grid { Grid, Position }
import ./plan { Plan }
import ./point { Point }
import ./rock { Assay, Rock }

// `draws` and `assays` are in the order of the cave's buckets, and `seconds` is when the last
// loader got back.
pub data Outcome {
  rule: Rule,
  cave: Cave,
  points: List<Point>,
  spans: List<Span>,
  draws: List<Draw>,
  assays: ProofOnly<List<Assay>>,
  seconds: Int,
}

spec fn has_solids_of(cells: [Cell], grid: Grid) -> Bool {
  cells.size == grid.cells.size
    and every i, ground in grid.cells { (cells[i] is :solid) == (ground is :solid) }
}

spec fn are_at_their_sites(draws: [Draw], mouths: [Position], plan: Plan) -> Bool {
  draws.size == mouths.size and every i, mouth in mouths {
    plan.points.get(draws[i].point) is some(site)
      and (mouth.x, mouth.y, mouth.z) == (site.x, site.y, site.z)
  }
}

spec fn is_assay_of(assay: Assay, bucket: [BlockId], rocks: [Rock]) -> Bool {
  bucket.all(id => id < rocks.size)
    and assay.blocks == bucket.size
    and assay.iron == bucket.sum(id => if id < rocks.size { rocks[id].grade.units } else { 0 })
}

spec fn are_assays_of(assays: [Assay], buckets: [List<BlockId>], rocks: [Rock]) -> Bool {
  assays.size == buckets.size
    and every i, bucket in buckets { is_assay_of(assays[i], bucket, rocks) }
}

// Waste that sinks in later doesn't change what was in a bucket.
proof fn assay_lasts(assay: Assay, bucket: [BlockId], rocks: [Rock], later: [Rock]) {
  claim if rocks.is_prefix_of(later) and is_assay_of(assay, bucket, rocks) {
    is_assay_of(assay, bucket, later)
  }
}

// The assays of the draws from one point, in order.
spec fn drawn_from(point: Int, draws: [Draw], assays: [Assay]) -> [Assay] {
  draw = draws.last() else return []
  assay = assays.last() else return []
  earlier = drawn_from(point, draws[..draws.size - 1], assays[..assays.size - 1])
  if draw.point == point { earlier + [assay] } else { earlier }
}

spec fn are_records_of(points: [Point], draws: [Draw], assays: [Assay]) -> Bool {
  every at, point in points { point.buckets == drawn_from(at, draws, assays) }
}

// These two are only for `replay`, since a claim can't edit a fleet. To a proof, their result is
// none if the call doesn't return.
fn started(plan: Plan, rule: Rule) -> Fleet? { Fleet.new(plan, rule) }

fn told(fleet: Fleet, assay: Assay) -> Fleet? {
  var after = copy fleet
  after.record(assay)
  after
}

// The fleet that comes of being told these assays, with no grid, cave or seed at all.
spec fn replay(plan: Plan, rule: Rule, assays: [Assay]) -> Fleet? {
  last = assays.last() else return started(plan, rule)
  told(try replay(plan, rule, assays[..assays.size - 1]), last)
}

spec fn follow_from_assays(draws: [Draw], assays: [Assay], plan: Plan, rule: Rule) -> Bool {
  draws.size == assays.size and every i, draw in draws {
    replay(plan, rule, assays[..i]) is some(blind) and blind.next == draw
  }
}

// Runs until every point has opened and closed, or the plan's hours are up.
pub fn run(grid: Grid, plan: Plan, rule: Rule, seed: i128) -> Outcome uses nothing {
  // The solid rock at the end is just where the planner's grid has it.
  claim result.cave.shape == grid.shape and has_solids_of(result.cave.cells, grid)

  // No ore is made or lost, so the total that a Tally is checked against is the planner's.
  claim result.cave.rocks.count(each => each.kind is :ore) == grid.ore_blocks()

  // A point's record is of the buckets that were scooped at its cell, in order, and of no others.
  claim are_at_their_sites(result.draws, result.cave.mouths, plan)
  claim result.assays.size == result.draws.size
  claim are_assays_of(result.assays, result.cave.buckets, result.cave.rocks)
  claim are_records_of(result.points, result.draws, result.assays)

  // Dispatch never looks into the rock. Where and when each bucket is scooped follows from the
  // plan, the rule and the assays of the buckets before it, and so does the end of the run.
  claim follow_from_assays(result.draws, result.assays, plan, rule)
  claim replay(plan, rule, result.assays) is some(blind)
    and blind.next is none
    and blind.now == result.seconds
    and blind.points == result.points

  // No loader sets out for a point until all of its `after` points are finished and its delay has
  // passed. A point isn't finished until it has closed and all its loaders are back.
  claim open_in_order(result.spans, plan)
  claim every draw in result.draws { is_within_span(draw, result.spans, plan) }
  claim every at, span in result.spans {
    if span.finished is not none { result.points[at].is_closed() }
  }

  // It goes by the plan and the rule that it was given.
  claim result.rule == rule and result.cave.spread == plan.spread
  claim result.points.size == plan.points.size and follow_plan(result.points, plan)
  claim before Cave.scoop(_, _, capacity, _) { capacity == plan.bucket_blocks }
  claim if rule is :even { have_even_counts(result.points) }
  claim if rule is :even and not plan.has_order() { are_even(result.points) }
  claim if plan.hours is none {
    every point in result.points { point.is_closed() }
  }

  var cave = Cave.new(grid, plan.spread), fleet = Fleet.new(plan, rule), draws = List<Draw>()

  // Each point has its own random numbers, so that it gets the same luck under both rules.
  var rngs = List.filled_by(plan.points.size, at => random.stream(seed, at))
  spec var assays = List<Assay>()
  while fleet.next is some(draw) {
    invariant fleet.plan == plan and fleet.rule == rule and not fleet.has_given_up()
    invariant cave.shape == grid.shape and has_solids_of(cave.cells, grid)
    invariant cave.rocks.count(each => each.kind is :ore) == grid.ore_blocks()
    invariant are_at_their_sites(draws, cave.mouths, plan) and assays.size == draws.size
    invariant are_assays_of(assays, cave.buckets, cave.rocks)
    invariant are_records_of(fleet.points, draws, assays)
    invariant every earlier in draws { fleet.accounts_for(earlier) }
    invariant replay(plan, rule, assays) == fleet
    invariant follow_from_assays(draws, assays, plan, rule)

    spec before = cave
    site = plan.points[draw.point]
    rocks = cave.scoop(site.position(), plan.bucket_blocks, edit rngs[draw.point])
    draws.push(draw)
    assay = rock.assay(rocks)
    fleet.record(assay)
    prove is_assay_of(assay, cave.buckets[assays.size], cave.rocks)
    prove every i, bucket in before.buckets { is_assay_of(assays[i], bucket, cave.rocks) } by {
      assay_lasts(assays[i], bucket, before.rocks, cave.rocks)
    }

    spec assays = assays + [assay]
  }

  proof keeps_to_names(fleet)
  Outcome {
    rule,
    cave,
    points: fleet.points,
    spans: fleet.spans,
    draws,
    assays: proof_only(assays),
    seconds: fleet.now,
  }
}
