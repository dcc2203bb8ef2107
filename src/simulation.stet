// Works a cave under one dispatch rule. The fleet says where each bucket is scooped, and the cave
// says what's in it.
import random
import ./cave { Cave }
import ./dispatch { Rule }
import ./fleet { Draw, Fleet }
import ./grid { Grid }
import ./plan { Plan }
import ./point { Point }
import ./rock

// `draws` are in the order of the cave's buckets, and `seconds` is when the last loader got back.
pub data Outcome { rule: Rule, cave: Cave, points: List<Point>, draws: List<Draw>, seconds: Int }

// Runs until every point has closed, or the plan's hours are up.
pub fn run(grid: Grid, plan: Plan, rule: Rule, seed: i128) -> Outcome {
  var cave = Cave.new(grid, plan.spread), fleet = Fleet.new(plan, rule), draws = List<Draw>()

  // Each point has its own random numbers, so that it gets the same luck under both rules.
  var rngs = List.filled_by(plan.points.size, at => random.stream(seed, at))
  while fleet.next is some(draw) {
    site = plan.points[draw.point]
    rocks = cave.scoop(site.position(), plan.bucket_blocks, edit rngs[draw.point])
    draws.push(draw)
    fleet.record(rock.assay(rocks))
  }

  Outcome { rule, cave, points: fleet.points, draws, seconds: fleet.now }
}
