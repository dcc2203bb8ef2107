// Works a cave under one dispatch rule. A loader leaves the tip, drives to its point, scoops as it
// arrives, finishes loading and drives back. Its tunnel is its own for the whole trip.
import random
import ./cave { Cave }
import ./dispatch { Rule }
import ./grid { Grid }
import ./plan { Plan }
import ./point { Point }
import ./rock

// Where and when a bucket was scooped. `point` is a position in the plan's points.
pub data Draw { point: Size, second: Int }

// `draws` are in the order of the cave's buckets, and `seconds` is when the last loader got back.
pub data Outcome { rule: Rule, cave: Cave, points: List<Point>, draws: List<Draw>, seconds: Int }

// What's happening in a point's tunnel, and the second at which it ends.
type Tunnel = free | outbound(Int) | returning(Int)

fn Tunnel.next_event(self) -> Int? {
  match self {
    :free => none
    :outbound(second) | :returning(second) => second
  }
}

fn has_time_left(plan: Plan, now: Int) -> Bool {
  hours = plan.hours else return true
  now < i128(hours.units) * 36
}

// A loader is only ever on its way to an open point.
spec fn heading_for_open(tunnels: [Tunnel], points: [Point]) -> Bool {
  tunnels.size == points.size and every at, tunnel in tunnels {
    if tunnel is :outbound(_) { points[at].is_open() }
  }
}

fn send_loaders(edit tunnels: [Tunnel], points: [Point], plan: Plan, rule: Rule, now: Int) {
  claim if heading_for_open(old tunnels, points) { heading_for_open(tunnels, points) }

  var occupied = tunnels.map(tunnel => tunnel is not :free)
  for _ in occupied.count(is_occupied => is_occupied)..plan.loaders {
    at = dispatch.choose(rule, points, occupied) else return
    tunnels[at] = :outbound(now + plan.points[at].travel_seconds)
    occupied[at] = true
  }
}

// Runs until every point has closed, or the plan's hours are up.
pub fn run(grid: Grid, plan: Plan, rule: Rule, seed: i128) -> Outcome {
  var cave = Cave.new(grid, plan.spread), draws = List<Draw>(), now = 0
  var points = plan.points.map(_ => Point.new(plan.limits()))
  var tunnels = List.filled(points.size, Tunnel.free)

  // Each point has its own random numbers, so that it gets the same luck under both rules.
  var rngs = List.filled_by(points.size, at => random.stream(seed, at))
  loop {
    invariant heading_for_open(tunnels, points)

    if has_time_left(plan, now) { send_loaders(edit tunnels, points, plan, rule, now) }
    now = tunnels.filter_map(tunnel => tunnel.next_event()).min() else break
    for at, site in plan.points {
      if tunnels[at] == :returning(now) {
        tunnels[at] = :free
      } else if tunnels[at] == :outbound(now) {
        rocks = cave.scoop(site.position(), plan.bucket_blocks, edit rngs[at])
        points[at].record(rock.assay(rocks))
        draws.push(Draw { point: at, second: now })
        tunnels[at] = :returning(now + plan.loading_seconds + site.travel_seconds)
      }
    }
  }

  Outcome { rule, cave, points, draws, seconds: now }
}
