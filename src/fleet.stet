// The loaders at work. A loader leaves the tip, drives to its point, scoops as it arrives, finishes
// loading and drives back. Its tunnel is its own for the whole trip.
//
// A fleet is only told the assay of each bucket. Keep the cave out of this module, so that nothing
// here can look into the rock.
import ./dispatch { Rule }
import ./plan { Plan }
import ./point { Point }
import ./rock { Assay }

// Where and when a bucket is scooped. `point` is a position in the plan's points.
pub data Draw { point: Size, second: Int }

pub type Fleet {
  pub readonly plan: Plan,
  pub readonly rule: Rule,
  pub readonly points: List<Point>,
  pub readonly now: Int,
  // The bucket that a loader is about to scoop, or none once the work is over.
  pub readonly next: Draw?,
  tunnels: List<Tunnel>,
}
  claim heading_for_open(@tunnels, @points)
  claim if @next is some(draw) { @tunnels.get(draw.point) == :outbound(draw.second) }

// What's happening in a point's tunnel, and the second at which it ends.
type Tunnel = free | outbound(Int) | returning(Int)

fn Tunnel.next_event(self) -> Int? {
  match self {
    :free => none
    :outbound(second) | :returning(second) => second
  }
}

fn first_event(tunnels: [Tunnel]) -> Int? {
  var first: Int? = none
  for tunnel in tunnels {
    if tunnel.next_event() is some(second) { first = min(first else second, second) }
  }

  first
}

fn has_time_left(plan: Plan, now: Int) -> Bool {
  hours = plan.hours else return true
  now < i128(hours.units) * 36
}

// A loader is only ever on its way to an open point.
spec fn heading_for_open(tunnels: [Tunnel], points: [Point]) -> Bool {
  tunnels.size == points.size and every at, tunnel in tunnels {
    if tunnel is :outbound(_) { points[at].is_open() }
  }
}

fn send_loaders(edit tunnels: [Tunnel], points: [Point], plan: Plan, rule: Rule, now: Int) {
  claim if heading_for_open(old tunnels, points) { heading_for_open(tunnels, points) }

  var occupied = tunnels.map(tunnel => tunnel is not :free)
  for _ in occupied.count(is_occupied => is_occupied)..plan.loaders {
    at = dispatch.choose(rule, points, occupied) else return
    tunnels[at] = :outbound(now + plan.points[at].travel_seconds)
    occupied[at] = true
  }
}

pub fn Fleet.new(plan: Plan, rule: Rule) -> Fleet {
  points = plan.points.map(_ => Point.new(plan.limits()))
  tunnels = List.filled(points.size, Tunnel.free)
  var fleet = Fleet { plan, rule, points, now: 0, next: none, tunnels }
  fleet.advance(from: 0)
  fleet
}

// Records what was in the `next` bucket, and goes on to the one after it.
pub fn Fleet.record(edit self, bucket: Assay) {
  draw = @next else panic("only a loader that has arrived can scoop")
  @points[draw.point].record(bucket)
  back = @now + @plan.loading_seconds + @plan.points[draw.point].travel_seconds
  @tunnels[draw.point] = :returning(back)
  @next = none
  @advance(from: draw.point + 1)
}

// Lets time pass until a loader is at its point, or the last one is back for good. The tunnels
// before `from` have already had their turn at the present time.
fn Fleet.advance(edit self, from: Size) {
  proved require @next is none

  var first = from
  loop {
    for point in first..@tunnels.size {
      if @tunnels[point] == :returning(@now) {
        @tunnels[point] = :free
      } else if @tunnels[point] == :outbound(@now) {
        @next = Draw { point, second: @now }
        return
      }
    }

    if has_time_left(@plan, @now) { send_loaders(edit @tunnels, @points, @plan, @rule, @now) }
    @now = first_event(@tunnels) else return
    first = 0
  }
}
