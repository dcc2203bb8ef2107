// The loaders at work. A loader leaves the tip, drives to its point, scoops as it arrives, finishes
// loading and drives back. Its tunnel is its own for the whole trip. A point opens when those that
// it waits for are finished, and its own pause is over.
//
// A fleet is only told the assay of each bucket. Keep the cave out of this module, so that nothing
// here can look into the rock. The terms that its claims use are in fleet_terms.stet.
part fleet_terms

import ./dispatch { Rule }
import ./order { Order, are_positions_in }
import ./plan { Plan }
import ./point { Point }
import ./rock { Assay }

// Where and when a bucket is scooped. `point` is a position in the plan's points.
pub data Draw { point: Size, second: Int }

// The seconds at which a point opened, and at which the loader with its last bucket got back.
pub data Span { opened: Int? = none, finished: Int? = none }

pub type Fleet {
  pub readonly plan: Plan,
  pub readonly rule: Rule,
  pub readonly order: Order,
  pub readonly points: List<Point>,
  pub readonly spans: List<Span>,
  pub readonly now: Int,
  // The bucket that a loader is about to scoop, or none once the work is over.
  pub readonly next: Draw?,
  tunnels: List<Tunnel>,
  // Which tunnels have loaders in them, kept so that it needn't be worked out at every event.
  occupied: List<Bool>,
}
  claim @points.size == @plan.points.size and follow_plan(@points, @plan)
  claim @order.after.size == @points.size and are_positions_in(@order.after, @plan.points)
  claim match_statuses(@tunnels, @points, @spans) and marks_loaders(@occupied, @tunnels)
  claim divides_past_from_future(@now, @tunnels, @spans)
  claim keep_order(@tunnels, @spans, @plan, @order)
  claim if @plan.hours is none { wait_with_reason(@tunnels, @spans, @order) }
  claim heading_for_open(@tunnels, @points)
  claim if @next is some(draw) {
    @tunnels.get(draw.point) == :outbound(draw.second) and draw.second == @now
  }
  // No more loaders are out than the plan has.
  claim loaders_out(@tunnels) <= @plan.loaders
  // Even drawing stays even, however the travel times differ.
  claim if @rule is :even {
    have_even_counts(@points) and heading_for_behind(@tunnels, @points)
  }
  // If no point has to wait, that's so of the real buckets too.
  claim if not @plan.has_order() { open_together(@tunnels, @points, @now) }
  claim if @rule is :even and not @plan.has_order() { are_even(@points) }

// What's happening in a point's tunnel, and the second at which it ends. Before its point opens,
// it's `waiting` for other points to be finished, and then `pausing` for its delay.
type Tunnel = waiting | pausing(Int) | free | outbound(Int) | returning(Int)

fn Tunnel.has_loader(self) -> Bool { self is :outbound(_) | :returning(_) }

fn Tunnel.next_event(self) -> Int? {
  match self {
    :waiting | :free => none
    :pausing(second) | :outbound(second) | :returning(second) => second
  }
}

fn first_event(tunnels: [Tunnel]) -> Int? {
  claim if result is none {
    every tunnel in tunnels { tunnel is :waiting | :free }
  }

  claim if result is some(soonest) {
    (any tunnel in tunnels { tunnel.next_event() == soonest }) and every tunnel in tunnels {
      if tunnel.next_event() is some(second) { soonest <= second }
    }
  }

  var first: Int? = none
  for tunnel in tunnels {
    if tunnel.next_event() is some(second) { first = min(first else second, second) }
  }

  first
}

// A time limit has two decimals, so its `units` are hundredths of an hour.
const seconds_per_hundredth_hour = 3600 / 100

fn has_time_left(plan: Plan, now: Int) -> Bool {
  hours = plan.hours else return true
  now < i128(hours.units) * seconds_per_hundredth_hour
}

fn send_loaders(
  edit tunnels: [Tunnel],
  edit occupied: [Bool],
  points: [Point],
  plan: Plan,
  rule: Rule,
  now: Int,
) {
  proved require marks_loaders(occupied, tunnels) and tunnels.size == points.size
  claim marks_loaders(occupied, tunnels)

  // All that changes is that loaders set out for open points that had none.
  claim every at, tunnel in tunnels {
    tunnel == (old tunnels)[at]
      or (points[at].is_open()
        and not (old tunnels)[at].has_loader()
        and tunnel is :outbound(second)
        and plan.points.get(at) is some(site)
        and second == now + site.travel_seconds)
  }

  claim if heading_for_open(old tunnels, points) { heading_for_open(tunnels, points) }
  claim loaders_out(tunnels) <= max(loaders_out(old tunnels), plan.loaders)
  claim if points.any(point => point.is_open()) {
    any tunnel in tunnels { tunnel.has_loader() }
  }

  claim if rule is :even and heading_for_behind(old tunnels, points) {
    heading_for_behind(tunnels, points)
  }

  claim if rule is :richest { sent_to_richest(old tunnels, tunnels, points) }

  for _out in occupied.count(is_occupied => is_occupied)..plan.loaders {
    invariant marks_loaders(occupied, tunnels) and _out == loaders_out(tunnels)
    invariant if rule is :richest { sent_to_richest(old tunnels, tunnels, points) }

    at = dispatch.choose(rule, points, occupied) else return
    tunnels[at] = :outbound(now + plan.points[at].travel_seconds)
    occupied[at] = true
  }
}

// Starts the pause of each point that has no others left to wait for. One that wouldn't open in
// time goes on waiting, so that its pause can't make the run any longer.
fn start_pauses(edit tunnels: [Tunnel], spans: [Span], plan: Plan, order: Order, now: Int) {
  proved require order.after.size == tunnels.size and plan.points.size == tunnels.size
  claim loaders_out(tunnels) == loaders_out(old tunnels)
  claim if plan.hours is none { wait_with_reason(tunnels, spans, order) }
  claim every at, tunnel in old tunnels {
    due = now + plan.points[at].delay_seconds
    if tunnel is :waiting and are_finished(order.after[at], spans) and is_in_time(plan, due) {
      tunnels[at] is :pausing(second) and second == due
    } else {
      tunnels[at] == tunnel
    }
  }

  for at in 0..tunnels.size {
    if tunnels[at] is :waiting and order.after[at].all(other => spans[other].finished is not none) {
      due = now + plan.points[at].delay_seconds
      if has_time_left(plan, due) { tunnels[at] = :pausing(due) }
    }
  }
}

// Opens each point whose pause is over.
fn open_points(edit tunnels: [Tunnel], edit points: [Point], edit spans: [Span], now: Int) {
  proved require match_statuses(tunnels, points, spans)
  claim match_statuses(tunnels, points, spans) and same_records(old points, points)
  claim loaders_out(tunnels) == loaders_out(old tunnels)
  claim every at, tunnel in old tunnels {
    if tunnel == :pausing(now) {
      tunnels[at] is :free
        and spans[at].opened == now
        and points[at].is_open()
        and points[at].count() == dispatch.lowest_count(old points)
    } else {
      tunnels[at] == tunnel and spans[at] == (old spans)[at] and points[at] == (old points)[at]
    }
  }

  claim if have_even_counts(old points) { have_even_counts(points) }
  claim if heading_for_behind(old tunnels, old points)
      and heading_for_open(old tunnels, old points) {
    heading_for_behind(tunnels, points)
  }

  claim if open_together(old tunnels, old points, now) {
    every point in points { point.status is not :unopened and point.first_count == 0 }
  }

  claim if open_together(old tunnels, old points, now) and are_even(old points) { are_even(points) }

  if not tunnels.has(:pausing(now)) { return }
  count = dispatch.lowest_count(points)
  for at in 0..tunnels.size {
    if tunnels[at] == :pausing(now) {
      tunnels[at] = :free
      points[at].open(count)
      spans[at].opened = now
    }
  }
}

pub fn Fleet.new(plan: Plan, rule: Rule) -> Fleet {
  claim result.plan == plan and result.rule == rule and not result.has_given_up()
  claim every point in result.points { point.buckets.is_empty() }

  order = Order(plan.points) catch _ { panic("the order was checked as the plan was read") }
  points = plan.points.map(site => Point.new(plan.limits(site)))
  spans = List.filled(points.size, Span {})
  var tunnels = List.filled(points.size, Tunnel.waiting)
  start_pauses(edit tunnels, spans, plan, order, now: 0)
  occupied = List.filled(points.size, false)
  var fleet = Fleet { plan, rule, order, points, spans, now: 0, next: none, tunnels, occupied }
  fleet.advance(from: 0)
  fleet
}

// Records what was in the `next` bucket, and goes on to the one after it.
pub fn Fleet.record(edit self, bucket: Assay) {
  claim @plan == old @plan and @rule == old @rule and not @has_given_up()

  // The bucket goes on the record of its own point, and no other.
  claim every at, point in old @points {
    is_here = old @next is some(draw) and draw.point == at
    @points[at].buckets == if is_here { point.buckets + [bucket] } else { point.buckets }
  }

  claim every trip: Draw {
    if old @next == trip or (old self).accounts_for(trip) { @accounts_for(trip) }
  }

  draw = @next else panic("only a loader that has arrived can scoop")
  @points[draw.point].record(bucket)
  back = @now + @plan.loading_seconds + @plan.points[draw.point].travel_seconds
  @tunnels[draw.point] = :returning(back)
  @next = none

  // This tunnel gets another turn, since a trip that takes no time is back already.
  @advance(from: draw.point)
}

// Lets time pass until a loader is at its point, or the last one is back for good. The tunnels
// before `from` have already had their turn at the present time.
fn Fleet.advance(edit self, from: Size) {
  proved require @next is none
  claim @plan == old @plan and @rule == old @rule and same_records(old @points, @points)
  claim not @has_given_up()
  claim every trip: Draw {
    if (old self).accounts_for(trip) { @accounts_for(trip) }
  }

  claim before send_loaders(_, _, points, plan, rule, _) {
    same_records(old @points, points) and plan == old @plan and rule == old @rule
  }

  var first = from
  loop {
    @move_loaders(from: first)
    if @next is not none { return }
    open_points(edit @tunnels, edit @points, edit @spans, @now)
    if has_time_left(@plan, @now) {
      send_loaders(edit @tunnels, edit @occupied, @points, @plan, @rule, @now)
    }

    @now = first_event(@tunnels) else {
      proof ends_with_all_finished(self)
      return
    }

    first = 0
  }
}

// Gives each tunnel its turn at the present time, in which its loader may get back or reach its
// point. It stops at one that has reached its point, which is then the `next` to scoop.
fn Fleet.move_loaders(edit self, from: Size) {
  proved require @next is none
  claim @carries_on_from(old self)

  for point in from..@tunnels.size {
    if @tunnels[point] == :returning(@now) {
      @end_trip(point)
    } else if @tunnels[point] == :outbound(@now) {
      @next = Draw { point, second: @now }
      return
    }
  }
}

// Frees the tunnel of a loader that's back. If its point has closed, that's now finished, and the
// points that waited for it can start their pauses.
fn Fleet.end_trip(edit self, point: Size) {
  proved require @next is none and @tunnels.get(point) == :returning(@now)
  claim @next is none and @carries_on_from(old self)

  @tunnels[point] = :free
  @occupied[point] = false
  if @points[point].is_closed() {
    @spans[point].finished = @now

    // Finishing one point doesn't make any other one early.
    prove keep_order(@tunnels, @spans, @plan, @order)
    start_pauses(edit @tunnels, @spans, @plan, @order, @now)
  }
}
