// The terms in which the fleet's claims say when points open and are finished.
part of fleet

// A span has a start once its point has opened, and an end once it has closed and has no loader.
spec fn agree(tunnels: [Tunnel], points: [Point], spans: [Span]) -> Bool {
  tunnels.size == points.size and spans.size == points.size and every at, point in points {
    (tunnels[at] is :waiting | :pausing(_)) == (point.status is :unopened)
      and (spans[at].opened is none) == (point.status is :unopened)
      and (spans[at].finished is not none) == (point.is_closed() and tunnels[at] is :free)
  }
}

spec fn marks_loaders(occupied: [Bool], tunnels: [Tunnel]) -> Bool {
  occupied.size == tunnels.size
    and every at, tunnel in tunnels { occupied[at] == tunnel.has_loader() }
}

// The points have the same buckets and limits, though some may have opened.
spec fn same_records(before: [Point], after: [Point]) -> Bool {
  before.size == after.size and every at, point in after {
    point.buckets == before[at].buckets and point.limits == before[at].limits
  }
}

// Either every point is just about to open, or they all did so with a count of 0.
spec fn open_together(tunnels: [Tunnel], points: [Point], now: Int) -> Bool {
  (every tunnel in tunnels { tunnel is :pausing(second) and second == now })
    or every point in points { point.status is not :unopened and point.first_count == 0 }
}

spec fn is_in_time(plan: Plan, second: Int) -> Bool {
  hours = plan.hours else return true
  100 * second < 3600 * hours.units
}

spec fn are_finished(earlier: [Int], spans: [Span]) -> Bool {
  every other in earlier {
    0 <= other < spans.size and spans[other].finished is not none
  }
}

// A point that's waiting still has another to wait for.
spec fn wait_with_reason(tunnels: [Tunnel], spans: [Span], order: Order) -> Bool {
  tunnels.size <= order.after.size and every at, tunnel in tunnels {
    if tunnel is :waiting { not are_finished(order.after[at], spans) }
  }
}

// If every point is finished or waiting, a waiting one waits for another of lower rank. That can't
// go on for ever, so none is waiting.
proof fn none_left_waiting(tunnels: [Tunnel], spans: [Span], order: Order, at: Int) {
  require 0 <= at < tunnels.size, spans.size == tunnels.size, order.after.size == tunnels.size
  require wait_with_reason(tunnels, spans, order)
  require every i, tunnel in tunnels { tunnel is :waiting or spans[i].finished is not none }
  decreases order.ranks[at]
  claim spans[at].finished is not none

  prove every other in order.after[at] { spans[other].finished is not none } by {
    none_left_waiting(tunnels, spans, order, other)
  }
}
