// The terms in which the fleet's claims say when points open and are finished.
part of fleet

// A span has a start once its point has opened, and an end once it has closed and has no loader.
spec fn agree(tunnels: [Tunnel], points: [Point], spans: [Span]) -> Bool {
  tunnels.size == points.size and spans.size == points.size and every at, point in points {
    (tunnels[at] is :waiting | :pausing(_)) == (point.status is :unopened)
      and (spans[at].opened is none) == (point.status is :unopened)
      and (spans[at].finished is not none) == (point.is_closed() and tunnels[at] is :free)
  }
}

spec fn marks_loaders(occupied: [Bool], tunnels: [Tunnel]) -> Bool {
  occupied.size == tunnels.size
    and every at, tunnel in tunnels { occupied[at] == tunnel.has_loader() }
}

// The points have the same buckets and limits, though some may have opened.
spec fn same_records(before: [Point], after: [Point]) -> Bool {
  before.size == after.size and every at, point in after {
    point.buckets == before[at].buckets and point.limits == before[at].limits
  }
}

// Either every point is just about to open, or they all did so with a count of 0.
spec fn open_together(tunnels: [Tunnel], points: [Point], now: Int) -> Bool {
  (every tunnel in tunnels { tunnel is :pausing(second) and second == now })
    or every point in points { point.status is not :unopened and point.first_count == 0 }
}

spec fn is_in_time(plan: Plan, second: Int) -> Bool {
  hours = plan.hours else return true
  100 * second < 3600 * hours.units
}

spec fn are_finished(earlier: [Int], spans: [Span]) -> Bool {
  every other in earlier {
    0 <= other < spans.size and spans[other].finished is not none
  }
}

// Nothing that's still to come is before `now`, and nothing that has happened is after it.
spec fn is_present(now: Int, tunnels: [Tunnel], spans: [Span]) -> Bool {
  now >= 0
    and (every tunnel in tunnels {
      if tunnel.next_event() is some(second) { now <= second }
    })
    and (every span in spans {
      if span.opened is some(second) { second <= now }
    })
    and (every span in spans {
      if span.finished is some(second) { second <= now }
    })
}

// The run had started by this second, and all these points were finished.
spec fn were_finished_by(second: Int, earlier: [Int], spans: [Span]) -> Bool {
  second >= 0 and every other in earlier {
    0 <= other < spans.size and spans[other].finished is some(finished) and finished <= second
  }
}

// No point has opened too soon or is due to, and no loader set out before its point opened.
spec fn keep_order(tunnels: [Tunnel], spans: [Span], plan: Plan, order: Order) -> Bool {
  tunnels.size == spans.size
    and order.after.size == spans.size
    and plan.points.size == spans.size
    and every at, site in plan.points {
      if spans[at].opened is some(opened) {
        were_finished_by(opened - site.delay_seconds, order.after[at], spans)
          and if tunnels[at] is :outbound(second) { opened <= second - site.travel_seconds }
      } else if tunnels[at] is :pausing(due) {
        were_finished_by(due - site.delay_seconds, order.after[at], spans)
      }
    }
}

// Each point that has opened did so at least its delay after the start, and after every point that
// it names was finished.
pub spec fn open_in_order(spans: [Span], plan: Plan) -> Bool {
  spans.size == plan.points.size and every at, site in plan.points {
    if spans[at].opened is some(opened) {
      opened >= site.delay_seconds and every name in site.after {
        was_finished_by(opened - site.delay_seconds, name, spans, plan)
      }
    }
  }
}

spec fn was_finished_by(second: Int, name: Str, spans: [Span], plan: Plan) -> Bool {
  spans.size == plan.points.size and any at, site in plan.points {
    site.name == name and spans[at].finished is some(finished) and finished <= second
  }
}

// The loader for this draw set out once its point had opened, and is back before it's finished.
pub spec fn is_within_span(draw: Draw, spans: [Span], plan: Plan) -> Bool {
  site = plan.points.get(draw.point) else return false
  span = spans.get(draw.point) else return false
  span.opened is some(opened)
    and opened <= draw.second - site.travel_seconds
    and if span.finished is some(finished) {
      draw.second + plan.loading_seconds + site.travel_seconds <= finished
    }
}

// The draw is within its point's span, and will stay so, since its loader holds the tunnel until
// it's back.
pub spec fn Fleet.accounts_for(self, draw: Draw) -> Bool {
  site = @plan.points.get(draw.point) else return false
  free_at = if @tunnels.get(draw.point) is some(:returning(second)) { second } else { @now }
  is_within_span(draw, @spans, @plan)
    and draw.second + @plan.loading_seconds + site.travel_seconds <= free_at
}

// A point that's waiting still has another to wait for.
spec fn wait_with_reason(tunnels: [Tunnel], spans: [Span], order: Order) -> Bool {
  tunnels.size <= order.after.size and every at, tunnel in tunnels {
    if tunnel is :waiting { not are_finished(order.after[at], spans) }
  }
}

// If every point is finished or waiting, a waiting one waits for another of lower rank. That can't
// go on for ever, so none is waiting.
proof fn none_left_waiting(tunnels: [Tunnel], spans: [Span], order: Order, at: Int) {
  require 0 <= at < tunnels.size, spans.size == tunnels.size, order.after.size == tunnels.size
  require wait_with_reason(tunnels, spans, order)
  require every i, tunnel in tunnels { tunnel is :waiting or spans[i].finished is not none }
  decreases order.ranks[at]
  claim spans[at].finished is not none

  prove every other in order.after[at] { spans[other].finished is not none } by {
    none_left_waiting(tunnels, spans, order, other)
  }
}

// The fleet goes by positions, and so it keeps to the plan's names.
pub proof fn keeps_to_names(fleet: Fleet) { claim open_in_order(fleet.spans, fleet.plan) }
