// The terms that the fleet's claims use, and the lemmas that its proofs need. Nothing here is run.
part of fleet

// ---- The fleet's records ----

// Every point is judged by the plan's own numbers.
pub spec fn follow_plan(points: [Point], plan: Plan) -> Bool {
  every at, point in points {
    point.limits.cutoff == plan.cutoff
      and point.limits.recent_buckets == plan.recent_buckets
      and point.limits.bucket_blocks == plan.bucket_blocks
      and plan.points.get(at) is some(site)
      and point.limits.min_buckets == site.min_buckets
  }
}

// The points have the same buckets and limits, though some may have opened.
spec fn same_records(before: [Point], after: [Point]) -> Bool {
  before.size == after.size and every at, point in after {
    point.buckets == before[at].buckets and point.limits == before[at].limits
  }
}

// The plan, the rule and the points' buckets are as before, and no earlier trip is affected.
spec fn Fleet.carries_on_from(self, before: Fleet) -> Bool {
  @plan == before.plan
    and @rule == before.rule
    and same_records(before.points, @points)
    and every trip: Draw {
      if before.accounts_for(trip) { @accounts_for(trip) }
    }
}

// A tunnel waits or pauses just while its point is unopened. A span has a start once its point has
// opened, and an end once it has closed and has no loader.
spec fn match_statuses(tunnels: [Tunnel], points: [Point], spans: [Span]) -> Bool {
  tunnels.size == points.size and spans.size == points.size and every at, point in points {
    (tunnels[at] is :waiting | :pausing(_)) == (point.status is :unopened)
      and (spans[at].opened is none) == (point.status is :unopened)
      and (spans[at].finished is not none) == (point.is_closed() and tunnels[at] is :free)
  }
}

// Nothing that's still to come is before `now`, and nothing that has happened is after it.
spec fn divides_past_from_future(now: Int, tunnels: [Tunnel], spans: [Span]) -> Bool {
  now >= 0
    and (every tunnel in tunnels {
      if tunnel.next_event() is some(second) { now <= second }
    })
    and (every span in spans {
      if span.opened is some(second) { second <= now }
    })
    and (every span in spans {
      if span.finished is some(second) { second <= now }
    })
}

// ---- Where the loaders are ----

// `occupied` is true for just the tunnels that have loaders in them.
spec fn marks_loaders(occupied: [Bool], tunnels: [Tunnel]) -> Bool {
  occupied.size == tunnels.size
    and every at, tunnel in tunnels { occupied[at] == tunnel.has_loader() }
}

spec fn loaders_out(tunnels: [Tunnel]) -> Int {
  tunnels.count(tunnel => tunnel is :outbound(_) | :returning(_))
}

// A loader is only ever on its way to an open point.
spec fn heading_for_open(tunnels: [Tunnel], points: [Point]) -> Bool {
  tunnels.size == points.size and every at, tunnel in tunnels {
    if tunnel is :outbound(_) { points[at].is_open() }
  }
}

// ---- What each dispatch rule keeps true ----

// No open point's count is more than one ahead of another's, so none has any catching up to do.
pub spec fn have_even_counts(points: [Point]) -> Bool {
  every ahead in points {
    every behind in points {
      if ahead.status is :open and behind.status is :open { ahead.count() <= behind.count() + 1 }
    }
  }
}

// A loader is only ever on its way to a point with the lowest count.
spec fn heading_for_behind(tunnels: [Tunnel], points: [Point]) -> Bool {
  every at, point in points {
    if tunnels.get(at) is some(:outbound(_)) { dispatch.is_furthest_behind(point, points) }
  }
}

// No point is more than one bucket ahead of an open one.
pub spec fn are_even(points: [Point]) -> Bool {
  every ahead in points {
    every behind in points {
      if behind.status is :open { ahead.buckets.size <= behind.buckets.size + 1 }
    }
  }
}

// Either every point is just about to open, or they all did so with a count of 0.
spec fn open_together(tunnels: [Tunnel], points: [Point], now: Int) -> Bool {
  (every tunnel in tunnels { tunnel is :pausing(second) and second == now })
    or every point in points { point.status is not :unopened and point.first_count == 0 }
}

// No loader has been sent past a free, open point that outranks its own.
spec fn sent_to_richest(before: [Tunnel], after: [Tunnel], points: [Point]) -> Bool {
  every sent, chosen in points {
    every left, passed in points {
      if before.get(sent) != after.get(sent) and after.get(left) == :free and passed.is_open() {
        not dispatch.outranks(passed, chosen)
      }
    }
  }
}

// ---- When points open and are finished ----

spec fn is_in_time(plan: Plan, second: Int) -> Bool {
  hours = plan.hours else return true
  100 * second < 3600 * hours.units
}

spec fn are_finished(earlier: [Int], spans: [Span]) -> Bool {
  every other in earlier {
    0 <= other < spans.size and spans[other].finished is not none
  }
}

// The run had started by this second, and all these points were finished.
spec fn were_finished_by(second: Int, earlier: [Int], spans: [Span]) -> Bool {
  second >= 0 and every other in earlier {
    0 <= other < spans.size and spans[other].finished is some(finished) and finished <= second
  }
}

// No point has opened too soon or is due to, and no loader set out before its point opened.
spec fn keep_order(tunnels: [Tunnel], spans: [Span], plan: Plan, order: Order) -> Bool {
  tunnels.size == spans.size
    and order.after.size == spans.size
    and plan.points.size == spans.size
    and every at, site in plan.points {
      if spans[at].opened is some(opened) {
        were_finished_by(opened - site.delay_seconds, order.after[at], spans)
          and if tunnels[at] is :outbound(second) { opened <= second - site.travel_seconds }
      } else if tunnels[at] is :pausing(due) {
        were_finished_by(due - site.delay_seconds, order.after[at], spans)
      }
    }
}

// Each point that has opened did so at least its delay after the start, and after every point that
// it names was finished.
pub spec fn open_in_order(spans: [Span], plan: Plan) -> Bool {
  spans.size == plan.points.size and every at, site in plan.points {
    if spans[at].opened is some(opened) {
      opened >= site.delay_seconds and every name in site.after {
        was_finished_by(opened - site.delay_seconds, name, spans, plan)
      }
    }
  }
}

spec fn was_finished_by(second: Int, name: Str, spans: [Span], plan: Plan) -> Bool {
  spans.size == plan.points.size and any at, site in plan.points {
    site.name == name and spans[at].finished is some(finished) and finished <= second
  }
}

// The fleet goes by positions, and so it keeps to the plan's names.
pub proof fn keeps_to_names(fleet: Fleet) { claim open_in_order(fleet.spans, fleet.plan) }

// The loader for this draw set out once its point had opened, and is back before it's finished.
pub spec fn is_within_span(draw: Draw, spans: [Span], plan: Plan) -> Bool {
  site = plan.points.get(draw.point) else return false
  span = spans.get(draw.point) else return false
  span.opened is some(opened)
    and opened <= draw.second - site.travel_seconds
    and if span.finished is some(finished) {
      draw.second + plan.loading_seconds + site.travel_seconds <= finished
    }
}

// The draw is within its point's span, and will stay so, since its loader holds the tunnel until
// it's back.
pub spec fn Fleet.accounts_for(self, draw: Draw) -> Bool {
  site = @plan.points.get(draw.point) else return false
  free_at = if @tunnels.get(draw.point) is some(:returning(second)) { second } else { @now }
  is_within_span(draw, @spans, @plan)
    and draw.second + @plan.loading_seconds + site.travel_seconds <= free_at
}

// ---- When the work ends ----

// Only a time limit can end the work before every point has opened and closed.
pub spec fn Fleet.has_given_up(self) -> Bool {
  @next is none and @plan.hours is none and any point in @points { not point.is_closed() }
}

// A point that's waiting still has another to wait for.
spec fn wait_with_reason(tunnels: [Tunnel], spans: [Span], order: Order) -> Bool {
  tunnels.size <= order.after.size and every at, tunnel in tunnels {
    if tunnel is :waiting { not are_finished(order.after[at], spans) }
  }
}

// If every point is finished or waiting, a waiting one waits for another of lower rank. That can't
// go on for ever, so none is waiting.
proof fn none_left_waiting(tunnels: [Tunnel], spans: [Span], order: Order, at: Int) {
  require 0 <= at < tunnels.size, spans.size == tunnels.size, order.after.size == tunnels.size
  require wait_with_reason(tunnels, spans, order)
  require every i, tunnel in tunnels { tunnel is :waiting or spans[i].finished is not none }
  decreases order.ranks[at]
  claim spans[at].finished is not none

  prove every other in order.after[at] { spans[other].finished is not none } by {
    none_left_waiting(tunnels, spans, order, other)
  }
}

// Without a time limit, a fleet with no point open and nothing to come has finished every point.
proof fn ends_with_all_finished(fleet: Fleet) {
  require every tunnel in fleet.tunnels { tunnel is :waiting | :free }
  require if fleet.plan.hours is none { not fleet.points.any(point => point.is_open()) }
  claim if fleet.plan.hours is none {
    every at in 0..fleet.spans.size { fleet.spans[at].finished is not none }
  } by {
    prove every at in 0..fleet.spans.size { fleet.spans[at].finished is not none } by {
      none_left_waiting(fleet.tunnels, fleet.spans, fleet.order, at)
    }
  }
}
