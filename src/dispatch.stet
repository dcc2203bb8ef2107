// Where the next loader goes. A rule is given each point's drawn buckets and which tunnels are in
// use. Keep the cave out of this module, so that no rule can look into the rock.
import ./point { Point }
import ./rock { Assay }

pub type Rule = even | richest

// Whether Even may draw from this point, because no open one has a lower count.
pub spec fn is_furthest_behind(point: Point, points: [Point]) -> Bool {
  every other in points {
    if other.is_open() { point.count() <= other.count() }
  }
}

spec fn buckets_short(point: Point) -> Int { max(point.limits.min_buckets - point.buckets.size, 0) }

// Whether Richest prefers a to b. An untried point comes first, and then the one that's further
// short of its minimum. The recent average only decides if neither is short.
pub spec fn outranks(a: Point, b: Point) -> Bool {
  if b.buckets.is_empty() { return false }
  if a.buckets.is_empty() { return true }
  if buckets_short(a) > 0 or buckets_short(b) > 0 { return buckets_short(a) > buckets_short(b) }
  a.recent.iron * b.recent.blocks > b.recent.iron * a.recent.blocks
}

spec fn is_candidate(rule: Rule, points: [Point], occupied: [Bool], at: Int) -> Bool {
  0 <= at < points.size
    and occupied.get(at) == false
    and points[at].is_open()
    and (rule is :richest or is_furthest_behind(points[at], points))
}

// Whether the rule takes the candidate at `a` before a different one at `b`.
spec fn comes_before(rule: Rule, points: [Point], a: Int, b: Int) -> Bool {
  require 0 <= a < points.size and 0 <= b < points.size

  match rule {
    :even => a < b
    :richest => outranks(points[a], points[b]) or (a < b and not outranks(points[b], points[a]))
  }
}

// No candidate among the first `count` points is passed over for `choice`.
spec fn leads(rule: Rule, points: [Point], occupied: [Bool], choice: Int?, count: Int) -> Bool {
  every other in 0..count {
    if is_candidate(rule, points, occupied, other) {
      choice is some(at)
        and 0 <= at < points.size
        and (at == other or comes_before(rule, points, at, other))
    }
  }
}

// Returns the point for a loader that's free, or none if it should wait. Ties go to the first.
pub fn choose(rule: Rule, points: [Point], occupied: [Bool]) -> Int? {
  require occupied.size == points.size

  // It picks the rule's first candidate, and only keeps a loader waiting if there's none.
  claim if result is some(at) { is_candidate(rule, points, occupied, at) }
  claim leads(rule, points, occupied, result, points.size)

  // No loader goes to a closed point, or into a tunnel that's in use.
  claim if result is some(at) {
    0 <= at < points.size and points[at].is_open() and not occupied[at]
  }

  // Richest never takes a tried point over a free one that's untried, or further short.
  claim if rule is :richest and result is some(at) and not points[at].buckets.is_empty() {
    every other, point in points {
      if point.is_open() and not occupied[other] {
        not point.buckets.is_empty() and buckets_short(point) <= buckets_short(points[at])
      }
    }
  }

  // Richest never keeps a loader waiting while an open point has a free tunnel.
  claim every other, point in points {
    if rule is :richest and point.is_open() and not occupied[other] { result is not none }
  }

  // The mine never stands still while a point is open.
  claim if points.any(point => point.is_open()) and not occupied.has(true) { result is not none }

  match rule {
    :even => furthest_behind(points, occupied)
    :richest => richest(points, occupied)
  }
}

// The lowest count among the open points, or 0 if none is open.
pub fn lowest_count(points: [Point]) -> Int {
  claim every point in points {
    if point.is_open() { result <= point.count() }
  }

  claim if points.any(point => point.is_open()) {
    any point in points { point.is_open() and point.count() == result }
  } else {
    result == 0
  }

  var lowest: Int? = none
  for point in points {
    if point.is_open() { lowest = min(lowest else point.count(), point.count()) }
  }

  lowest else 0
}

fn furthest_behind(points: [Point], occupied: [Bool]) -> Int? {
  // No point gets another bucket while an open one has a lower count.
  claim if result is some(at) {
    every other in points {
      if other.is_open() { points[at].count() <= other.count() }
    }
  }

  lowest = lowest_count(points)
  for at, point in points {
    if point.is_open() and not occupied[at] and point.count() == lowest { return at }
  }

  none
}

// Takes an untried point, or else the one furthest short of its minimum, or else the richest.
fn richest(points: [Point], occupied: [Bool]) -> Int? {
  claim if result is some(at) { is_candidate(:richest, points, occupied, at) }
  claim leads(:richest, points, occupied, result, points.size)

  // `most_short` is the shortfall of `best`. It's kept for speed, since looking it up at every
  // point makes a plan with thousands of points about 6% slower.
  var best: Int? = none, most_short = 0
  for at, point in points {
    invariant if best is some(leader) {
      leader < at
        and is_candidate(:richest, points, occupied, leader)
        and not points[leader].buckets.is_empty()
        and most_short == buckets_short(points[leader])
    } else {
      most_short == 0
    }

    invariant leads(:richest, points, occupied, best, at)

    if not point.is_open() or occupied[at] { continue }

    // Nothing is known of a point until it has been tried, and it might be the richest.
    if point.buckets.is_empty() { return at }

    // One under its minimum is drawn whatever its grade, so that its rock doesn't pack tight.
    shortfall = point.shortfall()
    takes_lead = if shortfall > 0 or most_short > 0 {
      shortfall > most_short
    } else if best is some(leader) {
      is_richer(point.recent, points[leader].recent)
    } else {
      true
    }

    if takes_lead {
      best = at
      most_short = shortfall
    }
  }

  best
}

fn is_richer(a: Assay, b: Assay) -> Bool { i128(a.iron) * b.blocks > i128(b.iron) * a.blocks }
