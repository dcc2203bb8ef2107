// Where the next loader goes. A rule is given each point's drawn buckets and which tunnels are in
// use. Keep the cave out of this module, so that no rule can look into the rock.
import ./point { Point }
import ./rock { Assay }

pub type Rule = even | richest

// Returns the point for a loader that's free, or none if it should wait. Ties go to the first.
pub fn choose(rule: Rule, points: [Point], occupied: [Bool]) -> Int? {
  require occupied.size == points.size
  claim if result is some(at) {
    0 <= at < points.size and points[at].is_open() and not occupied[at]
  }

  // The mine never stands still while a point is open.
  claim if points.any(point => point.is_open()) and not occupied.has(true) { result is not none }

  match rule {
    :even => least_drawn(points, occupied)
    :richest => richest(points, occupied)
  }
}

fn least_drawn(points: [Point], occupied: [Bool]) -> Int? {
  // No point gets another bucket while an open one has had fewer.
  claim if result is some(at) {
    every other in points {
      if other.is_open() { points[at].buckets.size <= other.buckets.size }
    }
  }

  furthest_behind = try points.min_by(point => (not point.is_open(), point.buckets.size))
  fewest = furthest_behind.buckets.size
  for at, point in points {
    if point.is_open() and not occupied[at] and point.buckets.size == fewest { return at }
  }

  none
}

fn richest(points: [Point], occupied: [Bool]) -> Int? {
  var best: Int? = none
  for at, point in points {
    if not point.is_open() or occupied[at] { continue }

    // Nothing is known of a point until it has been tried, and it might be the richest.
    if point.buckets.is_empty() { return at }
    if best is some(leader) and not is_richer(point.recent, points[leader].recent) { continue }
    best = at
  }

  best
}

fn is_richer(a: Assay, b: Assay) -> Bool { i128(a.iron) * b.blocks > i128(b.iron) * a.blocks }
