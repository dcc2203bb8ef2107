// Which points wait for which, by their positions in the plan.
import graph { Graph }
import ./plan { Site }

// `after[at]` lists the points that the one at `at` waits for. They all rank below it, so no points
// wait in a circle.
pub data Order { after: List<List<Int>>, ranks: List<Size> }
  where ranks.size == after.size and every at, earlier in after {
    every other in earlier { 0 <= other < ranks.size and ranks[other] < ranks[at] }
  }

// In a circle, each point waits for the next, and the last for the first.
pub type BadOrder = unknown(point: Size, name: Text) | circle(List<u32>)

// Each name in a site's `after` has become the position of a site with that name.
pub spec fn are_positions_in(after: [List<Int>], sites: [Site]) -> Bool {
  after.size <= sites.size and every at, earlier in after {
    earlier.size == sites[at].after.size and every i, other in earlier {
      0 <= other < sites.size and sites[other].name == sites[at].after[i]
    }
  }
}

pub fn Order.new(sites: [Site]) -> Order {
  claim if succeeds {
    result.after.size == sites.size and are_positions_in(result.after, sites)
  }

  after = look_up_names(sites)
  sorted = Graph.of_lists(after).reverse_toposort() catch e { fail BadOrder.circle(e.nodes) }
  var ranks = List.filled(sites.size, Size(0))
  for rank, at in sorted { ranks[at] = rank }
  Order { after, ranks }
}

fn look_up_names(sites: [Site]) -> List<List<Int>> {
  claim if succeeds {
    result.size == sites.size and are_positions_in(result, sites)
  }

  var positions = Map<Text, Int>()
  for at, site in sites {
    invariant every name, other in positions {
      0 <= other < sites.size and sites[other].name == name
    }

    positions[site.name] = at
  }

  var after = List<List<Int>>()
  for at, site in sites {
    after.push(site.after.map(name => positions.get(name) else fail BadOrder.unknown(at, name)))
  }

  after
}
