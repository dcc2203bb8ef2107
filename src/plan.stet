// The planner's loading points, travel times and cutoff, and the JSON file that they're read from.
import json { Json }
import unicode
import ./cave { Spread }
import ./grid { Grid, Position }
import ./order { BadOrder, Order }
import ./point { Count, Cutoff, Limits }

type Name = Text where not it.is_blank(), "can't be blank"
type Loaders = Int where it >= 1, "must be at least 1"
pub type Hours = Decimal(2)
pub type TimeLimit = Hours where it > 0, "must be above 0"
type Sites = List<Site> where it.size >= 1, "needs at least one loading point"

// Where a loading point is. The travel time is one way, from where the loaders tip their buckets.
// It opens `delay_seconds` after the last of the points named in `after` is finished.
pub data Site is Json {
  name: Name,
  x: Int,
  y: Int,
  z: Int,
  travel_seconds: u32,
  after: List<Text> = [],
  delay_seconds: u32 = 0,
  min_buckets: u32 = 0,
}

pub fn Site.position(self) -> Position { Position { x: @x, y: @y, z: @z } }

pub data Plan is Json {
  points: Sites,
  cutoff: Cutoff,
  recent_buckets: Count = 5,
  bucket_blocks: Count = 4,
  spread: Spread = 40,
  loaders: Loaders = 1,
  loading_seconds: u32 = 60,
  hours: TimeLimit? = none,
}

pub fn Plan.limits(self, site: Site) -> Limits {
  Limits {
    cutoff: @cutoff,
    recent_buckets: @recent_buckets,
    bucket_blocks: @bucket_blocks,
    min_buckets: site.min_buckets,
  }
}

// Whether any point has to wait before it opens.
pub fn Plan.has_order(self) -> Bool {
  @points.any(site => not site.after.is_empty() or site.delay_seconds > 0)
}

pub data BadPlan { message: Text }

pub fn parse(text: Str, grid: Grid) -> Plan {
  plan = json.decode_strict<Plan>(text) catch e { fail BadPlan { message: "{e}" } }
  var names = Set<Text>(), positions = Set<Position>()
  for site in plan.points {
    name = plain_name(site.name)
    position = site.position()
    if names.has(name) { fail bad_site(site, "has the same name as another") }
    if positions.has(position) { fail bad_site(site, "is in the same cell as another") }
    if not grid.shape.has(position) {
      fail bad_site(site, "is outside the grid, which is {grid.shape}")
    }

    if grid.at(position) is :solid { fail bad_site(site, "is in solid rock") }
    names.add(name)
    positions.add(position)
  }

  _ = Order(plan.points) catch e { fail bad_order(e, plan.points) }
  plan
}

// What tells one name from another. Capitals count here, unlike in `unicode.name_key`.
fn plain_name(name: Str) -> Text { unicode.nfc(unicode.trim(name)) }

fn bad_site(site: Site, problem: Str) -> BadPlan {
  BadPlan { message: "point \"{site.name}\" {problem}" }
}

fn bad_order(problem: BadOrder, sites: [Site]) -> BadPlan {
  match problem {
    :unknown(at, name) => bad_site(sites[at], "is after \"{name}\", but no point has that name")
    :circle(points) => {
      names = (points + [points[0]]).map(at => "\"{sites[at].name}\"")
      BadPlan { message: "points wait in a circle: {names.join(" after ")}" }
    }
  }
}
