// Counts what a run drew and what it left behind.
import ./cave { BlockId, Cave, Cell }
import ./fleet { Draw }
import ./plan { Plan }
import ./simulation { Outcome }

// A part of a whole, which may be empty. It's wide enough for any number of loaders times a time.
pub data Ratio { part: i128, whole: i128 }

// What's in some buckets: their blocks of each kind, and their iron as an Assay counts it.
pub data Haul { buckets: Int = 0, ore: Int = 0, waste: Int = 0, iron: Int = 0 }

fn Haul.add(edit self, cave: Cave, bucket: [BlockId]) {
  @buckets += 1
  for id in bucket {
    rock = cave.rocks[id]
    @iron += rock.grade.units
    match rock.kind {
      :ore => @ore += 1
      :waste => @waste += 1
    }
  }
}

pub fn Haul.dilution(self) -> Ratio { Ratio { part: @waste, whole: @ore + @waste } }

pub fn Haul.grade(self) -> Ratio { Ratio { part: @iron, whole: 10_000 * (@ore + @waste) } }

fn for_each_bucket(outcome: Outcome, visit: fn(Draw, [BlockId])) {
  for i, draw in outcome.draws { visit(draw, outcome.cave.buckets[i]) }
}

pub fn haul_where(outcome: Outcome, wanted: fn(Draw) -> Bool) -> Haul {
  var haul = Haul {}
  for_each_bucket(outcome, (draw, bucket) => if wanted(draw) { haul.add(outcome.cave, bucket) })
  haul
}

pub fn hauls_by_point(outcome: Outcome) -> List<Haul> {
  var hauls = List.filled(outcome.points.size, Haul {})
  for_each_bucket(outcome, (draw, bucket) => hauls[draw.point].add(outcome.cave, bucket))
  hauls
}

// How many blocks of ore the cave began with.
pub fn all_ore(cave: Cave) -> Int { cave.rocks.count(rock => rock.kind is :ore) }

pub fn holds_ore(cave: Cave, cell: Cell) -> Bool {
  cell is :block(id) and cave.rocks[id].kind is :ore
}

// The three counts of ore are made separately, so that a report that doesn't add up is never shown.
pub data Tally { ore: Int, drawn: Haul, stranded: Int, seconds: Int, idle: Ratio }
  where drawn.ore + stranded == ore

pub fn Tally.new(outcome: Outcome, plan: Plan) -> Tally {
  claim result.ore == outcome.cave.rocks.count(rock => rock.kind is :ore)

  cave = outcome.cave
  Tally {
    ore: all_ore(cave),
    drawn: haul_where(outcome, _ => true),
    stranded: cave.cells.count(cell => holds_ore(cave, cell)),
    seconds: outcome.seconds,
    idle: idle_share(outcome, plan),
  }
}

pub fn Tally.recovery(self) -> Ratio { Ratio { part: @drawn.ore, whole: @ore } }

// The share of all the loaders' time that wasn't spent on trips.
fn idle_share(outcome: Outcome, plan: Plan) -> Ratio {
  whole = i128(plan.loaders) * outcome.seconds
  var on_trips = 0
  for at, site in plan.points {
    trip_seconds = 2 * Int(site.travel_seconds) + plan.loading_seconds
    on_trips += outcome.points[at].buckets.size * trip_seconds
  }

  Ratio { part: whole - on_trips, whole }
}
