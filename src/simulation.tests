import ./grid { Ground, Shape }
import ./plan { Site, TimeLimit }
import ./rock { Rock }
import ./tally { Ratio, Tally }

// A's column is poor and near, and B's is rich and far. With no spread, chance plays no part.
fn two_columns(rule: Rule, loaders: Int = 1, hours: TimeLimit? = none) -> Outcome {
  plan = Plan {
    points: [
      Site { name: "A", x: 1, y: 1, z: 1, travel_seconds: 3 },
      Site { name: "B", x: 2, y: 1, z: 1, travel_seconds: 10 },
    ],
    cutoff: 30,
    recent_buckets: 1,
    bucket_blocks: 1,
    spread: 0,
    loaders,
    loading_seconds: 10,
    hours,
  }

  run(grid.parse("40 60\n\n40 60"), plan, rule, 1)
}

fn timetable(outcome: Outcome) -> Text {
  outcome.draws.map(draw => "{Char('A' + u8(draw.point))}{draw.second}").join(" ")
}

test "one loader alternates, or finishes the richer point first" {
  expect timetable(two_columns(:even)) == "A3 B26 A49 B72 A95 B118"
  expect timetable(two_columns(:richest)) == "A3 B26 B56 B86 A109 A125"
  expect two_columns(each(Rule.all)).seconds == 138
}

test "loaders work at the same time, but one to a tunnel" {
  loaders = each(2, 3, Int.max_value())
  expect timetable(two_columns(:richest, loaders)) == "A3 B10 A19 A35 B40 B70"
  expect timetable(two_columns(:even, loaders)) == "A3 B10 A19 B40 A43 B70"
}

test "no loader sets out after the time limit, but one that has left finishes its trip" {
  outcome = two_columns(:even, hours: 0.01)
  expect timetable(outcome) == "A3 B26" and outcome.seconds == 46
  expect outcome.points.all(point => point.is_open())
}

test "a loader that gets back just as the hours are up stays at the tip" {
  outcome = two_columns(:even, hours: 0.03)
  expect timetable(outcome) == "A3 B26 A49 B72 A95" and outcome.seconds == 108
}

test "each point has luck of its own, so identical chambers give different buckets" {
  points = List.filled_by(20, at => {
    Site { name: "{at}", x: 2 + 4 * at, y: 1, z: 1, travel_seconds: 1 }
  })

  chambers = grid.parse("{"40 50 60 # ".repeat(20)}\n\n".repeat(30))
  outcome = run(chambers, Plan { points, cutoff: 30, bucket_blocks: 1 }, :even, 1)
  for point in outcome.points {
    expect outcome.points.count(other => other.buckets == point.buckets) == 1
  }
}

type Few = Int where 1 <= it <= 3
type Several = Int where 1 <= it <= 50
type Moments = u32 where it <= 4
type TravelTimes = List<Moments> where it.size >= 1
type Pause = u32 where it <= 40
type Minimum = u32 where it <= 12
type Place = Int where 0 <= it < 40

// A small mine, with a point for each travel time. Its rock is made from the seed. A place counts
// around the points, and `links` has pairs of which one waits for the other.
data Case {
  seed: u32,
  rule: Rule,
  travel: TravelTimes,
  loading: Moments,
  loaders: Several,
  recent_buckets: Few,
  bucket_blocks: Few,
  has_time_limit: Bool,
  links: List<(Place, Place)> = [],
  delays: List<Pause> = [],
  minimums: List<Minimum> = [],
}

// Of two linked points, the one that's later in a shuffled order waits, so there's no circle.
fn Case.after(self) -> List<List<Int>> {
  var ranks = List.filled_by(@travel.size, at => at), rng = random.new(@seed)
  rng.shuffle(edit ranks)
  var after = List.filled(@travel.size, List<Int>())
  for (a, b) in @links {
    pair = [a % @travel.size, b % @travel.size].sorted_by(at => ranks[at])
    if pair[0] != pair[1] { after[pair[1]].push(pair[0]) }
  }

  after
}

fn Case.delay(self, at: Int) -> u32 { @delays.get(at) else 0 }

fn Case.minimum(self, at: Int) -> u32 { @minimums.get(at) else 0 }

// Runs a test on this case, and again with every point open from the start.
fn Case.with_and_without_order(self) -> Case {
  if each(true, false) { self } else { Case { ..self, links: [], delays: [] } }
}

// Runs a test on this case, and again with no point having a minimum.
fn Case.with_and_without_minimums(self) -> Case {
  if each(true, false) { self } else { Case { ..self, minimums: [] } }
}

fn Case.grid(self) -> Grid {
  var rng = random.new(@seed)
  level = 2 * @travel.size
  cells = List.filled_by(10 * level, i => match rng.below(6) {
    0 if i < 9 * level => Ground.solid
    1 => :broken(Rock { kind: :waste, grade: 10 })
    else => :broken(Rock { kind: :ore, grade: rng.choice<rock.Grade>([30, 45, 60]) else 30 })
  })

  Grid { shape: Shape { x: @travel.size, y: 2, z: 10 }, cells }
}

fn Case.plan(self) -> Plan {
  after = @after()
  Plan {
    points: List.filled_by(@travel.size, at => {
      Site {
        name: "{at}",
        x: 1 + at,
        y: 1 + at % 2,
        z: 1,
        travel_seconds: @travel[at],
        after: after[at].map(other => "{other}"),
        delay_seconds: @delay(at),
        min_buckets: @minimum(at),
      }
    }),
    cutoff: 30,
    recent_buckets: @recent_buckets,
    bucket_blocks: @bucket_blocks,
    loaders: @loaders,
    loading_seconds: @loading,
    hours: if @has_time_limit { 0.01 } else { none },
  }
}

fn Case.outcome(self) -> Outcome { run(@grid(), @plan(), @rule, @seed) }

// The model. It's given each point's bucket grades and nothing of the cave, so if it draws in the
// same order, dispatch can't have used anything else.
data ModelPoint {
  grades: List<F64> = [],
  is_closed: Bool = false,
  scoop_at: Int? = none,
  free_at: Int = 0,
  opened: Int? = none,
  count: Int = 0,
}

fn ModelPoint.is_open(self) -> Bool { @opened is not none and not @is_closed }

fn ModelPoint.is_busy(self, now: Int) -> Bool { @scoop_at is not none or @free_at > now }

fn ModelPoint.average(self, count: Size) -> F64 {
  recent = @grades.last_items(count)
  if recent.is_empty() { F64.infinity() } else { recent.sum() / F64(recent.size) }
}

fn model_choice(points: [ModelPoint], case: Case, now: Int) -> Int? {
  free = List
    .filled_by(points.size, at => at)
    .filter(at => points[at].is_open() and not points[at].is_busy(now))
  if case.rule is :richest {
    untried = free.filter(at => points[at].grades.is_empty())
    short = free
      .filter(at => points[at].grades.size < case.minimum(at))
      .sorted_by(at => points[at].grades.size - case.minimum(at))
    by_grade = free.sorted_by(at => -points[at].average(case.recent_buckets))
    return (untried + short + by_grade).first()
  }

  free.first_where(at => {
    points.all(other => not other.is_open() or other.count >= points[at].count)
  })
}

data ModelRun { draws: List<Draw>, spans: List<Span>, seconds: Int, busy_seconds: Int }

fn model_run(case: Case, buckets: [List<rock.Assay>]) -> ModelRun {
  after = case.after()
  var points = List.filled(case.travel.size, ModelPoint {}), draws = List<Draw>()
  var now = 0, busy_seconds = 0
  while now < 440 * points.size {
    for at in 0..points.size {
      edit point = points[at]
      if point.scoop_at != now { continue }
      point.scoop_at = none
      bucket = buckets[at][point.grades.size]
      draws.push(Draw { point: at, second: now })

      // Full buckets are the same size, so their iron stands for their grade, with no rounding.
      point.grades.push(F64(bucket.iron))
      point.count += 1
      point.is_closed = bucket.blocks < case.bucket_blocks
        or (point.grades.size >= case.recent_buckets
          and point.average(case.recent_buckets) < F64(3000 * case.bucket_blocks))
    }

    is_too_late = case.has_time_limit and now >= 36
    for at, earlier in after {
      if is_too_late or points[at].opened is not none { continue }
      since = now - case.delay(at)
      if since >= 0
          and earlier.all(other => points[other].is_closed and points[other].free_at <= since) {
        points[at].count =
          points.filter(each => each.is_open()).map(each => each.count).min() else 0
        points[at].opened = now
      }
    }

    while not is_too_late and points.count(point => point.is_busy(now)) < case.loaders {
      at = model_choice(points, case, now) else break
      points[at].scoop_at = now + case.travel[at]
      points[at].free_at = now + 2 * case.travel[at] + case.loading
    }

    // A loader with no way to drive scoops in the second that it sets out.
    if not points.any(point => point.scoop_at == now) {
      busy_seconds += points.count(point => point.is_busy(now))
      now += 1
    }
  }

  spans = points.map(point => {
    Span { opened: point.opened, finished: if point.is_closed { point.free_at } else { none } }
  })

  ModelRun { draws, spans, seconds: points.map(point => point.free_at).max() else 0, busy_seconds }
}

fn check_against_model(case: Case) {
  outcome = case.outcome()
  model = model_run(case, outcome.points.map(point => point.buckets))
  expect outcome.draws == model.draws
  expect outcome.spans == model.spans and outcome.seconds == model.seconds
  whole = case.loaders * model.seconds
  expect Tally(outcome, case.plan()).idle == Ratio { part: whole - model.busy_seconds, whole }
}

test "matches a model that ticks each second and sees only bucket grades" (case: Case) {
  check_against_model(case.with_and_without_order().with_and_without_minimums())
}

test "matches that model in a mine of forty points" {
  case = Case {
    seed: 1,
    rule: each(Rule.all),
    travel: List.filled_by(40, at => u32(1 + at % 4)),
    loading: 2,
    loaders: each(1, 7, 50),
    recent_buckets: 2,
    bucket_blocks: 2,
    has_time_limit: false,
    links: List.filled_by(36, at => (Place(at), Place(at + 4))),
    delays: List.filled_by(40, at => Pause(at % 7)),
    minimums: List.filled_by(40, at => Minimum(at % 9)),
  }

  check_against_model(case.with_and_without_order().with_and_without_minimums())
}

test "matches that model when much happens in the same second" {
  seed = u32(each(0..150))
  var rng = random.new(seed)
  case = Case {
    seed,
    rule: each(Rule.all),
    travel: List.filled_by(6, _ => u32(rng.below(2))),
    loading: u32(rng.below(3) / 2),
    loaders: 1 + rng.below(4),
    recent_buckets: 1,
    bucket_blocks: 1,
    has_time_limit: rng.below(2) == 0,
    links: List.filled_by(4, _ => (Place(rng.below(6)), Place(rng.below(6)))),
    delays: List.filled_by(6, _ => Pause(rng.below(3) / 2)),
    minimums: List.filled_by(6, _ => Minimum(rng.below(6))),
  }

  check_against_model(case.with_and_without_minimums())
}

test "without a time limit, a run ends with every point closed" (mine: Case) {
  case = Case { ..mine, has_time_limit: false }.with_and_without_order()
  expect case.outcome().points.all(point => point.is_closed())
}

test "the points' records match the cave's buckets" (mine: Case) {
  case = mine.with_and_without_order()
  outcome = case.outcome()
  expect outcome.draws.size == outcome.cave.buckets.size
  var records = List.filled(case.travel.size, List<rock.Assay>())
  for i, bucket in outcome.cave.buckets {
    iron = bucket.sum(id => outcome.cave.rocks[id].grade.units)
    records[outcome.draws[i].point].push(rock.Assay { blocks: bucket.size, iron })
  }

  expect records == outcome.points.map(point => point.buckets)
}

test "the same seed repeats its run" (mine: Case) {
  case = mine.with_and_without_order()
  outcome = case.outcome()
  again = case.outcome()
  expect again.rule == outcome.rule and again.seconds == outcome.seconds
  expect again.points == outcome.points and again.draws == outcome.draws
  expect again.spans == outcome.spans
  expect again.cave.shape == outcome.cave.shape and again.cave.spread == outcome.cave.spread
  expect again.cave.cells == outcome.cave.cells and again.cave.rocks == outcome.cave.rocks
  expect again.cave.buckets == outcome.cave.buckets
}
