import sim
import ./grid

fn site(name: Str, x: Int, y: Int, z: Int, after: List<Text> = []) -> Text {
  json.encode(Site { name, x, y, z, travel_seconds: 30, after })
}

fn read(settings: Str, sites: [Text] = [site("A", 1, 1, 1)]) -> Plan {
  parse("\{{settings}, \"points\": [{sites.join(", ")}]}", grid.parse("w w w\n\n60 60 #"))
}

fn problem(settings: Str, sites: [Text] = [site("A", 1, 1, 1)]) -> Text {
  _ = read(settings, sites) catch BadPlan(e) { return e.message }
  "accepted"
}

test "only the points and the cutoff are required" {
  expect read(`"cutoff": 32.5`) == Plan {
    points: [Site { name: "A", x: 1, y: 1, z: 1, travel_seconds: 30 }],
    cutoff: 32.5,
    recent_buckets: 5,
    bucket_blocks: 4,
    spread: 40,
    loaders: 1,
    loading_seconds: 60,
    hours: none,
  }

  expect problem(`"loaders": 2`).contains("cutoff")
}

test "a setting that's misspelled or out of range is refused by name" {
  (name, value) = each(
    ("loader", "2"),
    ("loaders", "0"),
    ("recent_buckets", "0"),
    ("bucket_blocks", "1001"),
    ("spread", "100"),
    ("loading_seconds", "-1"),
    ("hours", "0"),
  )
  expect problem("\"cutoff\": 30, \"{name}\": {value}").contains(name)
}

test "a cutoff has to be a grade that waste is below" {
  expect problem("\"cutoff\": {each("0", "-1", "100.01")}").contains("cutoff")
}

test "each point needs a cell of broken rock and a name of its own" {
  cutoff = `"cutoff": 30`
  expect problem(cutoff, []).contains("needs at least one loading point")
  expect problem(cutoff, [site("A", 3, 1, 1)]) == `point "A" is in solid rock`
  expect problem(cutoff, [site("A", 1, 1, 1), site("A", 2, 1, 1)])
    == `point "A" has the same name as another`
  expect problem(cutoff, [site("A", 1, 1, 1), site("B", 1, 1, 1)])
    == `point "B" is in the same cell as another`
  (x, y, z) = each((0, 1, 1), (4, 1, 1), (1, 2, 1), (1, 1, 3), (1, 1, Int.min_value()))
  expect problem(cutoff, [site("A", x, y, z)])
    == `point "A" is outside the grid, which is 3 x 1 x 2`
}

// What a reader sees in a name, and two ways to type it.
table Piece  | composed: Str | decomposed: Str {
  capital    | "A"           | "A"
  small      | "a"           | "a"
  greek      | "\u{391}"     | "\u{391}"
  wide       | "\u{ff21}"    | "\u{ff21}"
  spaced     | "A A"         | "A A"
  ring       | "\u{c5}"      | "A\u{30a}"
  small_ring | "\u{e5}"      | "a\u{30a}"
  dots       | "\u{c4}"      | "A\u{308}"
  two_marks  | "\u{1ec7}"    | "\u{ea}\u{323}"
}

type Pieces = List<Piece> where 1 <= it.size <= 3

// One of the ways to type a name, which may have spaces at either end.
fn typed(pieces: [Piece]) -> Text {
  ends: List<Text> = ["", " ", "\t", "\u{a0}", " \u{3000}"]
  letters = pieces.map(piece => if Sim.below(2) == 0 { piece.composed } else { piece.decomposed })
  "{sim.one_of(ends)}{letters.join("")}{sim.one_of(ends)}"
}

test "however they're typed, names clash just if their letters are the same" (
  first: Pieces,
  other: Pieces,
) {
  second = each(first, other)
  written = [typed(first), "B", typed(second)]
  sites = List.filled_by(3, at => site(written[at], 1 + at, 1, 2))
  if first == second {
    expect problem(`"cutoff": 30`, sites) == "point \"{written[2]}\" has the same name as another"
  } else {
    expect read(`"cutoff": 30`, sites).points.map(point => point.name) == written
  }
}

test "capitals, accents and other alphabets tell names apart" {
  (a, b) = (each(Piece.all), each(Piece.all))
  sites = [site(a.composed, 1, 1, 1), site(b.decomposed, 2, 1, 1)]
  expect (problem(`"cutoff": 30`, sites) == "accepted") == (a != b)
}

// The point A, with more fields.
fn site_with(fields: Str) -> Text {
  `{"name": "A", "x": 1, "y": 1, "z": 1, "travel_seconds": 30` + fields + "}"
}

test "a point waits for nothing by default, and a delay has the range of a travel time" {
  cutoff = `"cutoff": 30`
  plain = read(cutoff, [site_with("")]).points[0]
  expect plain.after.is_empty() and plain.delay_seconds == 0
  expect problem(cutoff, [site_with(`, "delay_seconds": 4294967295`)]) == "accepted"
  (name, value) = each(
    ("delay_seconds", "-1"),
    ("delay_seconds", "4294967296"),
    ("delay_seconds", "0.5"),
    ("after", `"B"`),
    ("after", "[1]"),
  )
  expect problem(cutoff, [site_with(", \"{name}\": {value}")]).contains(name)
}

test "a minimum is 0 by default, and has the range of a travel time" {
  (field, minimum) =
    each(("", 0), (`, "min_buckets": 0`, 0), (`, "min_buckets": 4294967295`, 4_294_967_295))
  expect read(`"cutoff": 30`, [site_with(field)]).points[0].min_buckets == minimum
}

test "any other minimum is refused by name" {
  value = each("-1", "4294967296", "1e30", "0.5", `"2"`, "null", "true", "[2]")
  expect problem(`"cutoff": 30`, [site_with(", \"min_buckets\": {value}")]).contains("min_buckets")
}

const names: List<Text> = ["A", "B", "C", "D", "E"]

// What's wrong with a plan whose points, from A on, have these `after` lists.
fn order_problem(after: [List<Text>]) -> Text {
  sites = List.filled_by(after.size, at => site(names[at], 1 + at % 3, 1, 2 - at / 3, after[at]))
  problem(`"cutoff": 30`, sites)
}

test "a point may wait for any others, and name one twice" {
  expect order_problem([["C", "B", "C"], ["D"], ["D"], []]) == "accepted"
}

test "a name in `after` has to be exact" {
  name = each("a", "A ", "", "Z")
  expect order_problem([[], ["A", name]])
    == "point \"B\" is after \"{name}\", but no point has that name"
}

test "`after` doesn't take another way of typing a name" {
  (name, wanted) = each(("A ", "A"), ("\u{c5}", "A\u{30a}"), ("A\u{30a}", "\u{c5}"))
  expect problem(`"cutoff": 30`, [site(name, 1, 1, 1), site("B", 2, 1, 1, [name])]) == "accepted"
  expect problem(`"cutoff": 30`, [site(name, 1, 1, 1), site("B", 2, 1, 1, [wanted])])
    == "point \"B\" is after \"{wanted}\", but no point has that name"
}

test "a circle is named without the points that only lead into it or out of it" {
  expect order_problem([["A"]]) == `points wait in a circle: "A" after "A"`
  expect order_problem([[], ["C"], ["A", "D"], ["E"], ["C"]])
    == `points wait in a circle: "C" after "D" after "E" after "C"`
}

test "other mistakes come first, then an unknown name, and then a circle" {
  expect problem(`"cutoff": 30`, [site("A", 1, 1, 1, ["A", "Z"]), site("B", 3, 1, 1)])
    == `point "B" is in solid rock`
  expect order_problem([["A"], ["Z"]]) == `point "B" is after "Z", but no point has that name`
}

type Place = Int where 0 <= it < 5

test "a plan is refused for a real circle, or else can be worked" (waits: List<(Place, Place)>) {
  var after = List.filled(5, List<Text>())
  for (at, other) in waits { after[at].push(names[other]) }
  message = order_problem(after)
  if message.strip_prefix("points wait in a circle: ") is some(listed) {
    circle = listed.replace(`"`, "").split_text(" after ").map(name => "{name}")
    expect circle.first() == circle.last() and Set.of(circle).size == circle.size - 1
    for i in 1..circle.size {
      expect waits.any(((at, other)) => names[at] == circle[i - 1] and names[other] == circle[i])
    }
  } else {
    var finished = Set<Text>()
    for _round in 0..5 {
      for at, earlier in after {
        if earlier.all(name => finished.has(name)) { finished.add(names[at]) }
      }
    }

    expect message == "accepted" and finished.size == 5
  }
}
