import ./grid

fn site(name: Str, x: Int, y: Int, z: Int) -> Text {
  json.encode(Site { name, x, y, z, travel_seconds: 30 })
}

fn read(settings: Str, sites: [Text] = [site("A", 1, 1, 1)]) -> Plan {
  parse("\{{settings}, \"points\": [{sites.join(", ")}]}", grid.parse("w w w\n\n60 60 #"))
}

fn problem(settings: Str, sites: [Text] = [site("A", 1, 1, 1)]) -> Text {
  _ = read(settings, sites) catch BadPlan(e) { return e.message }
  "accepted"
}

test "only the points and the cutoff are required" {
  expect read(`"cutoff": 32.5`) == Plan {
    points: [Site { name: "A", x: 1, y: 1, z: 1, travel_seconds: 30 }],
    cutoff: 32.5,
    recent_buckets: 5,
    bucket_blocks: 4,
    spread: 40,
    loaders: 1,
    loading_seconds: 60,
    hours: none,
  }

  expect problem(`"loaders": 2`).contains("cutoff")
}

test "a setting that's misspelled or out of range is refused by name" {
  (name, value) = each(
    ("loader", "2"),
    ("loaders", "0"),
    ("recent_buckets", "0"),
    ("bucket_blocks", "1001"),
    ("spread", "100"),
    ("loading_seconds", "-1"),
    ("hours", "0"),
  )
  expect problem("\"cutoff\": 30, \"{name}\": {value}").contains(name)
}

test "a cutoff has to be a grade that waste is below" {
  expect problem("\"cutoff\": {each("0", "-1", "100.01")}").contains("cutoff")
}

test "each point needs a cell of broken rock and a name of its own" {
  cutoff = `"cutoff": 30`
  expect problem(cutoff, []).contains("needs at least one loading point")
  expect problem(cutoff, [site("A", 3, 1, 1)]) == `point "A" is in solid rock`
  expect problem(cutoff, [site("A", 1, 1, 1), site("A", 2, 1, 1)])
    == `point "A" has the same name as another`
  expect problem(cutoff, [site("A", 1, 1, 1), site("B", 1, 1, 1)])
    == `point "B" is in the same cell as another`
  (x, y, z) = each((0, 1, 1), (4, 1, 1), (1, 2, 1), (1, 1, 3), (1, 1, Int.min_value()))
  expect problem(cutoff, [site("A", x, y, z)])
    == `point "A" is outside the grid, which is 3 x 1 x 2`
}
