// These tests run the real main on a simulated machine.
import json
import server/scenarios { CommandResult, run_command, write_file }

// With no spread, each point drains its own column, so the reports can be worked out by hand. A
// closes on the waste in its column and strands the ore over it, and B runs dry. The third has
// none.
const columns = """
  50  #   30

  w10 60  30

  40  60  30
  """

const two_points = """
  \{"cutoff": 30, "recent_buckets": 1, "bucket_blocks": 1, "spread": 0, "points": [
    \{"name": "A", "x": 1, "y": 1, "z": 1, "travel_seconds": 30},
    \{"name": "B", "x": 2, "y": 1, "z": 1, "travel_seconds": 60}
  ]}
  """

fn with_tool(scene: fn()) {
  scenarios.run(main, autostart: false, files: [("grid", columns), ("plan", two_points)], scene)
}

fn refusal(message: Str) -> CommandResult {
  CommandResult { exit_code: 2, stderr: "oredraw: {message}\n" }
}

const whole_report = """
  Cave: 3 x 1 x 3 cells, with 7 blocks of ore
  Plan: 2 points, 1 loader, cutoff 30.00% over 1 bucket, seed 1

  Totals                   Even  Richest
  Recovery                42.9%    42.9%
  Dilution                25.0%    25.0%
  Grade drawn             42.5%    42.5%
  Ore blocks recovered        3        3
  Ore blocks stranded         4        4
  Waste blocks drawn          1        1
  Buckets                     5        5
  Time                  0:13:00  0:13:00
  Loaders idle             0.0%     0.0%

  So far   Even: recovery  dilution  Richest: recovery  dilution
  0:03:15           28.6%      0.0%              28.6%      0.0%
  0:06:30           28.6%     33.3%              42.9%      0.0%
  0:09:45           42.9%     25.0%              42.9%      0.0%
  0:13:00           42.9%     25.0%              42.9%     25.0%

  Even, by point  Buckets  Ore  Waste  Grade  Status
  A                     2    1      1  25.0%  closed: below cutoff
  B                     3    2      0  60.0%  closed: ran dry

  Richest, by point  Buckets  Ore  Waste  Grade  Status
  A                        2    1      1  25.0%  closed: below cutoff
  B                        3    2      0  60.0%  closed: ran dry

  Cross section at y=1
  z  Even: 4 stranded  Richest: 4 stranded
  3  ·#█               ·#█
  2  · █               · █
  1  ▲▲█               ▲▲█
  x  1                 1

  Cross section at x=1
  z  Even: 1 stranded  Richest: 1 stranded
  3  ·                 ·
  2  ·                 ·
  1  ▲                 ▲
  y  1                 1

  █ stranded ore   · waste   # solid rock   ▲ loading point   (a blank is a void)

  """

test "a whole report" with scenarios {
  with_tool(() => {
    expect run_command("grid plan") == CommandResult { stdout: whole_report }
  })
}

// With time for three trips, Even goes to A, B and A, and Richest goes to A, B and B. So the rules
// differ in every table, and A's three coordinates differ too.
const short_shift = """
  \{"cutoff": 30, "recent_buckets": 1, "bucket_blocks": 1, "spread": 0, "hours": 0.1, "points": [
    \{"name": "A", "x": 3, "y": 2, "z": 1, "travel_seconds": 30},
    \{"name": "B", "x": 2, "y": 2, "z": 1, "travel_seconds": 60}
  ]}
  """

const short_shift_report = """
  Cave: 3 x 2 x 3 cells, with 5 blocks of ore
  Plan: 2 points, 1 loader, cutoff 30.00% over 1 bucket, time limit 0.10 h, seed 1

  Totals                   Even  Richest
  Recovery                40.0%    60.0%
  Dilution                33.3%     0.0%
  Grade drawn             36.7%    53.3%
  Ore blocks recovered        2        3
  Ore blocks stranded         3        2
  Waste blocks drawn          1        0
  Buckets                     3        3
  Time                  0:07:00  0:08:00
  Loaders idle             0.0%     0.0%

  Over 2 seeds                  Even         Richest
  Recovery, overall            40.0%           60.0%
  Recovery, range     40.0% to 40.0%  60.0% to 60.0%
  Recovery, runs won               0               2
  Dilution, overall            33.3%            0.0%
  Dilution, range     33.3% to 33.3%    0.0% to 0.0%
  Dilution, runs won               0               2

  So far   Even: recovery  dilution  Richest: recovery  dilution
  0:02:00           20.0%      0.0%              20.0%      0.0%
  0:04:00           40.0%      0.0%              40.0%      0.0%
  0:06:00           40.0%     33.3%              60.0%      0.0%
  0:08:00           40.0%     33.3%              60.0%      0.0%

  Even, by point  Buckets  Ore  Waste  Grade  Status
  A                     2    1      1  25.0%  closed: below cutoff
  B                     1    1      0  60.0%  still open

  Richest, by point  Buckets  Ore  Waste  Grade  Status
  A                        1    1      0  40.0%  still open
  B                        2    2      0  60.0%  still open

  Cross section at y=2
  z  Even: 3 stranded  Richest: 2 stranded
  3  #··               #··
  2  #█·               #·█
  1  #▲▲               #▲▲
  x  1                 1

  Cross section at x=3
  z  Even: 1 stranded  Richest: 1 stranded
  3  #·                #·
  2  #·                #█
  1  #▲                #▲
  y  1                 1

  █ stranded ore   · waste   # solid rock   ▲ loading point   (a blank is a void)

  """

test "a whole report in which the rules differ" with scenarios {
  with_tool(() => {
    write_file("grid", "# # #\n# 60 50\n\n# # #\n# 60 w10\n\n# # #\n# 60 40\n")
    write_file("plan", short_shift)
    expect run_command("grid plan --runs 2") == CommandResult { stdout: short_shift_report }
  })
}

test "the planner can choose the cross sections" with scenarios {
  with_tool(() => {
    report = run_command("grid plan --section z=2 --section x=3").stdout
    expect report.lines().filter(line => line.starts_with("Cross"))
      == ["Cross section at z=2", "Cross section at x=3"]
    expect run_command("grid plan --section y=2")
      == refusal("--section y=2 is outside the grid, which is 3 x 1 x 3")
    expect run_command("grid plan --section top").stderr.contains("must be x=N, y=N or z=N")
  })
}

test "any seed can start a series of runs" with scenarios {
  with_tool(() => {
    seed = each(Int.min_value(), 0, Int.max_value())
    report = run_command("grid plan --runs 3 --seed {seed}").stdout.words().list().join(" ")
    expect report.contains("Over 3 seeds Even Richest Recovery, overall 42.9% 42.9%")
    expect run_command("grid plan --runs 0").exit_code == 2
  })
}

test "a cave with no ore has no recovery" with scenarios {
  with_tool(() => {
    write_file("grid", "w w")
    report = run_command("grid plan").stdout.words().list().join(" ")
    expect report.contains("Recovery - - Dilution 100.0% 100.0%")
  })
}

test "a time limit leaves points open" with scenarios {
  with_tool(() => {
    write_file("plan", two_points.replace(`"spread"`, `"hours": 0.01, "spread"`))
    report = run_command("grid plan").stdout.words().list().join(" ")
    expect report.contains("time limit 0.01 h")
    expect report.contains("A 1 1 0 40.0% still open B 0 0 0 - still open")
  })
}

// A's two trips take 4 minutes, and B's three take 9, which is the whole run.
test "loaders are idle for the time that they don't spend on trips" with scenarios {
  (loaders, idle) = each((2, "27.8%"), (3, "51.9%"), (Int.max_value(), "100.0%"))
  with_tool(() => {
    write_file("plan", two_points.replace(`"spread"`, "\"loaders\": {loaders}, \"spread\""))
    expect rows_of(run_command("grid plan").stdout, "Loaders idle") == [[idle, idle]]
  })
}

test "the longest trips leave no idle time, and instant ones have no share" with scenarios {
  (seconds, idle) = each((u32.max_value(), "0.0%"), (u32(0), "-"))
  site = plan.Site { name: "A", x: 1, y: 1, z: 1, travel_seconds: seconds }
  with_tool(() => {
    write_file("plan", json.encode(Plan { points: [site], cutoff: 30, loading_seconds: seconds }))
    expect rows_of(run_command("grid plan").stdout, "Loaders idle") == [[idle, idle]]
  })
}

test "a mistake in a file is reported with the file's name" with scenarios {
  with_tool(() => {
    expect run_command("lost plan") == refusal("lost: no such file or folder")
    expect run_command("grid lost") == refusal("lost: no such file or folder")
    write_file("grid", "w #")
    expect run_command("grid plan") == refusal(`plan: point "B" is in solid rock`)
    write_file("grid", "w w\nw\n")
    expect run_command("grid plan")
      == refusal("grid: line 2: this row has 1 block, but the first has 2")
  })
}

test "a grid whose lines end in a lone CR is refused, and not taken for one row" with scenarios {
  with_tool(() => {
    write_file("grid", "60 60\r\r60 60\r")
    expect run_command("grid plan")
      == refusal("grid: line 1: this line has to end with LF or CR LF")
  })
}

const one_point = """
  \{"cutoff": 30, "recent_buckets": 1, "bucket_blocks": 1, "spread": 0, "points": [
    \{"name": "A", "x": 1, "y": 1, "z": 1, "travel_seconds": 30}
  ]}
  """

fn run_on_grid(text: Str) -> CommandResult {
  write_file("grid", text)
  write_file("plan", one_point)
  run_command("grid plan --section y=1")
}

test "ore with no iron is refused" with scenarios {
  with_tool(() => {
    expect run_on_grid("w w\n\n50 0.00\n\n60 0\n")
      == refusal(`grid: line 3: "0.00" is ore with no iron: write w for barren waste`)
  })
}

test "a label between two rows of one level is refused" with scenarios {
  with_tool(() => {
    expect run_on_grid("// z=2\n50 50\n// z=1\n60 60\n") == refusal(
      "grid: line 3: this label is inside a level: levels need a blank line between them"
    )
  })
}

test "a label that names another level is refused" with scenarios {
  (text, line, z) = each(
    ("// A small panel\n// z=1\n60 60\n\n// z=2\nw w\n", 2, 2),
    ("// z=4\nw w\n\n// z=2\n50 50\n\n// z=1\n60 60\n", 1, 3),
    ("// z=3\r\nw w\r\n\r\n50 50\r\n\r\n\t//z = 2 \r\n60 60\r\n", 6, 1),
    ("50 50\n\n// z=99999999999999999999999\n60 60\n", 3, 1),
  )
  with_tool(() => {
    expect run_on_grid(text) == refusal(
      "grid: line {line}: this label's level is really z={z}: levels are listed from the top down"
    )
  })
}

test "a label with a capital Z or invisible marks is checked like any other" with scenarios {
  (text, line) = each(
    ("\u{feff}// z=3\nw w\n\n\u{feff}// z=1\n60 60\n\n\u{feff}// z=2\n50 50\n", 4),
    ("// A small panel\n//\u{200b} Z=1\u{a0}\n60 60\n\nw w\n", 2),
  )
  with_tool(() => {
    expect run_on_grid(text) == refusal(
      "grid: line {line}: this label's level is really z=2: levels are listed from the top down"
    )
  })
}

test "a label after the last row is refused" with scenarios {
  with_tool(() => {
    expect run_on_grid("50 50\n\n60 60\n\n// z=1\n")
      == refusal("grid: line 5: no level follows this label")
  })
}

test "correct labels and ordinary comments don't change the report" with scenarios {
  (labeled, bare) = each(
    ("// z=3\n// the cap\nw w\n\n50 50\n  //z = 1\n\n60 60\n", "w w\n\n50 50\n\n60 60\n"),
    (
      "// z=3 is the old haulage level\n50 50 // z=9\n// z=1 lies below\n40 40\n\n// z=1\n60 60\n# #\n",
      "50 50\n40 40\n\n60 60\n# #\n",
    ),
  )
  with_tool(() => {
    expect run_on_grid(labeled) == CommandResult { stdout: run_on_grid(bare).stdout }
  })
}

// Eight levels of 7 x 3 blocks, richer toward one end. Chance and the rule both matter here.
fn wide_grid() -> Text { "{"40 45 50 w10 55 60 65\n".repeat(3)}\n".repeat(8) }

fn wide_plan(xs: [Int]) -> Text {
  sites = xs.map(x => plan.Site { name: "Drift{x}", x, y: 2, z: 1, travel_seconds: u32(10 * x) })
  json.encode(Plan { points: sites, cutoff: 30, recent_buckets: 3, bucket_blocks: 2 })
}

// The words after the label, on each line that starts with it.
fn rows_of(report: Str, label: Str) -> List<List<Text>> {
  report.lines().filter_map(line => (try line.strip_prefix(label)).words().map(word => "{word}"))
}

fn total(rows: [List<Text>], column: Size) -> Int {
  rows.sum(row => row[column].to_int() else panic("that column holds counts"))
}

test "every part of the report agrees with its own rule's totals" with scenarios {
  with_tool(() => {
    write_file("grid", wide_grid())
    write_file("plan", wide_plan([2, 4, 6]))
    levels = List.filled_by(8, i => "--section z={i + 1}").join(" ")
    report = run_command("grid plan --seed 3 {levels}").stdout
    recovered = rows_of(report, "Ore blocks recovered")
    stranded = rows_of(report, "Ore blocks stranded")

    // If the rules tied, as they do on some seeds, one's figures could stand in for the other's.
    expect total(recovered, 0) != total(recovered, 1)
    for rule in 0..2 {
      expect total(recovered, rule) + total(stranded, rule) == 6 * 3 * 8
      points = rows_of(report, "Drift")[3 * rule..3 * rule + 3]
      expect total(points, 1) == total(rows_of(report, "Buckets"), rule)
      expect total(points, 2) == total(recovered, rule)
      expect total(points, 3) == total(rows_of(report, "Waste blocks drawn"), rule)
      expect total(rows_of(report, "y  "), 1 + 3 * rule) == total(stranded, rule)
      at_the_end = report.split_text("\n\n").list()[2].lines()[4].words().list()
      expect at_the_end[1 + 2 * rule] == rows_of(report, "Recovery")[0][rule]
      expect at_the_end[2 + 2 * rule] == rows_of(report, "Dilution")[0][rule]
    }
  })
}

test "both rules get the same luck, so with one point they tie on every seed" with scenarios {
  with_tool(() => {
    write_file("grid", wide_grid())
    write_file("plan", wide_plan([6]))
    report = run_command("grid plan --runs 20 --seed {each(-5, 1, 77)}").stdout
    for label in ["Recovery ", "Dilution ", "Grade drawn", "Buckets", "Time"] {
      row = rows_of(report, label)[0]
      expect row[0] == row[1]
    }

    expect rows_of(report, "Recovery, runs won") == [["0", "0"]]
    expect rows_of(report, "Dilution, runs won") == [["0", "0"]]

    // The seeds differ from each other, so the ties aren't for want of chance.
    range = rows_of(report, "Recovery, range")[0]
    expect range[0] != range[2]
  })
}

// With no spread and one block to a bucket, a run can be worked out by hand.
fn run_in_order(grid: Str, settings: Str, points: Str, options: Str = "") -> CommandResult {
  usual = `"cutoff": 30, "bucket_blocks": 1, "spread": 0`
  write_file("grid", grid)
  write_file("plan", "\{{usual}, {settings}, \"points\": [{points}]}")
  run_command("grid plan --section y=1 {options}")
}

test "two points that would show the same name are refused" with scenarios {
  points = """
    \{"name": "\u{c5}", "x": 1, "y": 1, "z": 1, "travel_seconds": 30},
    \{"name": "A\u{30a} ", "x": 2, "y": 1, "z": 1, "travel_seconds": 30}
    """
  with_tool(() => {
    expect run_in_order("w w\n\n60 60\n", `"recent_buckets": 1`, points)
      == refusal("plan: point \"A\u{30a} \" has the same name as another")
  })
}

test "w0, the poorest ore, true labels and names that differ in case are all valid" with scenarios {
  blocks = "// Z=3\nw0 w\n\n\u{feff}// z=2\u{a0}\n50 0.01\n\n// z=-1\n60 60\n"
  points = """
    \{"name": "A", "x": 1, "y": 1, "z": 1, "travel_seconds": 30},
    \{"name": "a", "x": 2, "y": 1, "z": 1, "travel_seconds": 30}
    """
  expected = """
    Cave: 2 x 1 x 3 cells, with 4 blocks of ore
    Plan: 2 points, 1 loader, cutoff 30.00% over 1 bucket, seed 1

    Totals                   Even  Richest
    Recovery               100.0%   100.0%
    Dilution                20.0%    20.0%
    Grade drawn             34.0%    34.0%
    Ore blocks recovered        4        4
    Ore blocks stranded         0        0
    Waste blocks drawn          1        1
    Buckets                     5        5
    Time                  0:10:00  0:10:00
    Loaders idle             0.0%     0.0%

    So far   Even: recovery  dilution  Richest: recovery  dilution
    0:02:30           50.0%      0.0%              50.0%      0.0%
    0:05:00           75.0%      0.0%              75.0%      0.0%
    0:07:30          100.0%      0.0%             100.0%      0.0%
    0:10:00          100.0%     20.0%             100.0%     20.0%

    Even, by point  Buckets  Ore  Waste  Grade  Status
    A                     3    2      1  36.7%  closed: below cutoff
    a                     2    2      0  30.0%  closed: below cutoff

    Richest, by point  Buckets  Ore  Waste  Grade  Status
    A                        3    2      1  36.7%  closed: below cutoff
    a                        2    2      0  30.0%  closed: below cutoff

    Cross section at y=1
    z  Even: 0 stranded  Richest: 0 stranded
    3  ··                ··
    2  ··                ··
    1  ▲▲                ▲▲
    x  1                 1

    █ stranded ore   · waste   # solid rock   ▲ loading point   (a blank is a void)

    """
  with_tool(() => {
    expect run_in_order(blocks, `"recent_buckets": 1`, points) == CommandResult { stdout: expected }
  })
}

test "an unknown name in `after` is refused" with scenarios {
  points = """
    \{"name": "North", "x": 1, "y": 1, "z": 1, "travel_seconds": 30},
    \{"name": "South", "x": 2, "y": 1, "z": 1, "travel_seconds": 30, "after": ["Nroth"]}
    """
  with_tool(() => {
    expect run_in_order("w w\n\n60 60\n", `"recent_buckets": 1`, points)
      == refusal(`plan: point "South" is after "Nroth", but no point has that name`)
  })
}

test "points that wait in a circle are refused" with scenarios {
  points = """
    \{"name": "East", "x": 1, "y": 1, "z": 1, "travel_seconds": 30},
    \{"name": "West", "x": 2, "y": 1, "z": 1, "travel_seconds": 30, "after": ["North"]},
    \{"name": "North", "x": 3, "y": 1, "z": 1, "travel_seconds": 30, "after": ["East", "South"]},
    \{"name": "South", "x": 4, "y": 1, "z": 1, "travel_seconds": 30, "after": ["North"]}
    """
  with_tool(() => {
    expect run_in_order("w w w w\n\n60 60 60 60\n", `"recent_buckets": 1`, points)
      == refusal(`plan: points wait in a circle: "North" after "South" after "North"`)
  })
}

test "a ring opens a pause after the one before it is finished" with scenarios {
  blocks = "w w\n\n50 40\n\n60 60\n"
  points = """
    \{"name": "R1", "x": 1, "y": 1, "z": 1, "travel_seconds": 30},
    \{"name": "R2", "x": 2, "y": 1, "z": 1, "travel_seconds": 20, "after": ["R1"], "delay_seconds": 600}
    """
  expected = """
    Cave: 2 x 1 x 3 cells, with 4 blocks of ore
    Plan: 2 points, 2 loaders, cutoff 30.00% over 1 bucket, seed 1

    Totals                   Even  Richest
    Recovery               100.0%   100.0%
    Dilution                33.3%    33.3%
    Grade drawn             35.0%    35.0%
    Ore blocks recovered        4        4
    Ore blocks stranded         0        0
    Waste blocks drawn          2        2
    Buckets                     6        6
    Time                  0:21:00  0:21:00
    Loaders idle            73.8%    73.8%

    So far   Even: recovery  dilution  Richest: recovery  dilution
    0:05:15           50.0%     33.3%              50.0%     33.3%
    0:10:30           50.0%     33.3%              50.0%     33.3%
    0:15:45           50.0%     33.3%              50.0%     33.3%
    0:21:00          100.0%     33.3%             100.0%     33.3%

    Even, by point  Buckets  Ore  Waste  Grade   Opened  Finished  Status
    R1                    3    2      1  36.7%  0:00:00   0:06:00  closed: below cutoff
    R2                    3    2      1  33.3%  0:16:00   0:21:00  closed: below cutoff

    Richest, by point  Buckets  Ore  Waste  Grade   Opened  Finished  Status
    R1                       3    2      1  36.7%  0:00:00   0:06:00  closed: below cutoff
    R2                       3    2      1  33.3%  0:16:00   0:21:00  closed: below cutoff

    Cross section at y=1
    z  Even: 0 stranded  Richest: 0 stranded
    3  ··                ··
    2  ··                ··
    1  ▲▲                ▲▲
    x  1                 1

    █ stranded ore   · waste   # solid rock   ▲ loading point   (a blank is a void)

    """
  with_tool(() => {
    expect run_in_order(blocks, `"recent_buckets": 1, "loaders": 2`, points)
      == CommandResult { stdout: expected }
  })
}

test "a late point doesn't hog the loader under Even" with scenarios {
  blocks = "w w w\n\n60 w 50\n\n60 w 50\n\n60 w 50\n\n60 w 50\n\n60 w 50\n\n60 w 50\n\n60 40 50\n\n60 40 20\n"
  points = """
    \{"name": "A", "x": 1, "y": 1, "z": 1, "travel_seconds": 30},
    \{"name": "B", "x": 2, "y": 1, "z": 1, "travel_seconds": 30},
    \{"name": "C", "x": 3, "y": 1, "z": 1, "travel_seconds": 30, "after": ["B"]}
    """
  expected = """
    Cave: 3 x 1 x 9 cells, with 18 blocks of ore
    Plan: 3 points, 1 loader, cutoff 30.00% over 2 buckets, time limit 0.36 h, seed 1

    Totals                   Even  Richest
    Recovery                55.6%    55.6%
    Dilution                 9.1%     9.1%
    Grade drawn             46.4%    50.9%
    Ore blocks recovered       10       10
    Ore blocks stranded         8        8
    Waste blocks drawn          1        1
    Buckets                    11       11
    Time                  0:22:00  0:22:00
    Loaders idle             0.0%     0.0%

    So far   Even: recovery  dilution  Richest: recovery  dilution
    0:05:30           16.7%      0.0%              16.7%      0.0%
    0:11:00           27.8%     16.7%              33.3%      0.0%
    0:16:30           44.4%     11.1%              50.0%      0.0%
    0:22:00           55.6%      9.1%              55.6%      9.1%

    Even, by point  Buckets  Ore  Waste  Grade   Opened  Finished  Status
    A                     6    6      0  60.0%  0:00:00         -  still open
    B                     3    2      1  26.7%  0:00:00   0:12:00  closed: below cutoff
    C                     2    2      0  35.0%  0:12:00         -  still open

    Richest, by point  Buckets  Ore  Waste  Grade   Opened  Finished  Status
    A                        9    8      1  53.3%  0:00:00         -  still open
    B                        2    2      0  40.0%  0:00:00         -  still open
    C                        0    0      0      -        -         -  never opened

    Cross section at y=1
    z  Even: 8 stranded  Richest: 8 stranded
    9  ···               ···
    8  ···               ··█
    7  ···               ··█
    6  ··█               ··█
    5  ··█               ··█
    4  ··█               ··█
    3  ··█               ··█
    2  █·█               ··█
    1  ▲▲▲               ▲▲▲
    x  1                 1

    █ stranded ore   · waste   # solid rock   ▲ loading point   (a blank is a void)

    """
  with_tool(() => {
    expect run_in_order(blocks, `"recent_buckets": 2, "hours": 0.36`, points)
      == CommandResult { stdout: expected }
  })
}

test "a point waits for the last of several that come later in the plan" with scenarios {
  blocks = "w w\n\n50 w\n\n60 60\n\n55 45\n\n65 45\n"
  points = """
    \{"name": "Low", "x": 1, "y": 1, "z": 1, "travel_seconds": 60, "after": ["U1", "U2", "U1"]},
    \{"name": "U1", "x": 1, "y": 1, "z": 3, "travel_seconds": 30},
    \{"name": "U2", "x": 2, "y": 1, "z": 3, "travel_seconds": 15, "after": [], "delay_seconds": 45}
    """
  expected = """
    Cave: 2 x 1 x 5 cells, with 7 blocks of ore
    Plan: 3 points, 2 loaders, cutoff 30.00% over 1 bucket, seed 1

    Totals                   Even  Richest
    Recovery                71.4%    71.4%
    Dilution                37.5%    37.5%
    Grade drawn             36.3%    36.3%
    Ore blocks recovered        5        5
    Ore blocks stranded         2        2
    Waste blocks drawn          3        3
    Buckets                     8        8
    Time                  0:15:00  0:15:00
    Loaders idle            40.0%    40.0%

    So far   Even: recovery  dilution  Richest: recovery  dilution
    0:03:45           42.9%     25.0%              42.9%     25.0%
    0:07:30           57.1%     33.3%              57.1%     33.3%
    0:11:15           71.4%     28.6%              71.4%     28.6%
    0:15:00           71.4%     37.5%              71.4%     37.5%

    Even, by point  Buckets  Ore  Waste  Grade   Opened  Finished  Status
    Low                   3    2      1  40.0%  0:06:00   0:15:00  closed: below cutoff
    U1                    3    2      1  36.7%  0:00:00   0:06:00  closed: below cutoff
    U2                    2    1      1  30.0%  0:00:45   0:04:00  closed: below cutoff

    Richest, by point  Buckets  Ore  Waste  Grade   Opened  Finished  Status
    Low                      3    2      1  40.0%  0:06:00   0:15:00  closed: below cutoff
    U1                       3    2      1  36.7%  0:00:00   0:06:00  closed: below cutoff
    U2                       2    1      1  30.0%  0:00:45   0:03:45  closed: below cutoff

    Cross section at y=1
    z  Even: 2 stranded  Richest: 2 stranded
    5  ··                ··
    4  ··                ··
    3  ▲▲                ▲▲
    2  ·█                ·█
    1  ▲█                ▲█
    x  1                 1

    █ stranded ore   · waste   # solid rock   ▲ loading point   (a blank is a void)

    """
  with_tool(() => {
    expect run_in_order(blocks, `"recent_buckets": 1, "loaders": 2`, points)
      == CommandResult { stdout: expected }
  })
}

test "a point that's due just as the hours are up never opens" with scenarios {
  blocks = "w w w\n\n60 60 60\n"
  points = """
    \{"name": "A", "x": 1, "y": 1, "z": 1, "travel_seconds": 30},
    \{"name": "B", "x": 2, "y": 1, "z": 1, "travel_seconds": 30, "after": ["A"], "delay_seconds": 120},
    \{"name": "C", "x": 3, "y": 1, "z": 1, "travel_seconds": 30, "after": ["B"]}
    """
  expected = """
    Cave: 3 x 1 x 2 cells, with 3 blocks of ore
    Plan: 3 points, 1 loader, cutoff 30.00% over 1 bucket, time limit 0.10 h, seed 1

    Totals                   Even  Richest
    Recovery                33.3%    33.3%
    Dilution                50.0%    50.0%
    Grade drawn             30.0%    30.0%
    Ore blocks recovered        1        1
    Ore blocks stranded         2        2
    Waste blocks drawn          1        1
    Buckets                     2        2
    Time                  0:04:00  0:04:00
    Loaders idle             0.0%     0.0%

    So far   Even: recovery  dilution  Richest: recovery  dilution
    0:01:00           33.3%      0.0%              33.3%      0.0%
    0:02:00           33.3%      0.0%              33.3%      0.0%
    0:03:00           33.3%     50.0%              33.3%     50.0%
    0:04:00           33.3%     50.0%              33.3%     50.0%

    Even, by point  Buckets  Ore  Waste  Grade   Opened  Finished  Status
    A                     2    1      1  30.0%  0:00:00   0:04:00  closed: below cutoff
    B                     0    0      0      -        -         -  never opened
    C                     0    0      0      -        -         -  never opened

    Richest, by point  Buckets  Ore  Waste  Grade   Opened  Finished  Status
    A                        2    1      1  30.0%  0:00:00   0:04:00  closed: below cutoff
    B                        0    0      0      -        -         -  never opened
    C                        0    0      0      -        -         -  never opened

    Cross section at y=1
    z  Even: 2 stranded  Richest: 2 stranded
    2  ···               ···
    1  ▲▲▲               ▲▲▲
    x  1                 1

    █ stranded ore   · waste   # solid rock   ▲ loading point   (a blank is a void)

    """
  with_tool(() => {
    expect run_in_order(blocks, `"recent_buckets": 1, "hours": 0.1`, points)
      == CommandResult { stdout: expected }
  })
}

test "a point whose rock was drawn away still opens, and runs dry" with scenarios {
  blocks = "# w\n\n50 w\n\n60 40\n"
  points = """
    \{"name": "Low", "x": 1, "y": 1, "z": 1, "travel_seconds": 30},
    \{"name": "High", "x": 1, "y": 1, "z": 2, "travel_seconds": 10, "after": ["Low"]},
    \{"name": "Next", "x": 2, "y": 1, "z": 1, "travel_seconds": 30, "after": ["High"], "delay_seconds": 40}
    """
  expected = """
    Cave: 2 x 1 x 3 cells, with 3 blocks of ore
    Plan: 3 points, 1 loader, cutoff 30.00% over 1 bucket, seed 1

    Totals                   Even  Richest
    Recovery               100.0%   100.0%
    Dilution                25.0%    25.0%
    Grade drawn             37.5%    37.5%
    Ore blocks recovered        3        3
    Ore blocks stranded         0        0
    Waste blocks drawn          1        1
    Buckets                     6        6
    Time                  0:12:00  0:12:00
    Loaders idle             5.6%     5.6%

    So far   Even: recovery  dilution  Richest: recovery  dilution
    0:03:00           66.7%      0.0%              66.7%      0.0%
    0:06:00           66.7%      0.0%              66.7%      0.0%
    0:09:00          100.0%      0.0%             100.0%      0.0%
    0:12:00          100.0%     25.0%             100.0%     25.0%

    Even, by point  Buckets  Ore  Waste  Grade   Opened  Finished  Status
    Low                   3    2      0  55.0%  0:00:00   0:06:00  closed: ran dry
    High                  1    0      0      -  0:06:00   0:07:20  closed: ran dry
    Next                  2    1      1  20.0%  0:08:00   0:12:00  closed: below cutoff

    Richest, by point  Buckets  Ore  Waste  Grade   Opened  Finished  Status
    Low                      3    2      0  55.0%  0:00:00   0:06:00  closed: ran dry
    High                     1    0      0      -  0:06:00   0:07:20  closed: ran dry
    Next                     2    1      1  20.0%  0:08:00   0:12:00  closed: below cutoff

    Cross section at y=1
    z  Even: 0 stranded  Richest: 0 stranded
    3  #·                #·
    2  ▲·                ▲·
    1  ▲▲                ▲▲
    x  1                 1

    █ stranded ore   · waste   # solid rock   ▲ loading point   (a blank is a void)

    """
  with_tool(() => {
    expect run_in_order(blocks, `"recent_buckets": 1`, points) == CommandResult { stdout: expected }
  })
}

test "a run in which no point opens takes no time" with scenarios {
  blocks = "w\n\n60\n"
  points = """
    \{"name": "A", "x": 1, "y": 1, "z": 1, "travel_seconds": 30, "delay_seconds": 7200}
    """
  expected = """
    Cave: 1 x 1 x 2 cells, with 1 block of ore
    Plan: 1 point, 1 loader, cutoff 30.00% over 1 bucket, time limit 1.00 h, seed 1

    Totals                   Even  Richest
    Recovery                 0.0%     0.0%
    Dilution                    -        -
    Grade drawn                 -        -
    Ore blocks recovered        0        0
    Ore blocks stranded         1        1
    Waste blocks drawn          0        0
    Buckets                     0        0
    Time                  0:00:00  0:00:00
    Loaders idle                -        -

    So far   Even: recovery  dilution  Richest: recovery  dilution
    0:00:00            0.0%         -               0.0%         -
    0:00:00            0.0%         -               0.0%         -
    0:00:00            0.0%         -               0.0%         -
    0:00:00            0.0%         -               0.0%         -

    Even, by point  Buckets  Ore  Waste  Grade  Opened  Finished  Status
    A                     0    0      0      -       -         -  never opened

    Richest, by point  Buckets  Ore  Waste  Grade  Opened  Finished  Status
    A                        0    0      0      -       -         -  never opened

    Cross section at y=1
    z  Even: 1 stranded  Richest: 1 stranded
    2  ·                 ·
    1  ▲                 ▲
    x  1                 1

    █ stranded ore   · waste   # solid rock   ▲ loading point   (a blank is a void)

    """
  with_tool(() => {
    expect run_in_order(blocks, `"recent_buckets": 1, "hours": 1`, points)
      == CommandResult { stdout: expected }
  })
}

test "an empty `after` and a delay of 0 change nothing" with scenarios {
  with_tool(() => {
    write_file("plan", two_points.replace(`"x"`, `"after": [], "delay_seconds": 0, "x"`))
    expect run_command("grid plan") == CommandResult { stdout: whole_report }
  })
}

// There's time for two trips. If B didn't wait, each point would get one, and all the ore be drawn.
test "a series follows the order under each rule" with scenarios {
  points = """
    \{"name": "A", "x": 1, "y": 1, "z": 1, "travel_seconds": 60},
    \{"name": "B", "x": 2, "y": 1, "z": 1, "travel_seconds": 60, "after": ["A"]}
    """
  with_tool(() => {
    report = run_in_order("60 60", `"recent_buckets": 1, "hours": 0.1`, points, "--runs 3").stdout
    expect rows_of(report, "Recovery, overall") == [["50.0%", "50.0%"]]
  })
}

test "a negative minimum is refused" with scenarios {
  points = `{"name": "A", "x": 1, "y": 1, "z": 1, "travel_seconds": 30, "min_buckets": -1}`
  with_tool(() => {
    refused = run_in_order("w\n\n60\n", `"recent_buckets": 1`, points)
    expect refused.exit_code == 2 and refused.stdout == ""
    expect refused.stderr.contains("min_buckets")
  })
}

test "minimums of 0 and 1 that are met leave no mark on the report" with scenarios {
  blocks = "w w w\n\n40 w35 50\n\n40 60 50\n"
  points = """
    \{"name": "A", "x": 1, "y": 1, "z": 1, "travel_seconds": 30, "min_buckets": 0},
    \{"name": "B", "x": 2, "y": 1, "z": 1, "travel_seconds": 30},
    \{"name": "C", "x": 3, "y": 1, "z": 1, "travel_seconds": 30, "min_buckets": 1}
    """
  expected = """
    Cave: 3 x 1 x 3 cells, with 5 blocks of ore
    Plan: 3 points, 1 loader, cutoff 30.00% over 1 bucket, seed 1

    Totals                   Even  Richest
    Recovery               100.0%   100.0%
    Dilution                44.4%    44.4%
    Grade drawn             30.6%    30.6%
    Ore blocks recovered        5        5
    Ore blocks stranded         0        0
    Waste blocks drawn          4        4
    Buckets                     9        9
    Time                  0:18:00  0:18:00
    Loaders idle             0.0%     0.0%

    So far   Even: recovery  dilution  Richest: recovery  dilution
    0:04:30           60.0%      0.0%              60.0%      0.0%
    0:09:00           80.0%     20.0%              80.0%     20.0%
    0:13:30          100.0%     28.6%             100.0%     28.6%
    0:18:00          100.0%     44.4%             100.0%     44.4%

    Even, by point  Buckets  Ore  Waste  Grade  Status
    A                     3    2      1  26.7%  closed: below cutoff
    B                     3    1      2  31.7%  closed: below cutoff
    C                     3    2      1  33.3%  closed: below cutoff

    Richest, by point  Buckets  Ore  Waste  Grade  Status
    A                        3    2      1  26.7%  closed: below cutoff
    B                        3    1      2  31.7%  closed: below cutoff
    C                        3    2      1  33.3%  closed: below cutoff

    Cross section at y=1
    z  Even: 0 stranded  Richest: 0 stranded
    3  ···               ···
    2  ···               ···
    1  ▲▲▲               ▲▲▲
    x  1                 1

    █ stranded ore   · waste   # solid rock   ▲ loading point   (a blank is a void)

    """
  with_tool(() => {
    expect run_in_order(blocks, `"recent_buckets": 1`, points) == CommandResult { stdout: expected }
  })
}

// A closes on its second bucket, and B's third is empty.
test "a point under its minimum still closes, and says how far short it fell" with scenarios {
  (minimum, poor, dry) = each(
    (2, "", ""),
    (3, ", 1 short", ""),
    (4, ", 2 short", ", 1 short"),
    (4_294_967_295, ", 4,294,967,293 short", ", 4,294,967,292 short"),
  )
  with_tool(() => {
    write_file("plan", two_points.replace(`"x"`, "\"min_buckets\": {minimum}, \"x\""))
    report = run_command("grid plan").stdout
    for rule in 0..2 {
      expect rows_of(report, "A ")[rule].join(" ") == "2 1 1 25.0% closed: below cutoff{poor}"
      expect rows_of(report, "B ")[rule].join(" ") == "3 2 0 60.0% closed: ran dry{dry}"
    }
  })
}

test "Richest gives a poorer point its minimum, and no more" with scenarios {
  blocks = "w w\n\n60 40\n\n60 40\n\n60 40\n\n60 40\n\n60 40\n\n60 40\n"
  points = """
    \{"name": "A", "x": 1, "y": 1, "z": 1, "travel_seconds": 30},
    \{"name": "B", "x": 2, "y": 1, "z": 1, "travel_seconds": 30, "min_buckets": 2}
    """
  expected = """
    Cave: 2 x 1 x 7 cells, with 12 blocks of ore
    Plan: 2 points, 1 loader, cutoff 30.00% over 1 bucket, time limit 0.20 h, seed 1

    Totals                   Even  Richest
    Recovery                50.0%    50.0%
    Dilution                 0.0%     0.0%
    Grade drawn             50.0%    53.3%
    Ore blocks recovered        6        6
    Ore blocks stranded         6        6
    Waste blocks drawn          0        0
    Buckets                     6        6
    Time                  0:12:00  0:12:00
    Loaders idle             0.0%     0.0%

    So far   Even: recovery  dilution  Richest: recovery  dilution
    0:03:00           16.7%      0.0%              16.7%      0.0%
    0:06:00           25.0%      0.0%              25.0%      0.0%
    0:09:00           41.7%      0.0%              41.7%      0.0%
    0:12:00           50.0%      0.0%              50.0%      0.0%

    Even, by point  Buckets  Ore  Waste  Grade  Status
    A                     3    3      0  60.0%  still open
    B                     3    3      0  40.0%  still open

    Richest, by point  Buckets  Ore  Waste  Grade  Status
    A                        4    4      0  60.0%  still open
    B                        2    2      0  40.0%  still open

    Cross section at y=1
    z  Even: 6 stranded  Richest: 6 stranded
    7  ··                ··
    6  ··                ··
    5  ··                ··
    4  ··                ·█
    3  ██                ·█
    2  ██                ██
    1  ▲▲                ▲▲
    x  1                 1

    █ stranded ore   · waste   # solid rock   ▲ loading point   (a blank is a void)

    """
  with_tool(() => {
    expect run_in_order(blocks, `"recent_buckets": 1, "hours": 0.2`, points)
      == CommandResult { stdout: expected }
  })
}

test "Richest meets the last point's minimum while there's still time" with scenarios {
  blocks = "w w w\n\n60 40 50\n\n60 40 50\n\n60 40 50\n\n60 40 50\n\n60 40 50\n\n60 40 50\n"
  points = """
    \{"name": "A", "x": 1, "y": 1, "z": 1, "travel_seconds": 30, "min_buckets": 2},
    \{"name": "B", "x": 2, "y": 1, "z": 1, "travel_seconds": 30, "min_buckets": 2},
    \{"name": "C", "x": 3, "y": 1, "z": 1, "travel_seconds": 30, "min_buckets": 2}
    """
  expected = """
    Cave: 3 x 1 x 7 cells, with 18 blocks of ore
    Plan: 3 points, 2 loaders, cutoff 30.00% over 1 bucket, time limit 0.10 h, seed 1

    Totals                   Even  Richest
    Recovery                33.3%    33.3%
    Dilution                 0.0%     0.0%
    Grade drawn             50.0%    50.0%
    Ore blocks recovered        6        6
    Ore blocks stranded        12       12
    Waste blocks drawn          0        0
    Buckets                     6        6
    Time                  0:06:30  0:06:00
    Loaders idle             7.7%     0.0%

    So far   Even: recovery  dilution  Richest: recovery  dilution
    0:01:37           11.1%      0.0%              11.1%      0.0%
    0:03:15           22.2%      0.0%              22.2%      0.0%
    0:04:52           27.8%      0.0%              33.3%      0.0%
    0:06:30           33.3%      0.0%              33.3%      0.0%

    Even, by point  Buckets  Ore  Waste  Grade  Status
    A                     2    2      0  60.0%  still open
    B                     2    2      0  40.0%  still open
    C                     2    2      0  50.0%  still open

    Richest, by point  Buckets  Ore  Waste  Grade  Status
    A                        2    2      0  60.0%  still open
    B                        2    2      0  40.0%  still open
    C                        2    2      0  50.0%  still open

    Cross section at y=1
    z  Even: 12 stranded  Richest: 12 stranded
    7  ···                ···
    6  ···                ···
    5  ···                ···
    4  ███                ███
    3  ███                ███
    2  ███                ███
    1  ▲▲▲                ▲▲▲
    x  1                  1

    █ stranded ore   · waste   # solid rock   ▲ loading point   (a blank is a void)

    """
  with_tool(() => {
    expect run_in_order(blocks, `"recent_buckets": 1, "loaders": 2, "hours": 0.1`, points)
      == CommandResult { stdout: expected }
  })
}

test "Richest tries every point before it goes to the one that's furthest short" with scenarios {
  blocks = "w w w\n\n60 40 50\n\n60 40 50\n\n60 40 50\n\n60 40 50\n\n60 40 50\n\n60 40 50\n"
  points = """
    \{"name": "A", "x": 1, "y": 1, "z": 1, "travel_seconds": 30, "min_buckets": 4},
    \{"name": "B", "x": 2, "y": 1, "z": 1, "travel_seconds": 30, "min_buckets": 6},
    \{"name": "C", "x": 3, "y": 1, "z": 1, "travel_seconds": 30}
    """
  expected = """
    Cave: 3 x 1 x 7 cells, with 18 blocks of ore
    Plan: 3 points, 1 loader, cutoff 30.00% over 1 bucket, time limit 0.20 h, seed 1

    Totals                   Even  Richest
    Recovery                33.3%    33.3%
    Dilution                 0.0%     0.0%
    Grade drawn             50.0%    48.3%
    Ore blocks recovered        6        6
    Ore blocks stranded        12       12
    Waste blocks drawn          0        0
    Buckets                     6        6
    Time                  0:12:00  0:12:00
    Loaders idle             0.0%     0.0%

    So far   Even: recovery  dilution  Richest: recovery  dilution
    0:03:00           11.1%      0.0%              11.1%      0.0%
    0:06:00           16.7%      0.0%              16.7%      0.0%
    0:09:00           27.8%      0.0%              27.8%      0.0%
    0:12:00           33.3%      0.0%              33.3%      0.0%

    Even, by point  Buckets  Ore  Waste  Grade  Status
    A                     2    2      0  60.0%  still open, 2 short
    B                     2    2      0  40.0%  still open, 4 short
    C                     2    2      0  50.0%  still open

    Richest, by point  Buckets  Ore  Waste  Grade  Status
    A                        2    2      0  60.0%  still open, 2 short
    B                        3    3      0  40.0%  still open, 3 short
    C                        1    1      0  50.0%  still open

    Cross section at y=1
    z  Even: 12 stranded  Richest: 12 stranded
    7  ···                ···
    6  ···                ···
    5  ···                ··█
    4  ███                █·█
    3  ███                ███
    2  ███                ███
    1  ▲▲▲                ▲▲▲
    x  1                  1

    █ stranded ore   · waste   # solid rock   ▲ loading point   (a blank is a void)

    """
  with_tool(() => {
    expect run_in_order(blocks, `"recent_buckets": 1, "hours": 0.2`, points)
      == CommandResult { stdout: expected }
  })
}

test "equal shortfalls go in the plan's order, and minimums don't extend its hours" with scenarios {
  blocks = "w w w\n\n60 40 50\n\n60 40 50\n\n60 40 50\n\n60 40 50\n\n60 40 50\n"
  points = """
    \{"name": "A", "x": 1, "y": 1, "z": 1, "travel_seconds": 30},
    \{"name": "B", "x": 2, "y": 1, "z": 1, "travel_seconds": 30, "min_buckets": 4},
    \{"name": "C", "x": 3, "y": 1, "z": 1, "travel_seconds": 30, "min_buckets": 3}
    """
  expected = """
    Cave: 3 x 1 x 6 cells, with 15 blocks of ore
    Plan: 3 points, 1 loader, cutoff 30.00% over 1 bucket, time limit 0.20 h, seed 1

    Totals                   Even  Richest
    Recovery                40.0%    40.0%
    Dilution                 0.0%     0.0%
    Grade drawn             50.0%    46.7%
    Ore blocks recovered        6        6
    Ore blocks stranded         9        9
    Waste blocks drawn          0        0
    Buckets                     6        6
    Time                  0:12:00  0:12:00
    Loaders idle             0.0%     0.0%

    So far   Even: recovery  dilution  Richest: recovery  dilution
    0:03:00           13.3%      0.0%              13.3%      0.0%
    0:06:00           20.0%      0.0%              20.0%      0.0%
    0:09:00           33.3%      0.0%              33.3%      0.0%
    0:12:00           40.0%      0.0%              40.0%      0.0%

    Even, by point  Buckets  Ore  Waste  Grade  Status
    A                     2    2      0  60.0%  still open
    B                     2    2      0  40.0%  still open, 2 short
    C                     2    2      0  50.0%  still open, 1 short

    Richest, by point  Buckets  Ore  Waste  Grade  Status
    A                        1    1      0  60.0%  still open
    B                        3    3      0  40.0%  still open, 1 short
    C                        2    2      0  50.0%  still open, 1 short

    Cross section at y=1
    z  Even: 9 stranded  Richest: 9 stranded
    6  ···               ···
    5  ···               ···
    4  ···               █··
    3  ███               █·█
    2  ███               ███
    1  ▲▲▲               ▲▲▲
    x  1                 1

    █ stranded ore   · waste   # solid rock   ▲ loading point   (a blank is a void)

    """
  with_tool(() => {
    expect run_in_order(blocks, `"recent_buckets": 1, "hours": 0.2`, points)
      == CommandResult { stdout: expected }
  })
}

test "a point can run dry under its minimum" with scenarios {
  blocks = "w w\n\n# 60\n\n40 60\n\n40 60\n"
  points = """
    \{"name": "A", "x": 1, "y": 1, "z": 1, "travel_seconds": 30, "min_buckets": 4},
    \{"name": "B", "x": 2, "y": 1, "z": 1, "travel_seconds": 30, "min_buckets": 2}
    """
  expected = """
    Cave: 2 x 1 x 4 cells, with 5 blocks of ore
    Plan: 2 points, 1 loader, cutoff 30.00% over 1 bucket, seed 1

    Totals                   Even  Richest
    Recovery               100.0%   100.0%
    Dilution                16.7%    16.7%
    Grade drawn             43.3%    43.3%
    Ore blocks recovered        5        5
    Ore blocks stranded         0        0
    Waste blocks drawn          1        1
    Buckets                     7        7
    Time                  0:14:00  0:14:00
    Loaders idle             0.0%     0.0%

    So far   Even: recovery  dilution  Richest: recovery  dilution
    0:03:30           40.0%      0.0%              40.0%      0.0%
    0:07:00           80.0%      0.0%              60.0%      0.0%
    0:10:30          100.0%      0.0%             100.0%      0.0%
    0:14:00          100.0%     16.7%             100.0%     16.7%

    Even, by point  Buckets  Ore  Waste  Grade  Status
    A                     3    2      0  40.0%  closed: ran dry, 1 short
    B                     4    3      1  45.0%  closed: below cutoff

    Richest, by point  Buckets  Ore  Waste  Grade  Status
    A                        3    2      0  40.0%  closed: ran dry, 1 short
    B                        4    3      1  45.0%  closed: below cutoff

    Cross section at y=1
    z  Even: 0 stranded  Richest: 0 stranded
    4  ··                ··
    3  #·                #·
    2   ·                 ·
    1  ▲▲                ▲▲
    x  1                 1

    █ stranded ore   · waste   # solid rock   ▲ loading point   (a blank is a void)

    """
  with_tool(() => {
    expect run_in_order(blocks, `"recent_buckets": 1`, points) == CommandResult { stdout: expected }
  })
}

test "the cutoff wins over a minimum, and an empty last bucket counts toward one" with scenarios {
  blocks = "# w\n\n60 w\n\n60 40\n"
  points = """
    \{"name": "A", "x": 1, "y": 1, "z": 1, "travel_seconds": 30},
    \{"name": "B", "x": 1, "y": 1, "z": 2, "travel_seconds": 30, "after": ["A"], "min_buckets": 1},
    \{"name": "C", "x": 2, "y": 1, "z": 1, "travel_seconds": 30, "min_buckets": 5}
    """
  expected = """
    Cave: 2 x 1 x 3 cells, with 3 blocks of ore
    Plan: 3 points, 1 loader, cutoff 30.00% over 1 bucket, seed 1

    Totals                   Even  Richest
    Recovery               100.0%   100.0%
    Dilution                25.0%    25.0%
    Grade drawn             40.0%    40.0%
    Ore blocks recovered        3        3
    Ore blocks stranded         0        0
    Waste blocks drawn          1        1
    Buckets                     6        6
    Time                  0:12:00  0:12:00
    Loaders idle             0.0%     0.0%

    So far   Even: recovery  dilution  Richest: recovery  dilution
    0:03:00           66.7%      0.0%              66.7%      0.0%
    0:06:00          100.0%      0.0%              66.7%     33.3%
    0:09:00          100.0%     25.0%             100.0%     25.0%
    0:12:00          100.0%     25.0%             100.0%     25.0%

    Even, by point  Buckets  Ore  Waste  Grade   Opened  Finished  Status
    A                     3    2      0  60.0%  0:00:00   0:10:00  closed: ran dry
    B                     1    0      0      -  0:10:00   0:12:00  closed: ran dry
    C                     2    1      1  20.0%  0:00:00   0:08:00  closed: below cutoff, 3 short

    Richest, by point  Buckets  Ore  Waste  Grade   Opened  Finished  Status
    A                        3    2      0  60.0%  0:00:00   0:10:00  closed: ran dry
    B                        1    0      0      -  0:10:00   0:12:00  closed: ran dry
    C                        2    1      1  20.0%  0:00:00   0:06:00  closed: below cutoff, 3 short

    Cross section at y=1
    z  Even: 0 stranded  Richest: 0 stranded
    3  #·                #·
    2  ▲·                ▲·
    1  ▲▲                ▲▲
    x  1                 1

    █ stranded ore   · waste   # solid rock   ▲ loading point   (a blank is a void)

    """
  with_tool(() => {
    expect run_in_order(blocks, `"recent_buckets": 1`, points) == CommandResult { stdout: expected }
  })
}

test "a minimum goes by real buckets, and doesn't open a point early" with scenarios {
  blocks = "w w w\n\n60 40 50\n\n60 40 50\n\n60 40 50\n\n60 40 50\n\n60 40 50\n\n60 40 50\n\n60 40 50\n\n60 40 50\n"
  points = """
    \{"name": "A", "x": 1, "y": 1, "z": 1, "travel_seconds": 30},
    \{"name": "B", "x": 2, "y": 1, "z": 1, "travel_seconds": 30, "min_buckets": 3, "delay_seconds": 480},
    \{"name": "C", "x": 3, "y": 1, "z": 1, "travel_seconds": 30, "min_buckets": 1200, "after": ["B"]}
    """
  expected = """
    Cave: 3 x 1 x 9 cells, with 24 blocks of ore
    Plan: 3 points, 1 loader, cutoff 30.00% over 1 bucket, time limit 0.30 h, seed 1

    Totals                   Even  Richest
    Recovery                37.5%    37.5%
    Dilution                 0.0%     0.0%
    Grade drawn             55.6%    53.3%
    Ore blocks recovered        9        9
    Ore blocks stranded        15       15
    Waste blocks drawn          0        0
    Buckets                     9        9
    Time                  0:18:00  0:18:00
    Loaders idle             0.0%     0.0%

    So far   Even: recovery  dilution  Richest: recovery  dilution
    0:04:30           12.5%      0.0%              12.5%      0.0%
    0:09:00           20.8%      0.0%              20.8%      0.0%
    0:13:30           29.2%      0.0%              29.2%      0.0%
    0:18:00           37.5%      0.0%              37.5%      0.0%

    Even, by point  Buckets  Ore  Waste  Grade   Opened  Finished  Status
    A                     7    7      0  60.0%  0:00:00         -  still open
    B                     2    2      0  40.0%  0:08:00         -  still open, 1 short
    C                     0    0      0      -        -         -  never opened, 1,200 short

    Richest, by point  Buckets  Ore  Waste  Grade   Opened  Finished  Status
    A                        6    6      0  60.0%  0:00:00         -  still open
    B                        3    3      0  40.0%  0:08:00         -  still open
    C                        0    0      0      -        -         -  never opened, 1,200 short

    Cross section at y=1
    z  Even: 15 stranded  Richest: 15 stranded
    9  ···                ···
    8  ··█                ··█
    7  ··█                ··█
    6  ·██                ··█
    5  ·██                ·██
    4  ·██                ·██
    3  ·██                ·██
    2  ·██                ███
    1  ▲▲▲                ▲▲▲
    x  1                  1

    █ stranded ore   · waste   # solid rock   ▲ loading point   (a blank is a void)

    """
  with_tool(() => {
    expect run_in_order(blocks, `"recent_buckets": 1, "hours": 0.3`, points)
      == CommandResult { stdout: expected }
  })
}

test "a loader doesn't wait for the tunnel of a point that's under its minimum" with scenarios {
  blocks = "w w w\n\n50 40 60\n\n50 40 60\n\n50 40 60\n\n50 40 60\n\n50 40 60\n\n50 40 60\n"
  points = """
    \{"name": "A", "x": 1, "y": 1, "z": 1, "travel_seconds": 30},
    \{"name": "B", "x": 2, "y": 1, "z": 1, "travel_seconds": 30, "min_buckets": 4},
    \{"name": "C", "x": 3, "y": 1, "z": 1, "travel_seconds": 30}
    """
  expected = """
    Cave: 3 x 1 x 7 cells, with 18 blocks of ore
    Plan: 3 points, 2 loaders, cutoff 30.00% over 1 bucket, time limit 0.20 h, seed 1

    Totals                   Even  Richest
    Recovery                66.7%    66.7%
    Dilution                 0.0%     0.0%
    Grade drawn             50.0%    50.8%
    Ore blocks recovered       12       12
    Ore blocks stranded         6        6
    Waste blocks drawn          0        0
    Buckets                    12       12
    Time                  0:12:30  0:12:00
    Loaders idle             4.0%     0.0%

    So far   Even: recovery  dilution  Richest: recovery  dilution
    0:03:07           22.2%      0.0%              22.2%      0.0%
    0:06:15           33.3%      0.0%              33.3%      0.0%
    0:09:22           55.6%      0.0%              55.6%      0.0%
    0:12:30           66.7%      0.0%              66.7%      0.0%

    Even, by point  Buckets  Ore  Waste  Grade  Status
    A                     4    4      0  50.0%  still open
    B                     4    4      0  40.0%  still open
    C                     4    4      0  60.0%  still open

    Richest, by point  Buckets  Ore  Waste  Grade  Status
    A                        3    3      0  50.0%  still open
    B                        4    4      0  40.0%  still open
    C                        5    5      0  60.0%  still open

    Cross section at y=1
    z  Even: 6 stranded  Richest: 6 stranded
    7  ···               ···
    6  ···               ···
    5  ···               ···
    4  ···               ···
    3  ···               █··
    2  ███               ██·
    1  ▲▲▲               ▲▲▲
    x  1                 1

    █ stranded ore   · waste   # solid rock   ▲ loading point   (a blank is a void)

    """
  with_tool(() => {
    expect run_in_order(blocks, `"recent_buckets": 1, "hours": 0.2, "loaders": 2`, points)
      == CommandResult { stdout: expected }
  })
}

// There's time for four trips. If B had no minimum, Richest would draw only one block of its waste.
test "a series goes by the minimums on every seed" with scenarios {
  points = """
    \{"name": "A", "x": 1, "y": 1, "z": 1, "travel_seconds": 60},
    \{"name": "B", "x": 2, "y": 1, "z": 1, "travel_seconds": 60, "min_buckets": 3}
    """
  with_tool(() => {
    blocks = "60 w40\n\n".repeat(3)
    report = run_in_order(blocks, `"recent_buckets": 1, "hours": 0.2`, points, "--runs 3").stdout
    expect rows_of(report, "Dilution, range") == [["50.0%", "to", "50.0%", "75.0%", "to", "75.0%"]]
  })
}

test "the Buckets column and the shortfall add up to the minimum" with scenarios {
  minimums: List<u32> = each([0, 30, 999], [12, 0, 5], [20, 20, 20])
  hours: plan.TimeLimit? = each(none, 0.5)
  usual = json.decode<Plan>(wide_plan([2, 4, 6]))
  points = List.filled_by(3, at => plan.Site { ..usual.points[at], min_buckets: minimums[at] })
  with_tool(() => {
    write_file("grid", wide_grid())
    write_file("plan", json.encode(Plan { ..usual, points, hours }))
    rows = rows_of(run_command("grid plan").stdout, "Drift")
    expect rows.size == 6
    for i, row in rows {
      missing = minimums[i % 3] - total([row], 1)
      expect (row.last() == "short") == (missing > 0)
      if missing > 0 { expect row.join(" ").ends_with(", {missing} short") }
    }
  })
}
