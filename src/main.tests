// These tests run the real main on a simulated machine.
import server/scenarios { CommandResult, run_command, write_file }

// With no spread, each point drains its own column, so the reports can be worked out by hand. A
// closes on the waste in its column and strands the ore over it, and B runs dry. The third has
// none.
const columns = """
  50  #   30

  w10 60  30

  40  60  30
  """

const two_points = """
  \{"cutoff": 30, "recent_buckets": 1, "bucket_blocks": 1, "spread": 0, "points": [
    \{"name": "A", "x": 1, "y": 1, "z": 1, "travel_seconds": 30},
    \{"name": "B", "x": 2, "y": 1, "z": 1, "travel_seconds": 60}
  ]}
  """

fn with_tool(scene: fn()) {
  scenarios.run(main, autostart: false, files: [("grid", columns), ("plan", two_points)], scene)
}

fn refusal(message: Str) -> CommandResult {
  CommandResult { exit_code: 2, stderr: "oredraw: {message}\n" }
}

const whole_report = """
  Cave: 3 x 1 x 3 cells, with 7 blocks of ore
  Plan: 2 points, 1 loader, cutoff 30.00% over 1 bucket, seed 1

  Totals                   Even  Richest
  Recovery                42.9%    42.9%
  Dilution                25.0%    25.0%
  Grade drawn             42.5%    42.5%
  Ore blocks recovered        3        3
  Ore blocks stranded         4        4
  Waste blocks drawn          1        1
  Buckets                     5        5
  Time                  0:13:00  0:13:00

  So far   Even: recovery  dilution  Richest: recovery  dilution
  0:03:15           28.6%      0.0%              28.6%      0.0%
  0:06:30           28.6%     33.3%              42.9%      0.0%
  0:09:45           42.9%     25.0%              42.9%      0.0%
  0:13:00           42.9%     25.0%              42.9%     25.0%

  Even, by point  Buckets  Ore  Waste  Grade  Status
  A                     2    1      1  25.0%  closed: below cutoff
  B                     3    2      0  60.0%  closed: ran dry

  Richest, by point  Buckets  Ore  Waste  Grade  Status
  A                        2    1      1  25.0%  closed: below cutoff
  B                        3    2      0  60.0%  closed: ran dry

  Cross section at y=1
  z  Even: 4 stranded  Richest: 4 stranded
  3  ·#█               ·#█
  2  · █               · █
  1  ▲▲█               ▲▲█
  x  1                 1

  Cross section at x=1
  z  Even: 1 stranded  Richest: 1 stranded
  3  ·                 ·
  2  ·                 ·
  1  ▲                 ▲
  y  1                 1

  █ stranded ore   · waste   # solid rock   ▲ loading point   (a blank is a void)

  """

test "a whole report" with scenarios {
  with_tool(() => {
    expect run_command("grid plan") == CommandResult { stdout: whole_report }
  })
}

test "the planner can choose the cross sections" with scenarios {
  with_tool(() => {
    report = run_command("grid plan --section z=2 --section x=3").stdout
    expect report.lines().filter(line => line.starts_with("Cross"))
      == ["Cross section at z=2", "Cross section at x=3"]
    expect run_command("grid plan --section y=2")
      == refusal("--section y=2 is outside the grid, which is 3 x 1 x 3")
    expect run_command("grid plan --section top").stderr.contains("must be x=N, y=N or z=N")
  })
}

test "any seed can start a series of runs" with scenarios {
  with_tool(() => {
    seed = each(Int.min_value(), 0, Int.max_value())
    report = run_command("grid plan --runs 3 --seed {seed}").stdout.words().list().join(" ")
    expect report.contains("Over 3 seeds Even Richest Recovery, overall 42.9% 42.9%")
    expect run_command("grid plan --runs 0").exit_code == 2
  })
}

test "a cave with no ore has no recovery" with scenarios {
  with_tool(() => {
    write_file("grid", "w w")
    report = run_command("grid plan").stdout.words().list().join(" ")
    expect report.contains("Recovery - - Dilution 100.0% 100.0%")
  })
}

test "a time limit leaves points open" with scenarios {
  with_tool(() => {
    write_file("plan", two_points.replace(`"spread"`, `"hours": 0.01, "spread"`))
    report = run_command("grid plan").stdout.words().list().join(" ")
    expect report.contains("time limit 0.01 h")
    expect report.contains("A 1 1 0 40.0% still open B 0 0 0 - still open")
  })
}

test "a mistake in a file is reported with the file's name" with scenarios {
  with_tool(() => {
    expect run_command("lost plan") == refusal("lost: no such file or folder")
    expect run_command("grid lost") == refusal("lost: no such file or folder")
    write_file("grid", "w #")
    expect run_command("grid plan") == refusal(`plan: point "B" is in solid rock`)
    write_file("grid", "w w\nw\n")
    expect run_command("grid plan")
      == refusal("grid: line 2: this row has 1 block, but the first has 2")
  })
}
