import ./point { Limits }

fn unopened(min_buckets: u32 = 0) -> Point {
  Point.new(Limits { cutoff: 20, recent_buckets: 2, bucket_blocks: 1, min_buckets })
}

// A point that has given buckets of these grades. It closes if the last two average below 20%.
fn drawn(grades: [Size], first_count: Size = 0, min_buckets: u32 = 0) -> Point {
  var point = unopened(min_buckets)
  point.open(first_count)
  for grade in grades {
    if not point.is_open() { panic("the test drew from a closed point") }
    point.record(Assay { blocks: 1, iron: grade * 100 })
  }

  point
}

const all_free = [false, false, false]

test "Even goes to the open point with the lowest count" {
  expect choose(:even, [drawn([60, 60]), drawn([25]), drawn([60])], all_free) == 1
  expect choose(:even, [drawn([0, 0]), drawn([60, 60, 60, 60]), drawn([30, 30, 30])], all_free) == 2
}

test "Even waits for a point that's behind" {
  expect choose(:even, [drawn([60]), drawn([]), drawn([60])], [false, true, false]) is none
  expect choose(:even, [drawn([60]), drawn([]), drawn([])], [false, true, false]) == 2
}

test "Richest tries every point before it favors one" {
  expect choose(:richest, [drawn([100]), drawn([]), drawn([])], all_free) == 1
}

test "Richest goes by the average of the recent buckets" {
  points = [drawn([99, 99, 40, 40]), drawn([45]), drawn([25, 60])]
  expect choose(:richest, points, all_free) == 1
  expect choose(:richest, points, [false, true, false]) == 2
}

test "equally rich points are taken in the plan's order" {
  expect choose(:richest, [drawn([30]), drawn([40, 60]), drawn([50])], all_free) == 1
}

test "a loader waits if every point is closed or in use" {
  expect choose(each(Rule.all), [drawn([0, 0]), drawn([60])], [false, true]) is none
}

test "neither rule picks a point that hasn't opened, or waits for one" {
  rule = each(Rule.all)
  expect choose(rule, [unopened(), drawn([60, 60]), unopened()], all_free) == 1
  expect choose(rule, [unopened()], [false]) is none
}

test "Even goes by counts, so a late point doesn't catch up" {
  points = [drawn([60], first_count: 2), drawn([60, 60]), drawn([], first_count: 2)]
  expect choose(:even, points, all_free) == 1
  expect choose(:even, points, [false, true, true]) is none
}

test "Richest takes a late point as untried, whatever its count" {
  expect choose(:richest, [drawn([100]), drawn([], first_count: 5)], [false, false]) == 1
}

test "Richest takes the first untried point, whatever the minimums" {
  short = drawn([25], min_buckets: each(2, u32.max_value()))
  expect choose(:richest, [drawn([100]), short, drawn([])], all_free) == 2
  expect choose(:richest, [drawn([100]), drawn([]), short], all_free) == 1
  expect choose(:richest, [short, drawn([]), drawn([], min_buckets: 9)], all_free) == 1
}

test "Richest takes the point that's the most buckets short" {
  points = [drawn([100]), drawn([25], min_buckets: 2), drawn([60], min_buckets: 9)]
  expect choose(:richest, points, all_free) == 2
  expect choose(:richest, points, [false, false, true]) == 1
  nearly_met = drawn([60, 60, 60], min_buckets: 4)
  expect choose(:richest, [nearly_met, drawn([25], min_buckets: 3)], [false, false]) == 1
}

test "equally short points are taken in the plan's order, whatever their grades" {
  points = [drawn([100]), drawn([25, 25], min_buckets: 4), drawn([60], min_buckets: 3)]
  expect choose(:richest, points, all_free) == 1
}

test "Richest goes by real buckets, and back to grades once a minimum is met" {
  expect choose(:richest, [drawn([60]), drawn([25], 5, min_buckets: 2)], [false, false]) == 1
  expect choose(:richest, [drawn([60]), drawn([25, 25], min_buckets: 2)], [false, false]) == 0
}

test "Richest doesn't wait for a point under its minimum that's in use, closed or unopened" {
  expect choose(:richest, [drawn([25], min_buckets: 9), drawn([60])], [true, false]) == 1
  points = [drawn([0, 0], min_buckets: 9), unopened(min_buckets: 9), drawn([60])]
  expect choose(:richest, points, all_free) == 2
}

test "Even picks and waits with no regard to minimums" {
  points = [drawn([60, 60], min_buckets: 9), drawn([60]), drawn([60], min_buckets: 9)]
  expect choose(:even, points, all_free) == 1
  expect choose(:even, points, [false, true, true]) is none
}

test "the lowest count is of the open points alone" {
  expect lowest_count([unopened(), drawn([0, 0]), drawn([60], 3), drawn([60, 60, 60])]) == 3
  expect lowest_count([unopened(), drawn([0, 0])]) == 0
}
