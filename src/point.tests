// The point's status after each of these buckets, with a cutoff of 30% over the last three.
fn statuses(grades: [Grade]) -> List<Status> {
  var point = Point.new(Limits { cutoff: 30, recent_buckets: 3, bucket_blocks: 2 })
  point.open(count: 0)
  var seen = List<Status>()
  for grade in grades {
    if not point.is_open() { break }
    point.record(Assay { blocks: 2, iron: 2 * grade.units })
    seen.push(point.status)
  }

  seen
}

test "a new point isn't judged until it has enough buckets" {
  expect statuses([0, 0, 0]) == [:open, :open, :below_cutoff]
  expect statuses([0, 0, 95]) == [:open, :open, :open]
}

test "rich buckets long ago don't keep a point open" {
  expect statuses([100, 100, 29, 29, 29]) == [:open, :open, :open, :open, :below_cutoff]
}

test "an average that's exactly the cutoff isn't below it" {
  expect statuses([30, 30, 30, 29.99]) == [:open, :open, :open, :below_cutoff]
}

test "a bucket that isn't full closes the point, however rich it is" {
  var point = Point.new(Limits { cutoff: 30, recent_buckets: 3, bucket_blocks: 2 })
  point.open(count: 0)
  blocks = each(0, 1)
  point.record(Assay { blocks, iron: blocks * 10_000 })
  expect point.status is :dry
}

test "a late point's count goes on from where it started, but the cutoff goes by real buckets" {
  var point = Point.new(Limits { cutoff: 30, recent_buckets: 2, bucket_blocks: 1 })
  expect not point.is_open() and not point.is_closed()
  point.open(count: 7)
  point.record(Assay { blocks: 1, iron: 0 })
  expect point.count() == 8 and point.is_open()
  point.record(Assay { blocks: 1, iron: 0 })
  expect point.status is :below_cutoff
}

test "a shortfall goes by real buckets, whatever the count, and stops at 0" {
  var point = Point.new(Limits { cutoff: 30, recent_buckets: 1, bucket_blocks: 1, min_buckets: 2 })
  expect point.shortfall() == 2
  point.open(count: 7)
  for shortfall in [2, 1, 0, 0] {
    expect point.is_open() and point.shortfall() == shortfall
    point.record(Assay { blocks: 1, iron: 6000 })
  }
}
