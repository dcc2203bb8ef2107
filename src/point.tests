// The point's status after each of these buckets, with a cutoff of 30% over the last three.
fn statuses(grades: [Grade]) -> List<Status> {
  var point = Point.new(Limits { cutoff: 30, recent_buckets: 3, bucket_blocks: 2 })
  var seen = List<Status>()
  for grade in grades {
    if not point.is_open() { break }
    point.record(Assay { blocks: 2, iron: 2 * grade.units })
    seen.push(point.status)
  }

  seen
}

test "a new point isn't judged until it has enough buckets" {
  expect statuses([0, 0, 0]) == [:open, :open, :below_cutoff]
  expect statuses([0, 0, 95]) == [:open, :open, :open]
}

test "rich buckets long ago don't keep a point open" {
  expect statuses([100, 100, 29, 29, 29]) == [:open, :open, :open, :open, :below_cutoff]
}

test "an average that's exactly the cutoff isn't below it" {
  expect statuses([30, 30, 30, 29.99]) == [:open, :open, :open, :below_cutoff]
}

test "a bucket that isn't full closes the point, however rich it is" {
  var point = Point.new(Limits { cutoff: 30, recent_buckets: 3, bucket_blocks: 2 })
  blocks = each(0, 1)
  point.record(Assay { blocks, iron: blocks * 10_000 })
  expect point.status is :dry
}
