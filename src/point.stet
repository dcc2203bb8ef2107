// The record of a loading point's buckets, and when it closes. It knows nothing of the rock that
// hasn't been drawn.
import ./rock { Assay, Grade }

// Waste never runs out, so these bounds are what makes every point close in a reasonable time.
pub type Cutoff = Grade where it > 0, "must be above 0, or no point would ever close"
pub type Count = Int where 1 <= it <= 1000

pub data Limits {
  cutoff: Cutoff,
  recent_buckets: Count,
  bucket_blocks: Count,
  min_buckets: u32 = 0,
}

pub type Status = unopened | open | below_cutoff | dry

pub type Point {
  pub readonly limits: Limits,
  pub readonly buckets: List<Assay>,
  // The recent buckets together, which is all of them while there are few.
  pub readonly recent: Assay,
  pub readonly status: Status,
  // What its count was as it opened.
  pub readonly first_count: Int,
}
  claim @recent.blocks == recent_part(@buckets, @limits).sum(bucket => bucket.blocks)
  claim @recent.iron == recent_part(@buckets, @limits).sum(bucket => bucket.iron)
  // A point gives nothing until it opens, and is closed exactly when it has a reason to be.
  claim match @status {
    :unopened => @buckets.is_empty()
    :open => not is_poor(@buckets, @limits) and not ends_short(@buckets, @limits)
    :below_cutoff => is_poor(@buckets, @limits)
    :dry => ends_short(@buckets, @limits)
  }
  // No bucket was drawn after the ones before it had averaged below the cutoff.
  claim every drawn in 0..@buckets.size { not is_poor(@buckets[..drawn], @limits) }
  // Closing is for good.
  claim every method { not (old self).is_closed() or self == old self }

spec fn recent_part(buckets: [Assay], limits: Limits) -> [Assay] {
  buckets[max(buckets.size - limits.recent_buckets, 0)..]
}

spec fn is_poor(buckets: [Assay], limits: Limits) -> Bool {
  recent = recent_part(buckets, limits)
  recent.size == limits.recent_buckets
    and recent.sum(bucket => bucket.iron)
      < limits.cutoff.units * recent.sum(bucket => bucket.blocks)
}

spec fn ends_short(buckets: [Assay], limits: Limits) -> Bool {
  buckets.last() is some(last) and last.blocks < limits.bucket_blocks
}

pub fn Point.new(limits: Limits) -> Point {
  claim result.status is :unopened and result.buckets.is_empty() and result.limits == limits

  Point {
    limits,
    buckets: [],
    recent: Assay { blocks: 0, iron: 0 },
    status: :unopened,
    first_count: 0,
  }
}

pub fn Point.is_open(self) -> Bool { @status is :open }

pub fn Point.is_closed(self) -> Bool {
  claim result == (@status is not :unopened | :open)

  @status is :below_cutoff | :dry
}

// What Even goes by, in place of the real buckets, so that a late point has no catching up to do.
pub fn Point.count(self) -> Int {
  claim result - @buckets.size == @first_count

  @first_count + @buckets.size
}

// How many more real buckets it needs to reach its minimum. It can close with some still to give.
pub fn Point.shortfall(self) -> Int {
  claim if @buckets.size < @limits.min_buckets {
    @buckets.size + result == @limits.min_buckets
  } else {
    result == 0
  }

  max(@limits.min_buckets - @buckets.size, 0)
}

pub fn Point.open(edit self, count: Int) {
  proved require @status is :unopened
  claim @is_open() and @count() == count and @buckets.is_empty() and @limits == old @limits

  @status = :open
  @first_count = count
}

pub fn Point.record(edit self, bucket: Assay) {
  proved require @is_open()
  claim @buckets == old @buckets + [bucket] and @limits == old @limits
  claim @first_count == old @first_count and @status is not :unopened

  @buckets.push(bucket)
  recent = @buckets.last_items(@limits.recent_buckets)
  @recent = Assay { blocks: recent.sum(each => each.blocks), iron: recent.sum(each => each.iron) }
  if bucket.blocks < @limits.bucket_blocks {
    @status = :dry
  } else if recent.size == @limits.recent_buckets
      and @recent.iron < @limits.cutoff.units * @recent.blocks {
    @status = :below_cutoff
  }
}
