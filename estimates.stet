// The service-time estimates of a whole drive: one histogram for each bucket.

import ./buckets { Bucket, distance_bucket_count, size_bucket_count }
import ./histogram { Histogram, Quantiles, Rounding }

const bucket_count = size_bucket_count * distance_bucket_count
type BucketIndex = Int where 0 <= it < bucket_count

// Every bucket has its histogram from the start, so that recording needs no memory.
pub type Estimates { histograms: List<Histogram> } where histograms.size == bucket_count

pub fn Estimates.new() -> Estimates {
  Estimates { histograms: List.filled(bucket_count, Histogram()) }
}

pub fn Estimates.record(edit self, bucket: Bucket, nanos: u64) {
  claim @has_history()
  claim @is_after_recording(old self, bucket, nanos)

  @histograms[index_of(bucket)].record(nanos)
}

// Only a bucket's own completions count, and not those that it borrows.
pub fn Estimates.is_little_known(self, bucket: Bucket) -> Bool {
  claim result == (@histogram_of(bucket).completion_count < 16)

  @histograms[index_of(bucket)].is_little_known()
}

pub spec fn Estimates.has_history(self) -> Bool {
  @histograms.any(histogram => histogram.has_history)
}

pub spec fn Estimates.histogram_of(self, bucket: Bucket) -> Histogram {
  @histograms[bucket.size * distance_bucket_count + bucket.distance]
}

// The completion's own bucket has learned from it, and every other is as it was.
pub spec fn Estimates.is_after_recording(
  self,
  before: Estimates,
  bucket: Bucket,
  nanos: u64,
) -> Bool {
  @histogram_of(bucket) == before.histogram_of(bucket).recorded(nanos) and every other: Bucket {
    other == bucket or @histogram_of(other) == before.histogram_of(other)
  }
}

// Returns the likely service times of a command in this bucket.
pub fn Estimates.quantiles(self, bucket: Bucket, rounding: Rounding) -> Quantiles? {
  claim (result is not none) == @has_history()
  claim if result is some(times) { times == @histogram_for(bucket).quantiles(rounding) }

  (try @source_for(bucket)).quantiles(rounding)
}

// A bucket with no history borrows from the nearest one that has some, so this is none only if
// nothing has been recorded at all.
pub fn Estimates.source_for(self, bucket: Bucket) -> read Histogram? {
  claim (result is not none) == @has_history()
  claim if result is some(source) { source == @histogram_for(bucket) }

  @histograms[try @nearest_with_history(index_of(bucket))]
}

// The histogram that a command in this bucket is predicted from.
pub spec fn Estimates.histogram_for(self, wanted: Bucket) -> Histogram {
  claim result.has_history == @has_history()
  claim if @histogram_of(wanted).has_history { result == @histogram_of(wanted) }
  claim if @has_history() {
    any source: Bucket {
      result == @histogram_of(source) and every other: Bucket {
        if @histogram_of(other).has_history { not is_better_source(other, source, wanted) }
      }
    }
  }

  @histogram_of(bucket_at(@nearest_with_history(index_of(wanted)) else 0))
}

// Doublings of size and of distance count alike. A tie goes to the larger size and then the longer
// seek, which are likely to be the slower.
spec fn is_better_source(a: Bucket, b: Bucket, wanted: Bucket) -> Bool {
  a_doublings = (a.size - wanted.size).abs() + (a.distance - wanted.distance).abs()
  b_doublings = (b.size - wanted.size).abs() + (b.distance - wanted.distance).abs()
  if a_doublings != b_doublings { return a_doublings < b_doublings }
  if a.size != b.size { a.size > b.size } else { a.distance > b.distance }
}

spec fn bucket_at(index: BucketIndex) -> Bucket {
  Bucket { size: index / distance_bucket_count, distance: index % distance_bucket_count }
}

fn Estimates.nearest_with_history(self, wanted: BucketIndex) -> BucketIndex? {
  claim @is_nearest_among(bucket_count, result, wanted)

  if @histograms[wanted].has_history { return wanted }

  var nearest: BucketIndex? = none
  for index in 0..bucket_count {
    invariant @is_nearest_among(index, nearest, wanted)

    if not @histograms[index].has_history { continue }
    if nearest is some(best) and steps_between(best, wanted) < steps_between(index, wanted) {
      continue
    }

    nearest = index
  }

  nearest
}

// Of the first `count` buckets, `nearest` is the best to borrow from.
spec fn Estimates.is_nearest_among(
  self,
  count: Int,
  nearest: BucketIndex?,
  wanted: BucketIndex,
) -> Bool {
  require count <= bucket_count

  best = nearest else return every index in 0..count { not @histograms[index].has_history }
  best < count and @histograms[best].has_history and every index in 0..count {
    if @histograms[index].has_history {
      not is_better_source(bucket_at(index), bucket_at(best), bucket_at(wanted))
    }
  }
}

fn index_of(bucket: Bucket) -> BucketIndex { bucket.size * distance_bucket_count + bucket.distance }

// Counts the doublings of size and of distance that separate two buckets.
fn steps_between(a: BucketIndex, b: BucketIndex) -> Int {
  size_steps = (a / distance_bucket_count - b / distance_bucket_count).abs()
  distance_steps = (a % distance_bucket_count - b % distance_bucket_count).abs()
  size_steps + distance_steps
}
