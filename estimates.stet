// The service-time estimates of a whole drive: one histogram for each bucket.

import ./buckets { Bucket, distance_bucket_count, size_bucket_count }
import ./histogram { Histogram, Quantiles, Rounding }

const bucket_count = size_bucket_count * distance_bucket_count
type BucketIndex = Int where 0 <= it < bucket_count

// Every bucket has its histogram from the start, so that recording needs no memory.
pub type Estimates { histograms: List<Histogram> } where histograms.size == bucket_count

pub fn Estimates.new() -> Estimates {
  Estimates { histograms: List.filled(bucket_count, Histogram()) }
}

pub fn Estimates.record(edit self, bucket: Bucket, nanos: u64) {
  claim @has_history()
  claim @is_after_recording(old self, bucket, nanos)

  @histograms[index_of(bucket)].record(nanos)
}

pub spec fn Estimates.has_history(self) -> Bool {
  @histograms.any(histogram => histogram.has_history)
}

pub spec fn Estimates.histogram_of(self, bucket: Bucket) -> Histogram {
  @histograms[bucket.size * distance_bucket_count + bucket.distance]
}

// The completion's own bucket has learned from it, and every other is as it was.
pub spec fn Estimates.is_after_recording(
  self,
  before: Estimates,
  bucket: Bucket,
  nanos: u64,
) -> Bool {
  @histogram_of(bucket) == before.histogram_of(bucket).recorded(nanos) and every other: Bucket {
    other == bucket or @histogram_of(other) == before.histogram_of(other)
  }
}

// Returns the likely service times of a command in this bucket. A bucket with no history borrows
// from the nearest one that has some, so this is none only if nothing has been recorded at all.
pub fn Estimates.quantiles(self, bucket: Bucket, rounding: Rounding) -> Quantiles? {
  claim (result is not none) == @has_history()

  @histograms[try @nearest_with_history(index_of(bucket))].quantiles(rounding)
}

// A tie goes to the larger size and then the longer seek, which are likely to be the slower.
fn Estimates.nearest_with_history(self, wanted: BucketIndex) -> BucketIndex? {
  if @histograms[wanted].has_history { return wanted }

  var nearest: BucketIndex? = none
  for index in 0..bucket_count {
    if not @histograms[index].has_history { continue }
    if nearest is some(best) and steps_between(best, wanted) < steps_between(index, wanted) {
      continue
    }

    nearest = index
  }

  nearest
}

fn index_of(bucket: Bucket) -> BucketIndex { bucket.size * distance_bucket_count + bucket.distance }

// Counts the doublings of size and of distance that separate two buckets.
fn steps_between(a: BucketIndex, b: BucketIndex) -> Int {
  size_steps = (a / distance_bucket_count - b / distance_bucket_count).abs()
  distance_steps = (a % distance_bucket_count - b % distance_bucket_count).abs()
  size_steps + distance_steps
}
