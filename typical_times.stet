// One service time for each bucket, to steer an order by. Chances are too slow to work out for
// every command that could go next.

import ./buckets { Bucket, distance_bucket_count, size_bucket_count }
import ./estimates { Estimates }
import ./histogram { Quantiles, quantile_count, to_nearest }

// A queue uses few of the buckets, so each time is worked out when it's first asked for.
pub type TypicalTimes {
  estimates: read Estimates,
  known: [[u64?; distance_bucket_count]; size_bucket_count],
}
  claim @estimates.has_history()

pub fn TypicalTimes.new(estimates: Estimates) -> TypicalTimes {
  proved require estimates.has_history()

  TypicalTimes { estimates, known: [[none; distance_bucket_count]; size_bucket_count] }
}

pub fn TypicalTimes.nanos_for(edit self, bucket: Bucket) -> u64 {
  if @known[bucket.size][bucket.distance] is some(nanos) { return nanos }

  quantiles = @estimates.quantiles(bucket, to_nearest) else panic("there's no history")
  nanos = trimmed_mean(quantiles)
  @known[bucket.size][bucket.distance] = nanos
  nanos
}

// In a plain mean, one long stall would make every command of its bucket look hopeless.
const trimmed_from_each_end = quantile_count / 32

fn trimmed_mean(quantiles: Quantiles) -> u64 {
  kept = quantiles[trimmed_from_each_end..quantile_count - trimmed_from_each_end]
  u64(kept.sum(nanos => i128(nanos)) / kept.size)
}
