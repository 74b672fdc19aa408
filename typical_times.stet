// One service time for each bucket, to steer an order by. Chances are too slow to work out for
// every command that could go next.

import ./buckets { Bucket, distance_bucket_count, size_bucket_count }
import ./estimates { Estimates }
import ./histogram { Histogram, quantile_count }
import ./requests { Queue, Request, max_queue_size }

// The time that a whole queue may take.
pub type QueueNanos = i128 where 0 <= it <= max_queue_size << 64

// A queue uses few of the buckets, so each time is worked out when it's first asked for.
pub type TypicalTimes {
  estimates: read Estimates,
  known: [[u64?; distance_bucket_count]; size_bucket_count],
}
  claim @estimates.has_history()

pub fn TypicalTimes.new(estimates: Estimates) -> TypicalTimes {
  proved require estimates.has_history()

  TypicalTimes { estimates, known: [[none; distance_bucket_count]; size_bucket_count] }
}

pub fn TypicalTimes.nanos_for(edit self, bucket: Bucket) -> u64 {
  if @known[bucket.size][bucket.distance] is some(nanos) { return nanos }

  nanos = trimmed_mean(@estimates.source_for(bucket) else panic("there's no history"))
  @known[bucket.size][bucket.distance] = nanos
  nanos
}

// How long a command typically takes, if the head is at this sector.
pub fn TypicalTimes.nanos_to_serve(edit self, request: Request, head: u64) -> u64 {
  @nanos_for(Bucket.of(request.bytes, request.seek_from(head)))
}

// How long the commands at these positions typically take, if they're the first to be served.
pub fn TypicalTimes.duration_of(edit self, order: [Size], queue: Queue) -> QueueNanos {
  proved require order.size <= max_queue_size
  proved require every position in order { position < queue.requests.size }

  var total = i128(0)
  for place, position in order {
    total += @nanos_to_serve(queue.requests[position], queue.head_after(order[..place]))
  }

  total
}

// In a plain mean, one long stall would make every command of its bucket look hopeless. So each end
// loses a 32nd, or a whole completion's share if that's more. The middle is always kept.
fn trimmed_mean(histogram: Histogram) -> u64 {
  proved require histogram.has_history

  quantiles = histogram.quantiles()
  trimmed = histogram.newest_share().clamp(quantile_count / 32, quantile_count / 2 - 1)
  kept = quantiles[trimmed..quantile_count - trimmed]
  u64(kept.sum(nanos => i128(nanos)) / kept.size)
}
