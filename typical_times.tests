import ./samples { read_at }

const small = Bucket.of(4096, 0)
const distant = Bucket.of(4096, 1 << 30)

test "a typical time is near the mean, and a bucket with no history borrows one" {
  var estimates = Estimates()
  for count in 0..2000 {
    estimates.record(small, if count % 2 == 0 { 1_000_000 } else { 3_000_000 })
  }

  estimates.record(distant, u64.max_value())

  var times = TypicalTimes(estimates)
  for _ in 0..2 {
    expect 1_990_000 <= times.nanos_for(small) <= 2_010_000
    expect times.nanos_for(distant) == u64.max_value()
    expect times.nanos_for(Bucket.of(512, 1)) == times.nanos_for(small)
  }
}

test "an order takes the sum of its commands' typical times, each with its own seek" {
  var estimates = Estimates()
  estimates.record(small, 1000)
  estimates.record(distant, 50_000)

  requests = [read_at(0), read_at(1 << 30)]
  var times = TypicalTimes(estimates)
  expect times.duration_of([], Queue(requests, now: 0, head: 0)) == 0
  expect times.duration_of([0, 1], Queue(requests, now: 0, head: 0)) == 51_000
  expect times.duration_of([1, 0], Queue(requests, now: 0, head: 0)) == 100_000
}

test "a long stall doesn't change a typical time" {
  var estimates = Estimates()
  for _ in 0..200 { estimates.record(small, 1_000_000) }
  estimates.record(small, 30_000_000_000)

  var times = TypicalTimes(estimates)
  expect times.nanos_for(small) == 1_000_000
}

// Times outside this range share a bin with others that are far from them.
type UsualNanos = u64 where 1024 <= it <= 60_000_000_000

test "from 16 completions on, no single stall changes a typical time, wherever it falls" (
  usual: UsualNanos,
  extra_nanos: u64,
  place: u8,
) {
  stall = (2 * usual).saturating_add(extra_nanos)
  var estimates = Estimates()
  for earlier_count in 0..300 {
    estimates.record(small, if earlier_count == place { stall } else { usual })
    if earlier_count < 15 { continue }

    var times = TypicalTimes(estimates)
    expect times.nanos_for(small) == usual
    expect times.nanos_for(distant) == usual
  }
}
