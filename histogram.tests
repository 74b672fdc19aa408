fn Histogram.repeat(edit self, nanos: u64, times: Int) {
  for _ in 0..times { @record(nanos) }
}

test "a completion's weight halves in 88 steps, and is gone in the end" {
  var histogram = Histogram()
  histogram.record(9_000_000)
  expect histogram.weights[bin_for(9_000_000)] == 65_536

  histogram.repeat(100_000, 88)
  expect 32_700 < histogram.weights[bin_for(9_000_000)] < 32_900

  histogram.repeat(100_000, 1000)
  expect histogram.weights[bin_for(9_000_000)] == 0
}

test "a steady service time is kept exactly" {
  nanos = each(u64(0), 1, 5_000_001, u64.max_value())
  var histogram = Histogram()
  histogram.repeat(nanos, 2000)
  expect histogram.mean_nanos[bin_for(nanos)] == nanos
  expect histogram.quantiles(each(u16(0), 65_535)).all(time => time == nanos)
}

test "a bin's mean leans toward the newer completion" {
  var histogram = Histogram()
  histogram.record(5_000_000)
  histogram.record(5_025_500)
  expect histogram.mean_nanos[bin_for(5_000_000)] == 5_012_800
}

test "one completion moves a full bin's mean only a 128th of the way" {
  var histogram = Histogram()
  histogram.repeat(5_000_000, 2000)
  histogram.record(5_128_000)
  expect histogram.mean_nanos[bin_for(5_000_000)] == 5_001_000
}

// Any error here is multiplied by the length of a queue.
test "a bin's mean is the weighted mean of its completions, to about 1 ns" (runs: List<(u16, u8)>) {
  var history: List<u64> = [5_000_000]
  for (extra, length) in runs { history.grow_by(length, 5_000_000 + u64(extra)) }

  var histogram = Histogram(), sum = 0.0, total = 0.0
  for index, nanos in history {
    histogram.record(nanos)
    weight = (127.0 / 128.0).powi(history.size - 1 - index)
    sum += weight * F64(nanos)
    total += weight
  }

  expect -1.0 < sum / total - F64(histogram.mean_nanos[bin_for(5_000_000)]) < 1.5
}

// An old completion adds to the spread only as much as it still weighs.
test "the quantiles are as spread out as the weighted completions, whatever their shape" (
  runs: List<(u16, u8)>,
) {
  var history: List<u64> = [5_000_000]
  for (extra, length) in runs { history.grow_by(length, 5_000_000 + u64(extra)) }

  var histogram = Histogram()
  for nanos in history { histogram.record(nanos) }

  exact = deviation_of(history, 127.0 / 128.0)
  expect deviation_of(histogram.quantiles(), 1.0).is_near(exact, 0.5 + exact / 100.0)
}

// Some widths put every quantile on the same side of a whole nanosecond.
test "over all the roundings, a range's quantiles average its mean to a 50th of a nanosecond" {
  for gap in u64(60)..600 {
    var histogram = Histogram()
    histogram.record(10_300)
    histogram.record(10_300 + gap)

    var sum = 0
    for rounding in 1024..65_536 by 2048 {
      sum += histogram.quantiles(u16(rounding)).sum(nanos => Int(nanos))
    }

    expect (F64(sum) / 32.0 / 1024.0).is_near(10_300.0 + F64(gap) * 128.0 / 255.0, 0.02)
  }
}

// Returns the standard deviation of times that each weigh `decay` times as much as the next.
fn deviation_of(times: [u64], decay: F64) -> F64 {
  var total = 0.0, sum = 0.0, squares = 0.0
  for nanos in times {
    offset = F64(nanos) - F64(times[times.size - 1])
    total = total * decay + 1.0
    sum = sum * decay + offset
    squares = squares * decay + offset * offset
  }

  (squares / total - (sum / total).powi(2)).sqrt()
}

test "whatever came before, a steady time is all that's left in the end" (
  steady: u32,
  earlier_runs: List<(i16, u8)>,
) {
  var histogram = Histogram()
  for (offset, length) in earlier_runs {
    histogram.repeat(u64(max(Int(steady) + offset, 0)), length)
  }

  histogram.repeat(steady, 2000)
  for bin, weight in histogram.weights {
    if weight > 0 { expect histogram.mean_nanos[bin] == steady }
  }

  // A range's width is the square root of what decays, so it takes longer to get under 1 ns.
  histogram.repeat(steady, 1000)
  expect histogram.quantiles().all(nanos => nanos == steady)
}

test "times that are far apart in the first or the last bin are still predicted without bias" {
  (short, long) = each((u64(0), u64(1087)), (u64(67_000_000_000), u64.max_value()))
  var histogram = Histogram()
  for _ in 0..300 {
    histogram.record(short)
    histogram.record(long)
  }

  mean = histogram.mean_nanos[bin_for(short)]
  expect histogram.quantiles().sum(nanos => i128(nanos) - mean).abs() <= quantile_count
}

test "each bin starts where the one before it ends" {
  for bin in 1..bin_count {
    first = u64(16 + bin % 16) << (6 + bin / 16)
    expect bin_for(first) == bin
    expect bin_for(first - 1) == bin - 1
  }

  expect bin_for(0) == 0
  expect bin_for(u64.max_value()) == bin_count - 1
}

test "one completion fills every quantile" {
  var histogram = Histogram()
  histogram.record(700)
  expect histogram.quantiles().all(nanos => nanos == 700)
}

// The model keeps every completion, and works out its weight from its age.
fn share_of(wanted: u64, history: [u64]) -> F64 {
  var matching = 0.0, total = 0.0
  for index, nanos in history {
    weight = (127.0 / 128.0).powi(history.size - 1 - index)
    total += weight
    if nanos == wanted { matching += weight }
  }

  matching / total
}

table Speed | nanos: u64 {
  cached    | 90_000
  seeking   | 8_000_000
  stalled   | 2_000_000_000
}

test "quantiles are shared out by decayed weight" (first: Speed, runs: List<(Speed, u8)>) {
  var history: List<u64> = [first.nanos]
  for (speed, length) in runs { history.grow_by(length, speed.nanos) }

  var histogram = Histogram()
  for nanos in history { histogram.record(nanos) }

  quantiles = histogram.quantiles()
  expect quantiles.is_sorted()
  for speed in Speed.all {
    count = quantiles.count(nanos => nanos == speed.nanos)
    expect F64(count).is_near(1024.0 * share_of(speed.nanos, history), 1.5)
  }
}

test "a time that's too rare for a quantile gets one under its share of the roundings" {
  var histogram = Histogram()
  histogram.repeat(100_000, 2000)
  histogram.record(9_000_000)
  histogram.repeat(100_000, 440)
  expect not histogram.quantiles().has(9_000_000)

  // Its weight is a quarter of a quantile's, less what decay has rounded away.
  var drawn = 0
  for rounding in 0..65_536 by 256 {
    drawn += histogram.quantiles(u16(rounding)).count(nanos => nanos == 9_000_000)
  }

  share = F64(histogram.weights[bin_for(9_000_000)]) / F64(histogram.weights.sum(each => Int(each)))
  expect F64(drawn).is_near(256.0 * 1024.0 * share, 1.0)
}
