fn Histogram.repeat(edit self, nanos: u64, times: Int) {
  for _ in 0..times { @record(nanos) }
}

test "a completion's weight halves in 88 steps, and is gone in the end" {
  var histogram = Histogram()
  histogram.record(9_000_000)
  expect histogram.weights[bin_for(9_000_000)] == 65_536

  histogram.repeat(100_000, 88)
  expect 32_700 < histogram.weights[bin_for(9_000_000)] < 32_900

  histogram.repeat(100_000, 1000)
  expect histogram.weights[bin_for(9_000_000)] == 0
}

test "a steady service time is kept exactly" {
  nanos = each(u64(0), 1, 5_000_001, u64.max_value())
  var histogram = Histogram()
  histogram.repeat(nanos, 2000)
  expect histogram.mean_nanos[bin_for(nanos)] == nanos
}

test "a bin's mean leans toward the newer completion" {
  var histogram = Histogram()
  histogram.record(5_000_000)
  histogram.record(5_025_500)
  expect histogram.mean_nanos[bin_for(5_000_000)] == 5_012_800
}

test "each bin starts where the one before it ends" {
  for bin in 1..bin_count {
    first = u64(16 + bin % 16) << (6 + bin / 16)
    expect bin_for(first) == bin
    expect bin_for(first - 1) == bin - 1
  }

  expect bin_for(0) == 0
  expect bin_for(u64.max_value()) == bin_count - 1
}
