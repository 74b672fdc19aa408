// Returns quantiles that are `slow` in `slow_count` cases of 1024, and otherwise `usual`.
fn two_speeds(usual: u64, slow: u64, slow_count: Int) -> Quantiles {
  var quantiles = [usual; quantile_count]
  quantiles[quantile_count - slow_count..].fill(slow)
  quantiles
}

fn after_serving(count: Int, quantiles: Quantiles) -> Forecast {
  var forecast = Forecast(0)
  for position in 0..count { forecast.serve(quantiles, position) }
  forecast
}

test "a command that finishes right at its deadline has met it" {
  var forecast = Forecast(1000)
  forecast.serve([30; quantile_count], 0)
  forecast.serve([12; quantile_count], 1)
  expect forecast.miss_chance(1041) == 10_000
  expect forecast.miss_chance(1042) == 0
}

test "every position deals each quantile once" (position: Size) {
  var quantiles = [u64(0); quantile_count], forecast = Forecast(0)
  for index in 0..quantile_count { quantiles[index] = u64(index) }
  forecast.serve(quantiles, position)
  expect forecast.finish_times.sorted() == quantiles[..]
}

test "a finish past the clock's end is late for all but the last deadline" {
  forecast = after_serving(3, [u64.max_value() / 2; quantile_count])
  expect forecast.miss_chance(u64.max_value() - 1) == 10_000
  expect forecast.miss_chance(u64.max_value()) == 0
}

test "chances along a queue are within 500 of the exact ones" {
  slow_count = each(8, 100, 512)
  slow_share = F64(slow_count) / 1024.0
  quantiles = two_speeds(0, 1, slow_count)

  // exactly[n] is the chance that just n of the commands so far were slow.
  var forecast = Forecast(0), exactly: List<F64> = [1.0]
  for position in 0..256 {
    forecast.serve(quantiles, position)
    exactly.push(0.0)
    for n in reverse 0..exactly.size {
      exactly[n] *= 1.0 - slow_share
      if n > 0 { exactly[n] += exactly[n - 1] * slow_share }
    }

    var later = 1.0
    for deadline, share in exactly {
      later -= share
      expect F64(forecast.miss_chance(u64(deadline))).is_near(later * 10_000.0, 500.0)
    }
  }
}
