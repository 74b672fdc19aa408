// Returns quantiles that are `slow` in `slow_count` cases of 1024, and otherwise `usual`.
fn two_speeds(usual: u64, slow: u64, slow_count: Int) -> Quantiles {
  var quantiles = [usual; quantile_count]
  quantiles[quantile_count - slow_count..].fill(slow)
  quantiles
}

fn after_serving(count: Int, quantiles: Quantiles) -> Forecast {
  var forecast = Forecast(0)
  for position in 0..count { forecast.serve(quantiles, position) }
  forecast
}

test "a command that finishes right at its deadline has met it" {
  var forecast = Forecast(1000)
  forecast.serve([30; quantile_count], 0)
  forecast.serve([12; quantile_count], 1)
  expect forecast.miss_chance(1041) == 10_000
  expect forecast.miss_chance(1042) == 0
}

test "every position goes on from each finish time once, and deals each quantile once" (
  position: Size,
) {
  // A finish time's quotient by 1024 is where it started, and its remainder is its quantile.
  var indexes = [u64(0); quantile_count], forecast = Forecast(0)
  for index in 0..quantile_count {
    indexes[index] = u64(index)
    forecast.finish_times[index] = u64(index) * 1024
  }

  forecast.serve(indexes, position)
  expect forecast.finish_times.map(finish => finish / 1024).sorted() == indexes[..]
  expect forecast.finish_times.map(finish => finish % 1024).sorted() == indexes[..]
}

test "a finish past the clock's end is late for all but the last deadline" {
  forecast = after_serving(3, [u64.max_value() / 2; quantile_count])
  expect forecast.miss_chance(u64.max_value() - 1) == 10_000
  expect forecast.miss_chance(u64.max_value()) == 0
}

test "chances along a queue are within 500 of the exact ones" {
  slow_count = each(8, 100, 512)
  slow_share = F64(slow_count) / 1024.0
  quantiles = two_speeds(0, 1, slow_count)

  // exactly[n] is the chance that just n of the commands so far were slow.
  var forecast = Forecast(0), exactly: List<F64> = [1.0]
  for position in 0..256 {
    forecast.serve(quantiles, position)
    exactly.push(0.0)
    for n in reverse 0..exactly.size {
      exactly[n] *= 1.0 - slow_share
      if n > 0 { exactly[n] += exactly[n - 1] * slow_share }
    }

    var later = 1.0
    for deadline, share in exactly {
      later -= share
      expect F64(forecast.miss_chance(u64(deadline))).is_near(later * 10_000.0, 500.0)
    }
  }
}

// One bit for each scenario.
type ScenarioSet = [u64; scenario_count / 64]

// For each position in a queue, returns the scenarios in which its command was slow, as half of its
// quantiles are. A slow command takes a power of two of its own, so one play shows 64 positions.
fn slow_scenarios(depth: Int) -> List<ScenarioSet> {
  var sets: List<ScenarioSet> = List.filled(depth, [0; scenario_count / 64])
  for first in 0..depth by 64 {
    var forecast = Forecast(0)
    for position in 0..depth {
      slow = if first <= position < first + 64 { u64(1) << (position - first) } else { 0 }
      forecast.serve(two_speeds(0, slow, 512), position)
    }

    for position in first..min(first + 64, depth) {
      for scenario, finish in forecast.finish_times {
        sets[position][scenario / 64] |= ((finish >> (position - first)) & 1) << (scenario % 64)
      }
    }
  }

  sets
}

test "any two of 2,000 commands are both slow about a quarter of the time" {
  set_time_limit(120s)
  sets = slow_scenarios(2000)
  for later, set in sets {
    for earlier in 0..later {
      var both = 0
      for index, bits in set { both += (bits & sets[earlier][index]).count_ones() }

      expect (both * certain / scenario_count - 2500).abs() <= 500
    }
  }
}
