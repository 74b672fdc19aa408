// Proves that the scenarios give each of a command's quantiles the same say in its chance.

part of forecast

pub proof fn later_deadline_has_no_higher_chance(forecast: Forecast, sooner: u64, later: u64) {
  require sooner <= later

  claim forecast.miss_chance(later) <= forecast.miss_chance(sooner)
}

pub proof fn less_slack_has_no_lower_chance(
  first: Forecast,
  first_deadline: u64,
  second: Forecast,
  second_deadline: u64,
) {
  require every scenario, finish in first.finish_times { finish <= second.finish_times[scenario] }

  claim if second_deadline <= first_deadline {
    second.miss_chance(second_deadline) >= first.miss_chance(first_deadline)
  }
}

// If every scenario starts a command at `start` or later, then each quantile that's too long from
// there makes one scenario late.
pub proof fn long_quantiles_are_late(
  before: Forecast,
  quantiles: Quantiles,
  position: Size,
  start: Int,
  deadline: u64,
) {
  require deadline < u64.max_value()
  require every finish in before.finish_times { finish >= min(start, u64.max_value()) }

  claim before.served(quantiles, position).late_count(deadline)
    >= scenario_count - quantiles.count(nanos => nanos <= deadline - start)

  spec times = Deal.at(position).times(quantiles)
  deals_each_once(Deal.at(position), quantiles, deadline - start)
  prove every scenario in 0..scenario_count {
    times[scenario] <= deadline - start
      or before.served(quantiles, position).finish_times[scenario] > deadline
  }
}

// If every scenario starts a command by `start`, then each quantile that's short enough from there
// makes one scenario on time.
pub proof fn short_quantiles_are_on_time(
  before: Forecast,
  quantiles: Quantiles,
  position: Size,
  start: Int,
  deadline: u64,
) {
  require every finish in before.finish_times { finish <= start }

  claim before.served(quantiles, position).late_count(deadline)
    <= scenario_count - quantiles.count(nanos => nanos <= deadline - start)

  spec times = Deal.at(position).times(quantiles)
  deals_each_once(Deal.at(position), quantiles, deadline - start)
  prove every scenario in 0..scenario_count {
    times[scenario] > deadline - start
      or before.served(quantiles, position).finish_times[scenario] <= deadline
  }
}

// The time that a command takes in each scenario.
spec fn Deal.times(self, quantiles: Quantiles) -> [u64] {
  range_list(0, scenario_count).map(scenario => quantiles[@index_for(scenario)])
}

proof fn deals_each_once(deal: Deal, quantiles: Quantiles, limit: Int) {
  claim deal.times(quantiles).count(nanos => nanos <= limit)
    == quantiles.count(nanos => nanos <= limit)

  spec all = range_list(0, quantile_count)
  spec indexes = all.map(scenario => Int(deal.index_for(scenario)))
  prove every a in 0..scenario_count {
    every b in 0..a { indexes[a] != indexes[b] }
  } by {
    indexes_differ(deal, a, b)
  }

  distinct_indexes_are_all(indexes)
  permutation_map(indexes, all, index => quantiles.get(index) else 0)
  prove indexes.map(index => quantiles.get(index) else 0) == deal.times(quantiles)

  // So a deal only reorders the quantiles, which leaves any count of them as it was.
  prove is_permutation(deal.times(quantiles), quantiles)
}

proof fn indexes_differ(deal: Deal, a: Scenario, b: Scenario) {
  require a != b

  claim deal.index_for(a) != deal.index_for(b)

  odd_stride_never_returns(deal.stride, (a - b).abs(), 10)
}

proof fn odd_stride_never_returns(stride: Int, steps: Int, bits: Int) {
  require stride > 0, stride % 2 == 1, 0 <= bits <= 10, 0 < steps < 1 << bits

  claim steps * stride % (1 << bits) != 0

  if steps % 2 == 0 { odd_stride_never_returns(stride, steps / 2, bits - 1) }
}

proof fn distinct_indexes_are_all(indexes: [Int]) {
  require indexes.all_distinct(index => index), every index in indexes { 0 <= index < indexes.size }

  claim is_permutation(indexes, range_list(0, indexes.size))

  pigeonhole_in_range(indexes, index => index, 0, indexes.size)
  prove every index in 0..indexes.size {
    indexes.count_of(index) == 1 and range_list(0, indexes.size).count_of(index) == 1
  }
}
