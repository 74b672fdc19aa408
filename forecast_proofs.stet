// Proves that the scenarios give each of a command's quantiles the same say in its chance, and that
// shuffling them loses none.

part of forecast

pub proof fn later_deadline_has_no_higher_chance(forecast: Forecast, sooner: u64, later: u64) {
  require sooner <= later

  claim forecast.miss_chance(later) <= forecast.miss_chance(sooner)
}

pub proof fn more_late_scenarios_give_no_lower_chance(
  first: Forecast,
  first_deadline: u64,
  second: Forecast,
  second_deadline: u64,
) {
  require first.late_count(first_deadline) <= second.late_count(first_deadline)

  claim if second_deadline <= first_deadline {
    second.miss_chance(second_deadline) >= first.miss_chance(first_deadline)
  }
}

pub proof fn late_scenarios_stay_late(
  before: Forecast,
  quantiles: Quantiles,
  position: Size,
  deadline: u64,
) {
  claim before.served(quantiles, position).late_count(deadline) >= before.late_count(deadline)

  spec starts = Deal.at(position).dealt(before.finish_times)
  deals_each_once(Deal.at(position), before.finish_times, deadline)
  prove every scenario in 0..scenario_count {
    starts[scenario] <= before.served(quantiles, position).finish_times[scenario]
  }
}

// If every scenario starts a command at `start` or later, then each quantile that's too long from
// there makes one scenario late.
pub proof fn long_quantiles_are_late(
  before: Forecast,
  quantiles: Quantiles,
  position: Size,
  start: Int,
  deadline: u64,
) {
  require deadline < u64.max_value()
  require every finish in before.finish_times { finish >= min(start, u64.max_value()) }

  claim before.served(quantiles, position).late_count(deadline)
    >= scenario_count - quantiles.count(nanos => nanos <= deadline - start)
}

// If every scenario starts a command by `start`, then each quantile that's short enough from there
// makes one scenario on time.
pub proof fn short_quantiles_are_on_time(
  before: Forecast,
  quantiles: Quantiles,
  position: Size,
  start: Int,
  deadline: u64,
) {
  require every finish in before.finish_times { finish <= start }

  claim before.served(quantiles, position).late_count(deadline)
    <= scenario_count - quantiles.count(nanos => nanos <= deadline - start)
}

// The finish time that each scenario goes on from.
spec fn Deal.dealt(self, times: [u64; scenario_count]) -> [u64] {
  range_list(0, scenario_count).map(scenario => times[@index_for(scenario)])
}

proof fn deals_each_once(deal: Deal, times: [u64; scenario_count], limit: Int) {
  claim deal.dealt(times).count(time => time > limit) == times.count(time => time > limit)

  spec all = range_list(0, scenario_count)
  spec indexes = all.map(scenario => deal.index_for(scenario))
  prove every a in 0..scenario_count {
    every b in 0..a { indexes[a] != indexes[b] }
  } by {
    indexes_differ(deal, a, b)
  }

  distinct_indexes_are_all(indexes)
  permutation_map(indexes, all, index => times.get(index) else 0)
  prove indexes.map(index => times.get(index) else 0) == deal.dealt(times)

  // So a deal only reorders the times, which leaves any count of them as it was.
  prove is_permutation(deal.dealt(times), times)
}

proof fn indexes_differ(deal: Deal, a: Scenario, b: Scenario) {
  require a != b

  claim deal.index_for(a) != deal.index_for(b)

  odd_stride_never_returns(deal.stride, (a - b).abs(), 10)
}

proof fn odd_stride_never_returns(stride: Int, steps: Int, bits: Int) {
  require stride > 0, stride % 2 == 1, 0 <= bits <= 10, 0 < steps < 1 << bits

  claim steps * stride % (1 << bits) != 0

  if steps % 2 == 0 { odd_stride_never_returns(stride, steps / 2, bits - 1) }
}

proof fn distinct_indexes_are_all(indexes: [Int]) {
  require indexes.all_distinct(index => index), every index in indexes { 0 <= index < indexes.size }

  claim is_permutation(indexes, range_list(0, indexes.size))

  pigeonhole_in_range(indexes, index => index, 0, indexes.size)
  prove every index in 0..indexes.size {
    indexes.count_of(index) == 1 and range_list(0, indexes.size).count_of(index) == 1
  }
}
