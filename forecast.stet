// Plays a queue through in many scenarios at once, to see when each command might finish.
//
// A mean and a variance would be quicker, but a drive's times aren't shaped like a bell. One long
// stall would inflate the variance, and pull every chance toward a half.

part forecast_proofs

import random
import ./histogram { Quantiles, Rounding, quantile_count, to_nearest }

const certain = 10_000

// A chance, in parts in ten thousand.
pub type Chance = u16 where it <= certain

const scenario_count = quantile_count
type Scenario = Int where 0 <= it < scenario_count

// When the drive will have finished the commands so far, in each scenario.
pub type Forecast { pub readonly finish_times: [u64; scenario_count] }

pub fn Forecast.new(now: u64) -> Forecast { Forecast { finish_times: [now; scenario_count] } }

// Returns how to round the quantiles of the command at `position`. If all were rounded alike, the
// error would add up along a queue, and a stall with under half a quantile would never be drawn.
pub fn rounding_at(position: Size) -> Rounding {
  if position == 0 { to_nearest } else { u16.wrap(random_bits(position)) }
}

// Adds the command at `position` in the queue. The finish times so far are shuffled, and then each
// scenario takes one of the command's quantiles.
//
// Shuffling the quantiles instead would make two positions that got the same deal slow in the same
// scenarios. This way, any two commands have all the shuffles between them to set them apart.
pub fn Forecast.serve(edit self, quantiles: Quantiles, position: Size) {
  claim every scenario in 0..scenario_count {
    start = (old @finish_times)[Deal.at(position).index_for(scenario)]
    @finish_times[scenario] == min(start + quantiles[scenario], u64.max_value())
  }

  deal = Deal.at(position)
  starts = @finish_times
  for scenario in 0..scenario_count {
    // A time past the clock's end misses every deadline but the very last, which means "never".
    @finish_times[scenario] = starts[deal.index_for(scenario)].saturating_add(quantiles[scenario])
  }
}

// `serve` in a form that claims can call.
pub fn Forecast.served(self, quantiles: Quantiles, position: Size) -> Forecast {
  var next = copy self
  next.serve(quantiles, position)
  next
}

// Returns the chance that the last command served finishes after `deadline`.
pub fn Forecast.miss_chance(self, deadline: u64) -> Chance {
  // It's the share of the scenarios that finish late, rounded down.
  claim 0 <= @late_count(deadline) * 10_000 - result * 1024 < 1024
  claim if deadline == u64.max_value() { result == 0 }

  misses = @finish_times.count(finish => finish > deadline)
  u16(misses * certain / scenario_count)
}

// A command that finishes exactly at its deadline has met it.
pub spec fn Forecast.late_count(self, deadline: u64) -> Int {
  @finish_times.count(finish => finish > deadline)
}

// Which finish time each scenario goes on from. An odd stride visits every one of them once.
data Deal { offset: Scenario, stride: Scenario } where stride % 2 == 1

// The deal changes with the position, since one that's repeated would come back to where it began.
fn Deal.at(position: Size) -> Deal {
  bits = random_bits(position)
  Deal { offset: Int((bits >> 44) % scenario_count), stride: Int(bits >> 54) | 1 }
}

fn Deal.index_for(self, scenario: Scenario) -> Scenario {
  shuffled.indexes[(@offset + scenario * @stride) % scenario_count]
}

// These have to look independent from one position to the next. A multiplicative hash spreads them
// too evenly, so that in a deep queue every scenario gets nearly the same total.
fn random_bits(position: Size) -> u64 {
  var rng = random.stream(1, position)
  rng.next()
}

type Shuffle { indexes: [Scenario; scenario_count] }
  claim @indexes.all_distinct(index => index)

const shuffled = shuffle_indexes()

fn shuffle_indexes() -> Shuffle {
  var indexes: [Scenario; scenario_count] = [0; scenario_count], rng = random.new(1)
  for index in 0..scenario_count { indexes[index] = index }
  rng.shuffle(edit indexes)
  Shuffle { indexes }
}
