// The service times that one bucket has seen, in which old completions count for less and less.

part histogram_proofs

pub const bin_count = 416
type BinIndex = Int where 0 <= it < bin_count

// Each decay step keeps 127/128 of a weight, which halves it in about 88 steps.
const decay_divisor = 128

// What a completion weighs when it arrives. It's large so that rounding doesn't hurry the decay.
pub const fresh_weight = 1 << 16

// At the limit, a decay step takes away as much as a completion adds.
pub type Weight = u32 where it <= fresh_weight * decay_divisor

// A mean is worked out in 65536ths of a nanosecond. One completion moves it as little as a 128th of
// the way, so in whole nanoseconds it would stop far short, and a queue multiplies that error.
const parts_per_nano = 65_536
type FineTime = i128 where 0 <= it < (1 << 64) * parts_per_nano

// How far a bin's range goes on each side of its mean, in the same parts of a nanosecond.
type Reach = Int where 0 <= it < 1 << 48

// With fewer completions than this, a histogram is too little known to be trusted.
const enough_completions = 16
type CompletionCount = u8 where it <= enough_completions

// Each bin has service times that are close together. It takes them to be evenly spread over a
// range that has their weighted mean and variance, since those are what add up along a queue. The
// arrays are apart so that decay vectorizes.
pub type Histogram {
  pub readonly weights: [Weight; bin_count] = [0; bin_count],
  pub readonly mean_nanos: [u64; bin_count] = [0; bin_count],
  mean_parts: [u16; bin_count] = [0; bin_count],
  reaches: [Reach; bin_count] = [0; bin_count],
  pub readonly has_history: Bool = false,
  // This never decays, and stops once there are enough.
  pub readonly completion_count: CompletionCount = 0,
}
  claim @has_history == (@completion_count > 0)
  claim @has_history == @weights.any(weight => weight > 0)
  // However many completions a bin has averaged, its mean is a time that belongs in it.
  claim every bin in 0..bin_count { @weights[bin] == 0 or is_in_bin(@mean_nanos[bin], bin) }
  claim every bin in 0..bin_count { @reaches[bin] <= max_reach(@mean_nanos[bin]) }

pub fn Histogram.new() -> Histogram { Histogram {} }

// Makes every earlier completion count for a little less, and adds this one.
pub fn Histogram.record(edit self, nanos: u64) {
  claim @has_history
  claim @completion_count == min(old @completion_count + 1, 16)

  // The completion's own bin gains weight, and all that was there before counts for less.
  claim every bin in 0..bin_count {
    @weights[bin]
      == decayed(old @weights[bin]) + if bin == bin_for(nanos) { fresh_weight } else { 0 }
  }

  // The completion pulls its bin's mean by its share of that bin's weight, and moves no other mean.
  claim every bin in 0..bin_count {
    if bin == bin_for(nanos) {
      earlier_weight = @weights[bin] - fresh_weight
      @fine_mean(bin)
        == ((old self).fine_mean(bin) * earlier_weight + fine_time(nanos) * fresh_weight)
          / @weights[bin]
    } else {
      @fine_mean(bin) == (old self).fine_mean(bin)
    }
  }

  // Rounding never leaves a mean stuck: unless it's already this time, it gets closer.
  claim every bin in 0..bin_count {
    if bin == bin_for(nanos) and old @mean_nanos[bin] != nanos {
      (@fine_mean(bin) - fine_time(nanos)).abs()
        < ((old self).fine_mean(bin) - fine_time(nanos)).abs()
    }
  }

  // No other bin's range moves, and a bin that has only ever had one time has no spread.
  claim every bin in 0..bin_count {
    if bin != bin_for(nanos) {
      @reaches[bin] == old @reaches[bin]
    } else if old @weights[bin] == 0 or (old self).is_exactly(nanos, bin) {
      @is_exactly(nanos, bin)
    }
  }

  decay(edit @weights)

  bin = bin_for(nanos)
  old_mean = join_parts(@mean_nanos[bin], @mean_parts[bin])
  mean = mean_with(old_mean, @weights[bin], fine_time(nanos))
  reach = reach_with(@reaches[bin], @weights[bin], fine_time(nanos) - old_mean)
  @mean_nanos[bin] = u64(mean / parts_per_nano)
  @mean_parts[bin] = u16(mean % parts_per_nano)
  @reaches[bin] = min(reach, max_reach(@mean_nanos[bin]))
  @weights[bin] += fresh_weight
  @has_history = true
  @completion_count = min(@completion_count + 1, enough_completions)
}

pub fn Histogram.is_little_known(self) -> Bool { @completion_count < enough_completions }

// `record` in a form that claims can call.
pub fn Histogram.recorded(self, nanos: u64) -> Histogram {
  var next = copy self
  next.record(nanos)
  next
}

pub const quantile_count = 1024

// Service times that are all equally likely, in the order of their bins.
pub type Quantiles = [u64; quantile_count]

// What's added to a number of quantiles before it's rounded down, in 65536ths.
pub type Rounding = u16
pub const to_nearest: Rounding = 1 << 15

// Gives each bin a share of the quantiles that's in proportion to its weight. A share is up to one
// quantile off, but that averages out over all the roundings.
pub fn Histogram.quantiles(self, rounding: Rounding = to_nearest) -> Quantiles {
  proved require @has_history
  claim every nanos in result { @shortest() <= nanos <= @longest() }
  claim every bin in 0..bin_count { @has_its_share(bin, result, rounding) }

  total = @weights.sum(weight => Int(weight))
  nudge = total * rounding / (1 << 16)
  var quantiles = [u64(0); quantile_count], weight_so_far = 0, start = 0
  for bin, weight in @weights {
    invariant weight_so_far == @weights[..bin].sum(each => Int(each))
    invariant start == (weight_so_far * quantile_count + nudge) / total
    invariant every index in 0..start { @shortest() <= quantiles[index] <= @longest() }
    invariant start == @share_start(bin, rounding)
    invariant every done in 0..bin {
      @share_start(done + 1, rounding) <= start and @has_its_share(done, quantiles, rounding)
    }

    if weight == 0 { continue }

    // Rounding the running total, and not each share, keeps the errors from adding up.
    weight_so_far += weight
    end = (weight_so_far * quantile_count + nudge) / total
    @spread_over_range(bin, edit quantiles[start..end], rounding)
    start = end
  }

  quantiles
}

// The most quantiles that one completion can have. No other weighs as much as the newest.
pub fn Histogram.newest_share(self) -> Int {
  proved require @has_history

  (fresh_weight * quantile_count).ceil_div(@weights.sum(weight => Int(weight)))
}

// Spaces `times` evenly over a bin's range.
fn Histogram.spread_over_range(self, bin: BinIndex, edit times: [u64], rounding: Rounding) {
  claim every nanos in times { @range_start(bin) <= nanos <= @range_end(bin) }

  if @reaches[bin] == 0 or times.is_empty() {
    times.fill(@mean_nanos[bin])
    return
  }

  // The shift is under half a nanosecond, and keeps whole nanoseconds from becoming a bias.
  half_step = @reaches[bin] / times.size
  shift = min(half_step, parts_per_nano / 2) * (Int(rounding) - to_nearest) / to_nearest
  mean = Int(join_parts(@mean_nanos[bin], @mean_parts[bin]))
  first = mean + shift - half_step * (times.size - 1)
  for index in 0..times.size {
    times[index] = u64(first + 2 * half_step * index) / parts_per_nano
  }
}

// The shortest time in a bin's range.
spec fn Histogram.range_start(self, bin: BinIndex) -> Int {
  (@fine_mean(bin) - @reaches[bin]) / 65_536
}

// The longest time in a bin's range.
spec fn Histogram.range_end(self, bin: BinIndex) -> Int {
  (@fine_mean(bin) + @reaches[bin]) / 65_536
}

spec fn Histogram.is_exactly(self, nanos: u64, bin: BinIndex) -> Bool {
  @fine_mean(bin) == fine_time(nanos) and @reaches[bin] == 0
}

// Every quantile in this bin's share is in the bin's range.
spec fn Histogram.has_its_share(
  self,
  bin: BinIndex,
  quantiles: Quantiles,
  rounding: Rounding,
) -> Bool {
  every index in 0..quantile_count {
    if @share_start(bin, rounding) <= index < @share_start(bin + 1, rounding) {
      @range_start(bin) <= quantiles[index] <= @range_end(bin)
    }
  }
}

spec fn Histogram.share_start(self, bin: Int, rounding: Rounding) -> Int {
  require 0 <= bin <= bin_count

  quantiles_for(@weights[..bin].sum(weight => Int(weight)), @total_weight(), rounding)
}

// How many quantiles a part of the total weight gets.
spec fn quantiles_for(weight: Int, total: Int, rounding: Rounding) -> Int {
  if total <= 0 {
    0
  } else {
    (weight * quantile_count + total * rounding / (1 << 16)) / total
  }
}

pub spec fn Histogram.total_weight(self) -> Int { @weights.sum(weight => Int(weight)) }

// The shortest of the times that still have some weight. Neighboring ranges can overlap, so it
// needn't be in the first.
pub spec fn Histogram.shortest(self) -> Int { @shortest_among(bin_count) }

spec fn Histogram.shortest_among(self, bins: Int) -> Int {
  require 0 <= bins <= bin_count

  claim result >= 0
  claim every bin in 0..bins { @weights[bin] == 0 or result <= @range_start(bin) }

  if bins == 0 { return u64.max_value() }
  earlier = @shortest_among(bins - 1)
  if @weights[bins - 1] == 0 { earlier } else { min(earlier, @range_start(bins - 1)) }
}

// The longest of the times that still have some weight.
pub spec fn Histogram.longest(self) -> Int { @longest_among(bin_count) }

spec fn Histogram.longest_among(self, bins: Int) -> Int {
  require 0 <= bins <= bin_count

  claim result >= 0
  claim every bin in 0..bins { @weights[bin] == 0 or result >= @range_end(bin) }

  if bins == 0 { return 0 }
  earlier = @longest_among(bins - 1)
  if @weights[bins - 1] == 0 { earlier } else { max(earlier, @range_end(bins - 1)) }
}

fn decay(edit weights: [Weight; bin_count]) {
  claim every bin in 0..bin_count { weights[bin] <= old weights[bin] }
  claim every bin in 0..bin_count { weights[bin] == decayed(old weights[bin]) }

  for bin in 0..bin_count { weights[bin] = decayed(weights[bin]) }
}

// This rounds down, so a weight reaches 0 in the end.
fn decayed(weight: Weight) -> Weight {
  claim result < weight or result == 0
  claim 0 <= weight * 127 - result * 128 < 128

  weight * (decay_divisor - 1) / decay_divisor
}

// Returns a bin's mean once a fresh completion has joined it.
fn mean_with(mean: FineTime, weight: Weight, time: FineTime) -> FineTime {
  claim min(mean, time) <= result <= max(mean, time)

  (mean * weight + time * fresh_weight) / (weight + fresh_weight)
}

// Returns a bin's reach once a fresh completion has joined it, at `offset` from its old mean. Times
// that are evenly spread have a variance of a third of their reach squared.
fn reach_with(reach: Reach, weight: Weight, offset: i128) -> Int {
  claim result >= 0
  claim if weight == 0 or (reach == 0 and offset == 0) { result == 0 }

  old_share = F64(weight) / F64(weight + fresh_weight)
  from_mean = F64(offset)
  squared = old_share * (F64(reach) * F64(reach) + 3.0 * (1.0 - old_share) * from_mean * from_mean)
  squared.sqrt().to_int_clamped(0)
}

// A sixteenth of the mean is more than any times in a bin can need, except in the first and the
// last, whose times may be far apart. The last keeps no range, so that a Reach fits in an Int.
fn max_reach(mean_nanos: u64) -> Reach {
  if bin_for(mean_nanos) == bin_count - 1 { 0 } else { Int(mean_nanos) * (parts_per_nano / 16) }
}

// A time counts as the middle of its nanosecond, so that a mean's whole part is the nearest one.
fn fine_time(nanos: u64) -> FineTime { join_parts(nanos, parts_per_nano / 2) }

fn join_parts(nanos: u64, parts: u16) -> FineTime { i128(nanos) * parts_per_nano + parts }

spec fn Histogram.fine_mean(self, bin: BinIndex) -> Int {
  @mean_nanos[bin] * 65_536 + @mean_parts[bin]
}

// There are 16 bins for each doubling from 1024 ns to about 69 s, so none is over 6.25% wide. Times
// outside that range share the first or the last bin, whose mean still counts them in full.
fn bin_for(nanos: u64) -> BinIndex {
  claim every bin in 0..bin_count { is_in_bin(nanos, bin) == (bin == result) }

  doublings = nanos.bit_width() - 11
  if doublings < 0 { return 0 }

  sixteenths = Int((nanos >> (doublings + 6)) & 15)
  min(doublings * 16 + sixteenths, bin_count - 1)
}

spec fn is_in_bin(nanos: u64, bin: BinIndex) -> Bool {
  (bin == 0 or bin_start(bin) <= nanos) and (bin == bin_count - 1 or nanos < bin_start(bin + 1))
}

spec fn bin_start(bin: BinIndex) -> Int { (16 + bin % 16) << (6 + bin / 16) }
