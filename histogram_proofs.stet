// Proves that a histogram's quantiles stand for its weights.

part of histogram

// Whatever the limit, the quantiles within it have at least the share of the weight that's surely
// within it, and at most the share that may be, to less than one quantile.
pub proof fn quantiles_match_weights(histogram: Histogram, rounding: Rounding, limit: Int) {
  require histogram.has_history

  spec total = histogram.total_weight()
  spec quantiles = histogram.quantiles(rounding)
  spec count = quantiles.count(nanos => nanos <= limit)

  claim count * total > histogram.weight_surely_within(limit) * quantile_count - total
  claim count * total < histogram.weight_maybe_within(limit) * quantile_count + total

  spec fewest = histogram.share_start(histogram.bins_surely_within(limit), rounding)
  spec most = histogram.share_start(histogram.bins_maybe_within(limit), rounding)
  first_shares_are_within(
    histogram,
    quantiles,
    rounding,
    limit,
    histogram.bins_surely_within(limit),
  )
  last_shares_are_beyond(histogram, quantiles, rounding, limit, histogram.bins_maybe_within(limit))
  prove quantiles[..fewest].count(nanos => nanos <= limit) == fewest
  prove quantiles[most..].count(nanos => nanos <= limit) == 0
  prove fewest <= count <= most
}

// The weight of the bins before the first whose range goes past `limit`.
pub spec fn Histogram.weight_surely_within(self, limit: Int) -> Int {
  @weights[..@bins_surely_within(limit)].sum(weight => Int(weight))
}

// The weight of the bins up to the last whose range starts within `limit`.
pub spec fn Histogram.weight_maybe_within(self, limit: Int) -> Int {
  @weights[..@bins_maybe_within(limit)].sum(weight => Int(weight))
}

spec fn Histogram.bins_surely_within(self, limit: Int) -> Int {
  claim 0 <= result <= bin_count
  claim every bin in 0..result { @weights[bin] == 0 or @range_end(bin) <= limit }
  claim result == bin_count or (@weights[result] > 0 and @range_end(result) > limit)

  range_list(0, bin_count).find_where(bin => @weights[bin] > 0 and @range_end(bin) > limit)
    else bin_count
}

spec fn Histogram.bins_maybe_within(self, limit: Int) -> Int {
  claim 0 <= result <= bin_count
  claim every bin in result..bin_count { @weights[bin] == 0 or @range_start(bin) > limit }
  claim result == 0 or (@weights[result - 1] > 0 and @range_start(result - 1) <= limit)

  last = range_list(0, bin_count)
      .find_last_where(bin => @weights[bin] > 0 and @range_start(bin) <= limit)
    else return 0
  last + 1
}

// Some bin's range has times on both sides of `limit`.
pub spec fn Histogram.straddles(self, limit: Int) -> Bool {
  any bin in 0..bin_count {
    @weights[bin] > 0 and @range_start(bin) <= limit < @range_end(bin)
  }
}

// The weight of the bins whose whole ranges are within `limit`.
pub spec fn Histogram.weight_within(self, limit: Int) -> Int {
  @weight_within_bins(limit, bin_count)
}

spec fn Histogram.weight_within_bins(self, limit: Int, bins: Int) -> Int {
  require 0 <= bins <= bin_count

  range_list(0, bins).sum(bin => if @range_end(bin) <= limit { Int(@weights[bin]) } else { 0 })
}

// The bins' means are in order, so a limit that's inside no range leaves no weight in doubt.
pub proof fn only_a_straddled_limit_is_in_doubt(histogram: Histogram, limit: Int) {
  claim if not histogram.straddles(limit) {
    histogram.weight_surely_within(limit) == histogram.weight_within(limit)
      and histogram.weight_maybe_within(limit) <= histogram.weight_within(limit)
  }

  if not histogram.straddles(limit) {
    spec split = histogram.bins_surely_within(limit)
    prove every bin in split..bin_count {
      histogram.weights[bin] == 0 or histogram.mean_nanos[bin] > limit
    }

    prove histogram.bins_maybe_within(limit) <= split
    weight_splits_at(histogram, limit, split, bin_count)
  }
}

proof fn weight_splits_at(histogram: Histogram, limit: Int, split: Int, bins: Int) {
  require 0 <= split <= bin_count, 0 <= bins <= bin_count
  require every bin in 0..bin_count {
    histogram.weights[bin] == 0 or (histogram.range_end(bin) <= limit) == (bin < split)
  }

  claim histogram.weight_within_bins(limit, bins)
    == histogram.weights[..min(bins, split)].sum(weight => Int(weight))

  if bins > 0 { weight_splits_at(histogram, limit, split, bins - 1) }
}

proof fn first_shares_are_within(
  histogram: Histogram,
  quantiles: Quantiles,
  rounding: Rounding,
  limit: Int,
  bins: Int,
) {
  require histogram.total_weight() > 0, 0 <= bins <= bin_count
  require every bin in 0..bin_count { histogram.has_its_share(bin, quantiles, rounding) }
  require every bin in 0..bins {
    histogram.weights[bin] == 0 or histogram.range_end(bin) <= limit
  }

  spec end = histogram.share_start(bins, rounding)

  claim 0 <= end <= quantile_count and every index in 0..end { quantiles[index] <= limit }

  if bins > 0 {
    first_shares_are_within(histogram, quantiles, rounding, limit, bins - 1)
  }
}

proof fn last_shares_are_beyond(
  histogram: Histogram,
  quantiles: Quantiles,
  rounding: Rounding,
  limit: Int,
  first: Int,
) {
  require histogram.total_weight() > 0, 0 <= first <= bin_count
  require every bin in 0..bin_count { histogram.has_its_share(bin, quantiles, rounding) }
  require every bin in first..bin_count {
    histogram.weights[bin] == 0 or histogram.range_start(bin) > limit
  }

  decreases bin_count - first

  spec start = histogram.share_start(first, rounding)

  claim 0 <= start <= quantile_count
    and every index in start..quantile_count { quantiles[index] > limit }

  if first < bin_count {
    last_shares_are_beyond(histogram, quantiles, rounding, limit, first + 1)
  }
}

// While a histogram has only ever had one time, that's both its shortest and its longest.
pub proof fn a_steady_time_stays_exact(before: Histogram, nanos: u64) {
  require before.has_only(nanos)

  spec after = before.recorded(nanos)

  claim after.has_only(nanos) and after.shortest() == nanos and after.longest() == nanos

  one_time_is_both_ends(after, nanos, bin_count)
}

pub spec fn Histogram.has_only(self, nanos: u64) -> Bool {
  every bin in 0..bin_count { @weights[bin] == 0 or @is_exactly(nanos, bin) }
}

proof fn one_time_is_both_ends(histogram: Histogram, nanos: u64, bins: Int) {
  require histogram.has_only(nanos), 0 <= bins <= bin_count

  claim histogram.longest_among(bins) <= nanos <= histogram.shortest_among(bins)

  if bins > 0 { one_time_is_both_ends(histogram, nanos, bins - 1) }
}
