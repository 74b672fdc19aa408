// Proves that a histogram's quantiles stand for its weights.

part of histogram

// Whatever the limit, the quantiles within it have their times' share of the weight, to less than
// one quantile.
pub proof fn quantiles_match_weights(histogram: Histogram, rounding: Rounding, limit: Int) {
  require histogram.has_history

  spec total = histogram.total_weight()
  spec count = histogram.quantiles(rounding).count(nanos => nanos <= limit)

  claim (count * total - histogram.weight_within(limit) * quantile_count).abs() < total

  first_bins_match(histogram, histogram.quantiles(rounding), rounding, limit, bin_count)

  // So the count is the weight's share, rounded just once.
  prove count == quantiles_for(histogram.weight_within(limit), total, rounding)
}

// The weight of the times that are at most `limit`.
pub spec fn Histogram.weight_within(self, limit: Int) -> Int {
  @weight_within_bins(limit, bin_count)
}

spec fn Histogram.weight_within_bins(self, limit: Int, bins: Int) -> Int {
  require 0 <= bins <= bin_count

  range_list(0, bins).sum(bin => if @mean_nanos[bin] <= limit { Int(@weights[bin]) } else { 0 })
}

proof fn first_bins_match(
  histogram: Histogram,
  quantiles: Quantiles,
  rounding: Rounding,
  limit: Int,
  bins: Int,
) {
  require histogram.total_weight() > 0, 0 <= bins <= bin_count
  require every bin in 0..bin_count { histogram.has_its_share(bin, quantiles, rounding) }

  spec end = histogram.share_start(bins, rounding)

  claim 0 <= end <= quantile_count
    and quantiles[..end].count(nanos => nanos <= limit) == quantiles_for(
      histogram.weight_within_bins(limit, bins),
      histogram.total_weight(),
      rounding,
    )

  if bins > 0 {
    spec bin = bins - 1
    spec start = histogram.share_start(bin, rounding)
    first_bins_match(histogram, quantiles, rounding, limit, bin)
    prove start <= end <= quantile_count
    prove every nanos in quantiles[start..end] { nanos == histogram.mean_nanos[bin] }
    if histogram.weights[bin] == 0 {
      prove start == end
    } else if histogram.mean_nanos[bin] <= limit {
      earlier_bins_are_within(histogram, limit, bin, bins)
      earlier_bins_are_within(histogram, limit, bin, bin)
      prove quantiles[start..end].count(nanos => nanos <= limit) == end - start
    } else {
      prove quantiles[start..end].count(nanos => nanos <= limit) == 0
    }
  }
}

// The bins' means are in order, so if one is within a limit, so is all the weight up to it.
proof fn earlier_bins_are_within(histogram: Histogram, limit: Int, bin: BinIndex, bins: Int) {
  require histogram.weights[bin] > 0, histogram.mean_nanos[bin] <= limit, 0 <= bins <= bin + 1

  claim histogram.weight_within_bins(limit, bins)
    == histogram.weights[..bins].sum(weight => Int(weight))

  if bins > 0 {
    earlier_bins_are_within(histogram, limit, bin, bins - 1)
    prove histogram.weights[bins - 1] == 0 or histogram.mean_nanos[bins - 1] <= limit
  }
}
