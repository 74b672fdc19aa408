// Proves what a chance says of the drive's history. The claims here are in terms of the histograms'
// ranges and weights, so they don't share the mistakes of quantiles or scenarios.

part of deadlines

// A command that would be late even if the drive were at its fastest gets 10000, and one that would
// be on time even at its slowest gets 0.
pub proof fn foregone_outcomes_are_certain(predictor: Predictor, commands: [Command], now: u64) {
  claim if predictor.rank(commands, now) returns ranking {
    every risk in ranking {
      soonest = predictor.soonest_finish(commands[..=risk.position], now)
      latest = predictor.latest_finish(commands[..=risk.position], now)
      (if risk.deadline < min(soonest, u64.max_value()) { risk.chance == 10_000 })
        and (if risk.deadline >= latest { risk.chance == 0 })
    }
  }

  if predictor.estimates.has_history() {
    prove every position in 0..commands.size {
      risk = predictor.risk_of(commands, position, now)
      soonest = predictor.soonest_finish(commands[..=position], now)
      latest = predictor.latest_finish(commands[..=position], now)
      (if risk.deadline < min(soonest, u64.max_value()) { risk.chance == 10_000 })
        and (if risk.deadline >= latest { risk.chance == 0 })
    } by {
      scenarios_are_possible(predictor, commands, position + 1, now)
    }
  }
}

// To within 11, a chance is at least what it would be if all the commands ahead were at their
// fastest, and at most what it would be if they were at their slowest. A bin whose range has times
// on both sides of the deadline counts as on time for the first, and as late for the second.
pub proof fn chance_follows_the_weights(predictor: Predictor, commands: [Command], now: u64) {
  claim if predictor.rank(commands, now) returns ranking {
    every risk in ranking { predictor.is_within_bounds(risk, commands, now) }
  }

  if predictor.estimates.has_history() {
    prove every position in 0..commands.size {
      predictor.is_within_bounds(predictor.risk_of(commands, position, now), commands, now)
    } by {
      risk_is_within_bounds(predictor, commands, position, now)
    }
  }
}

// Nothing is ahead of the first command, so unless its deadline falls inside a bin's range, its
// chance is within 11 of the share of the weight that's late.
pub proof fn first_chance_is_exact(predictor: Predictor, commands: [Command], now: u64) {
  claim if predictor.rank(commands, now) returns ranking {
    every risk in ranking {
      if risk.position == 0 and risk.deadline < u64.max_value() {
        histogram = predictor.histogram_for(commands[0])
        total = histogram.total_weight()
        late_weight = total - histogram.weight_within(risk.deadline - now)
        histogram.straddles(risk.deadline - now)
          or (risk.chance * total - 10_000 * late_weight).abs() < 11 * total
      }
    }
  }

  chance_follows_the_weights(predictor, commands, now)
  if commands.first() is some(first) {
    histogram.only_a_straddled_limit_is_in_doubt(
      predictor.histogram_for(first),
      first.deadline - now,
    )
  }
}

// A command that waits behind another, and is due no later, never looks safer than it.
pub proof fn waiting_is_never_safer(predictor: Predictor, commands: [Command], now: u64) {
  claim if predictor.rank(commands, now) returns ranking {
    every ahead in ranking {
      every behind in ranking {
        if behind.position > ahead.position and behind.deadline <= ahead.deadline {
          behind.chance >= ahead.chance
        }
      }
    }
  }

  if predictor.estimates.has_history() {
    prove every behind in 0..commands.size {
      every ahead in 0..behind {
        commands[behind].deadline > commands[ahead].deadline
          or predictor.risk_of(commands, behind, now).chance
            >= predictor.risk_of(commands, ahead, now).chance
      }
    } by {
      late_counts_only_grow(
        predictor,
        commands,
        ahead + 1,
        behind + 1,
        now,
        commands[ahead].deadline,
      )

      // At least as many scenarios miss the first one's deadline, and this one's is no later.
      forecast.more_late_scenarios_give_no_lower_chance(
        predictor.forecast_of(commands, ahead + 1, now),
        commands[ahead].deadline,
        predictor.forecast_of(commands, behind + 1, now),
        commands[behind].deadline,
      )
    }
  }
}

// A chance that isn't marked as a guess is the same whatever the little-known buckets have seen.
pub proof fn only_guesses_rest_on_little_history(
  predictor: Predictor,
  other: Predictor,
  commands: [Command],
  now: u64,
) {
  require predictor.knows_the_same_as(other)

  claim if predictor.rank(commands, now) returns first {
    if other.rank(commands, now) returns second {
      every a in first {
        every b in second {
          a.position != b.position or a.is_guess or a.chance == b.chance
        }
      }
    }
  }

  prove every count in 0..=commands.size {
    predictor.has_little_known(commands, count)
      or predictor.forecast_of(commands, count, now) == other.forecast_of(commands, count, now)
  } by {
    well_known_forecasts_agree(predictor, other, commands, count, now)
  }
}

// The two differ only in buckets where this one has had fewer than 16 completions.
spec fn Predictor.knows_the_same_as(self, other: Predictor) -> Bool {
  every bucket: Bucket {
    own = @estimates.histogram_of(bucket)
    own.completion_count < 16 or own == other.estimates.histogram_of(bucket)
  }
}

proof fn well_known_forecasts_agree(
  predictor: Predictor,
  other: Predictor,
  commands: [Command],
  count: Size,
  now: u64,
) {
  require predictor.knows_the_same_as(other), count <= commands.size

  claim predictor.has_little_known(commands, count)
    or predictor.forecast_of(commands, count, now) == other.forecast_of(commands, count, now)

  if count > 0 and not predictor.has_little_known(commands, count) {
    well_known_forecasts_agree(predictor, other, commands, count - 1, now)
    prove predictor.histogram_for(commands[count - 1]) == other.histogram_for(commands[count - 1])
  }
}

// The chance is compared with a share of the total weight, so both sides are multiplied by that.
spec fn Predictor.is_within_bounds(self, risk: Risk, commands: [Command], now: u64) -> Bool {
  command = commands.get(risk.position) else return false
  if command.deadline == u64.max_value() { return risk.chance == 0 }

  ahead = commands[..risk.position]
  histogram = @histogram_for(command)
  total = histogram.total_weight()
  least = total - histogram.weight_maybe_within(command.deadline - @soonest_finish(ahead, now))
  most = total - histogram.weight_surely_within(command.deadline - @latest_finish(ahead, now))
  10_000 * least - 11 * total < risk.chance * total < 10_000 * most + 11 * total
}

// This doesn't call `Command.bucket`, so that a slip there would break the proofs.
spec fn Predictor.histogram_for(self, command: Command) -> Histogram {
  @estimates.histogram_for(Bucket.of(command.bytes, command.seek_sectors))
}

spec fn Predictor.soonest_finish(self, commands: [Command], now: u64) -> Int {
  now + commands.sum(command => @histogram_for(command).shortest())
}

spec fn Predictor.latest_finish(self, commands: [Command], now: u64) -> Int {
  now + commands.sum(command => @histogram_for(command).longest())
}

proof fn scenarios_are_possible(predictor: Predictor, commands: [Command], count: Size, now: u64) {
  require predictor.estimates.has_history(), count <= commands.size

  claim every finish in predictor.forecast_of(commands, count, now).finish_times {
    min(predictor.soonest_finish(commands[..count], now), u64.max_value())
      <= finish
      <= predictor.latest_finish(commands[..count], now)
  }

  if count > 0 { scenarios_are_possible(predictor, commands, count - 1, now) }
}

proof fn risk_is_within_bounds(
  predictor: Predictor,
  commands: [Command],
  position: Size,
  now: u64,
) {
  require predictor.estimates.has_history(), position < commands.size

  claim predictor.is_within_bounds(predictor.risk_of(commands, position, now), commands, now)

  spec deadline = commands[position].deadline
  if deadline < u64.max_value() {
    spec own = predictor.histogram_for(commands[position])
    spec total = own.total_weight()
    spec quantiles = own.quantiles(rounding_at(position))
    spec before = predictor.forecast_of(commands, position, now)
    spec soonest = predictor.soonest_finish(commands[..position], now)
    spec latest = predictor.latest_finish(commands[..position], now)
    spec after = before.served(quantiles, position)
    prove predictor.forecast_of(commands, position + 1, now) == after

    scenarios_are_possible(predictor, commands, position, now)
    forecast.long_quantiles_are_late(before, quantiles, position, soonest, deadline)
    forecast.short_quantiles_are_on_time(before, quantiles, position, latest, deadline)
    histogram.quantiles_match_weights(own, rounding_at(position), deadline - soonest)
    histogram.quantiles_match_weights(own, rounding_at(position), deadline - latest)

    spec chance = after.miss_chance(deadline)
    spec most_on_time = quantiles.count(nanos => nanos <= deadline - soonest)
    spec fewest_on_time = quantiles.count(nanos => nanos <= deadline - latest)
    scaling_keeps_order(10_000 * (1024 - most_on_time) - 1024, 1024 * chance, total)
    scaling_keeps_order(1024 * chance, 10_000 * (1024 - fewest_on_time), total)
  }
}

proof fn late_counts_only_grow(
  predictor: Predictor,
  commands: [Command],
  fewer: Size,
  more: Size,
  now: u64,
  deadline: u64,
) {
  require predictor.estimates.has_history(), fewer <= more <= commands.size

  claim predictor.forecast_of(commands, fewer, now).late_count(deadline)
    <= predictor.forecast_of(commands, more, now).late_count(deadline)

  if fewer < more {
    spec last = more - 1
    spec quantiles = predictor.histogram_for(commands[last]).quantiles(rounding_at(last))
    spec before = predictor.forecast_of(commands, last, now)
    late_counts_only_grow(predictor, commands, fewer, last, now, deadline)
    forecast.late_scenarios_stay_late(before, quantiles, last, deadline)
  }
}
