// Proves what a chance says of the drive's history. The claims here are in terms of the histograms'
// times and weights, so they don't share the mistakes of quantiles or scenarios.

part of deadlines

// A command that would be late even if the drive were at its fastest gets 10000, and one that would
// be on time even at its slowest gets 0.
pub proof fn foregone_outcomes_are_certain(predictor: Predictor, queue: [Command], now: u64) {
  claim if predictor.rank(queue, now) returns ranking {
    every risk in ranking {
      soonest = predictor.soonest_finish(queue[..=risk.position], now)
      latest = predictor.latest_finish(queue[..=risk.position], now)
      (if risk.deadline < min(soonest, u64.max_value()) { risk.chance == 10_000 })
        and (if risk.deadline >= latest { risk.chance == 0 })
    }
  }

  if predictor.estimates.has_history() {
    prove every position in 0..queue.size {
      risk = predictor.risk_of(queue, position, now)
      soonest = predictor.soonest_finish(queue[..=position], now)
      latest = predictor.latest_finish(queue[..=position], now)
      (if risk.deadline < min(soonest, u64.max_value()) { risk.chance == 10_000 })
        and (if risk.deadline >= latest { risk.chance == 0 })
    } by {
      scenarios_are_possible(predictor, queue, position + 1, now)
    }
  }
}

spec fn Predictor.histogram_for(self, command: Command) -> Histogram {
  @estimates.histogram_for(command.bucket())
}

spec fn Predictor.soonest_finish(self, commands: [Command], now: u64) -> Int {
  now + commands.sum(command => @histogram_for(command).shortest())
}

spec fn Predictor.latest_finish(self, commands: [Command], now: u64) -> Int {
  now + commands.sum(command => @histogram_for(command).longest())
}

proof fn scenarios_are_possible(predictor: Predictor, queue: [Command], count: Size, now: u64) {
  require predictor.estimates.has_history(), count <= queue.size

  claim every finish in predictor.forecast_of(queue, count, now).finish_times {
    min(predictor.soonest_finish(queue[..count], now), u64.max_value())
      <= finish
      <= predictor.latest_finish(queue[..count], now)
  }

  if count > 0 { scenarios_are_possible(predictor, queue, count - 1, now) }
}
