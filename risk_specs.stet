// Says what each command's risk is, and what a ranking is. Every claim about a chance rests on
// these, for a suggestion as for a ranking.

part of deadlines

// The forecast once the first `count` commands have been served.
spec fn Predictor.forecast_of(self, commands: [Command], count: Int, now: u64) -> Forecast {
  decreases max(count, 0)

  position = Size.of(count - 1) else return Forecast(now)
  command = commands.get(position) else return Forecast(now)
  quantiles =
    @estimates.quantiles(command.bucket(), rounding_at(position)) else return Forecast(now)
  @forecast_of(commands, position, now).served(quantiles, position)
}

// Each command's risk, in the queue's order.
spec fn Predictor.risks_of(self, commands: [Command], now: u64) -> [Risk] {
  require commands.size <= Size.max_items()

  range_list(0, commands.size).map(position => @risk_of(commands, position, now))
}

spec fn Predictor.risk_of(self, commands: [Command], position: Size, now: u64) -> Risk {
  require position < commands.size

  deadline = commands[position].deadline
  Risk {
    position,
    deadline,
    chance: @forecast_of(commands, position + 1, now).miss_chance(deadline),
    is_guess: now <= deadline < u64.max_value() and @has_little_known(commands, position + 1),
  }
}

// One of the first `count` commands is in a bucket that has had fewer than 16 completions.
spec fn Predictor.has_little_known(self, commands: [Command], count: Int) -> Bool {
  any position in 0..min(count, commands.size) {
    bucket = Bucket.of(commands[position].bytes, commands[position].seek_sectors)
    @estimates.histogram_of(bucket).completion_count < 16
  }
}

spec fn is_ranking_of(ranking: [Risk], risks: [Risk]) -> Bool {
  is_permutation(ranking, risks) and ranking.sorted(is_riskier)
}
