// Predicts which of a drive's queued commands will miss their deadlines, and suggests an order in
// which fewer will.
//
// Sizes are in bytes, seek distances in 512-byte sectors, and times in nanoseconds.

// A panic would cost the scheduler all that its predictor has learned.
must only panic explicitly

part suggestions, risk_specs, chance_proofs, ranking_proofs, suggestion_proofs

import system
import ./all_orders { all_that_finish, comes_before }
import ./buckets { Bucket }
import ./estimates { Estimates }
import ./forecast { Chance, Forecast, rounding_at }
import ./histogram { Histogram }
import ./history { Completion, LoadError }
import ./lineup {
  Lineup, Order, finishes, given_order, has_urgent_first, is_allowed, is_rising, start_of,
  urgent_start_is_earliest,
}
import ./outlooks { Outlook, best_outlook }
import ./requests { Queue, Request, SuggestError, max_queue_size }
import ./simple_orders
import ./steered_orders
import ./typical_times { TypicalTimes }

// A read or a write that's waiting for the drive.
pub data Command {
  bytes: u64,
  // How far it is from the command ahead of it, or from the head if it's the first.
  seek_sectors: u64,
  // When it has to be finished, in nanoseconds on the same clock as `now`. The largest u64 means
  // that it has no deadline.
  deadline: u64,
}

fn Command.bucket(self) -> Bucket { Bucket.of(@bytes, @seek_sectors) }

// One command's entry in a ranking.
pub data Risk {
  // The command's index in the queue.
  position: Size,
  deadline: u64,
  // Its chance of missing that deadline, in parts in ten thousand.
  chance: Chance,
  // The chance rests on a bucket that has had fewer than 16 completions: the command's own, or that
  // of one ahead of it. It's false if the deadline is before `now`, or if there's none.
  is_guess: Bool,
}

// No completion has been recorded, so there's nothing to predict from.
pub data NoHistory {}

NoHistory is Shown {
  fn text(self) -> Text { "no completions have been recorded yet" }
}

// What's known of one drive's service times.
pub type Predictor { estimates: Estimates }

// Makes a predictor that has no history.
export fn Predictor.new() -> Predictor {
  claim not result.estimates.has_history()
  claim every bucket: Bucket { result.estimates.histogram_of(bucket).completion_count == 0 }

  Predictor { estimates: Estimates() }
}

// Makes a predictor from a history file. Each line has a completion's size, seek distance and
// service time, with spaces between them, and the oldest comes first.
export fn Predictor.load(path: Str) waits -> Predictor fails LoadError {
  var predictor = Predictor()
  history.each_completion(system.any_path(path), completion => predictor.record(completion))
  predictor
}

// Learns from one completion. Earlier ones of a like size and distance then count for a little
// less.
export fn Predictor.record(edit self, completion: Completion) {
  claim never allocates
  claim never frees
  claim never panics
  claim @estimates.has_history()

  // A completion changes only its own bucket.
  claim @estimates.is_after_recording(
    old @estimates,
    Bucket.of(completion.bytes, completion.seek_sectors),
    completion.service_nanos,
  )

  bucket = Bucket.of(completion.bytes, completion.seek_sectors)
  @estimates.record(bucket, completion.service_nanos)
}

// Ranks a queue that the drive will serve in order, one command at a time, starting at `now`. The
// likeliest to miss comes first. A tie goes to the earlier deadline, and then the earlier position.
export fn Predictor.rank(self, commands: [Command], now: u64) -> List<Risk> fails NoHistory {
  claim never panics
  claim fails == (not commands.is_empty() and not @estimates.has_history())

  claim if succeeds {
    // Every command is there exactly once, and the riskiest come first.
    result.size == commands.size
      and every position in 0..commands.size {
        result.count(risk => risk.position == position) == 1
      }
      and every place in 1..result.size { result[place - 1].chance >= result[place].chance }
  }

  // A command that's already late is never called safe.
  claim if succeeds {
    every risk in result {
      risk.position < commands.size
        and risk.deadline == commands[risk.position].deadline
        and if risk.deadline < now { risk.chance == 10_000 }
    }
  }

  // A command with no deadline never misses it.
  claim if succeeds {
    every risk in result {
      if risk.deadline == u64.max_value() { risk.chance == 0 }
    }
  }

  // A chance that isn't certain is a guess just when it's at or behind a little-known bucket.
  claim if succeeds {
    every risk in result {
      risk.is_guess
        == (now <= risk.deadline < u64.max_value()
          and @has_little_known(commands, risk.position + 1))
    }
  }

  // Equal chances are ranked by the earlier deadline, and then by the earlier position.
  claim if succeeds {
    every place in 1..result.size {
      ahead = result[place - 1]
      behind = result[place]
      ahead.chance > behind.chance
        or (ahead.deadline, ahead.position) < (behind.deadline, behind.position)
    }
  }

  // The ranking is the commands' own risks, and none is behind a safer one.
  claim if succeeds { is_ranking_of(result, @risks_of(commands, now)) }

  var risks = @assess(commands, now)
  risks.sort_with(is_riskier)
  risks
}

// Suggests an order in which to serve a queue, starting at `now` with the head at sector `head`. It
// keeps commands that clash in their order, and exceeds nobody's patience. Within those rules,
// urgent commands go as early as they can. The rest stay as they were, unless another order of them
// costs less. With over five commands, it may also cost the same and be expected to finish sooner.
export fn Predictor.suggest(self, requests: [Request], now: u64, head: u64) -> Suggestion
    fails SuggestError {
  claim terminates

  // The failures are checked in this order.
  claim if requests.size > 1024 {
    fails :too_long
  } else if requests.find_where(request => request.end_sector() > u64.max_value()) is some(first) {
    fails :past_last_sector(position) and position == first
  } else if not requests.is_empty() and not @estimates.has_history() {
    fails :no_history
  } else {
    succeeds
  }

  claim if succeeds { is_allowed(requests, order_of(result.steps)) }
  claim if succeeds { keeps_flushes_in_place(requests, order_of(result.steps)) }
  claim if succeeds { @is_account_of(result, Queue(requests, now, head)) }

  claim if succeeds { has_urgent_first(requests, order_of(result.steps)) }
  claim if succeeds {
    @is_plain_or_better(order_of(result.steps), Queue(requests, now, head))
  }

  // With nothing urgent, the plain order is the queue's own.
  claim if succeeds and not requests.any(request => request.is_urgent) {
    result.cost < result.original_cost
      or (result.cost == result.original_cost
        and (requests.size > 5 or order_of(result.steps) == own_order(requests)))
  }

  claim if succeeds and requests.size <= 5 {
    order = order_of(result.steps)
    @is_cheapest(order, start_of(requests, order), Queue(requests, now, head))
  }

  claim if succeeds and Lineup.urgent_first(Queue(requests, now, head)) returns start {
    start.queue == Queue(requests, now, head)
      and start.order == start_of(requests, order_of(result.steps))
      and @is_within_simple_orders(result.cost, start)
  }

  @suggestion_for(Queue(requests, now, head)) catch NoHistory(_) { fail SuggestError.no_history }
}

// Returns each command's risk, in the queue's order.
fn Predictor.assess(self, commands: [Command], now: u64) -> List<Risk> fails NoHistory {
  claim fails == (not commands.is_empty() and not @estimates.has_history())
  claim if succeeds {
    result.size == commands.size and every position, risk in result {
      risk.position == position
        and risk.deadline == commands[position].deadline
        and if risk.deadline < now { risk.chance == 10_000 }
    }
  }

  claim if succeeds { result == @risks_of(commands, now) }

  var forecast = Forecast(now), risks = List<Risk>(), lacks_history = false
  for position, command in commands {
    invariant every finish in forecast.finish_times { finish >= now }
    invariant forecast == @forecast_of(commands, position, now)
    invariant lacks_history == @has_little_known(commands, position)
    invariant every index, risk in risks { risk == @risk_of(commands, index, now) }

    bucket = command.bucket()
    quantiles = @estimates.quantiles(bucket, rounding_at(position)) else fail NoHistory {}
    forecast.serve(quantiles, position)
    if @estimates.is_little_known(bucket) { lacks_history = true }

    deadline = command.deadline
    is_guess = lacks_history and now <= deadline < u64.max_value()
    risks.push(Risk { position, deadline, chance: forecast.miss_chance(deadline), is_guess })
  }

  risks
}

fn is_riskier(a: Risk, b: Risk) -> Bool {
  if a.chance != b.chance { return a.chance > b.chance }
  if a.deadline != b.deadline { return a.deadline < b.deadline }
  a.position < b.position
}
