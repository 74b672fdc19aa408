// Chooses among orders by the very chances that a ranking would give them.

part of deadlines

// An order for a queue. An order's cost is the sum of its commands' chances.
pub data Suggestion {
  // The commands, in the order in which to serve them.
  steps: List<Step>,
  cost: u64,
  // What the queue costs in the order that it was given in.
  original_cost: u64,
  // Some chance is a guess, in this order or in the original one.
  is_guess: Bool,
}

// One command's entry in a suggestion.
pub data Step {
  request: Request,
  // The command's index in the queue as it was given.
  position: Size,
  seek_sectors: u64,
  // These two are what `rank` gives it in the suggested order.
  chance: Chance,
  is_guess: Bool,
}

fn Predictor.suggestion_for(self, queue: Queue) -> Suggestion fails NoHistory {
  claim fails == (not queue.requests.is_empty() and not @estimates.has_history())
  claim if succeeds { is_allowed(queue.requests, order_of(result.steps)) }
  claim if succeeds { @is_account_of(result, queue) }
  claim if succeeds { has_urgent_first(queue.requests, order_of(result.steps)) }
  claim if succeeds { @is_plain_or_better(order_of(result.steps), queue) }

  claim if succeeds and queue.requests.size <= 5 {
    order = order_of(result.steps)
    @is_cheapest(order, start_of(queue.requests, order), queue)
  }

  claim if succeeds and Lineup.urgent_first(queue) returns start {
    start.queue == queue
      and start.order == start_of(queue.requests, order_of(result.steps))
      and @is_within_simple_orders(result.cost, start)
  }

  given = given_order(queue)
  original = @steps_for(queue, given)
  start = Lineup.urgent_first(queue)
  plain_order = start.with_the_rest()

  // If nothing has moved, there's no need to cost the same order again.
  plain = if plain_order == given { copy original } else { @steps_for(queue, plain_order) }
  best = if queue.requests.size <= max_size_to_try_all {
    @cheapest_of_all(plain, start)
  } else {
    @best_of_several(plain, start)
  }

  proof urgent_start_is_earliest(queue.requests, start.order, order_of(best))
  proof rising_rest_is_plain(queue.requests, start.order, plain_order)

  // Without these steps, the proof needs the longer search.
  proof steps_show_any_guess(self, original, queue)
  proof steps_show_any_guess(self, best, queue)
  Suggestion {
    cost: cost_of(best),
    original_cost: cost_of(original),
    is_guess: original.any(step => step.is_guess) or best.any(step => step.is_guess),
    steps: best,
  }
}

// Five commands have at most 120 orders, which are few enough to try them all.
const max_size_to_try_all = 5

// Returns the plain order's steps, unless those of another with the same start cost less.
fn Predictor.cheapest_of_all(self, plain: [Step], start: Lineup) -> List<Step> fails NoHistory {
  proved require start.queue.requests.is_empty() or @estimates.has_history()
  proved require is_rising(order_of(plain)[start.order.size..])
  proved require @are_costed_steps(plain, start)
  claim succeeds and @are_costed_steps(result, start)
  claim succeeds and (cost_of(result) < cost_of(plain) or result == plain)
  claim succeeds and @is_within_simple_orders(cost_of(result), start)
  claim succeeds and @is_cheapest(order_of(result), start.order, start.queue)

  var best = copy plain
  candidates = all_that_finish(start)
  for index, order in candidates {
    invariant every tried in candidates[..index] { cost_of(best) <= @cost_in(tried, start.queue) }

    invariant best == plain or any found in 0..index {
      candidates[found] == order_of(best)
        and every tried in candidates[..found] { cost_of(best) < @cost_in(tried, start.queue) }
    }

    steps = @steps_for(start.queue, order)
    if cost_of(steps) < cost_of(best) { best = steps }
  }

  prove every other: Order {
    if start.can_become(other) and other != order_of(plain) { comes_before(order_of(plain), other) }
  } by {
    plain_order_comes_first(start.queue.requests, start.order, order_of(plain), other)
  }

  best
}

// Returns the steps of an order that costs no more than the plain one or either simple one. Among
// those, it weighs their costs against how long they should take. A tie goes to the plain order.
fn Predictor.best_of_several(self, plain: [Step], start: Lineup) -> List<Step> fails NoHistory {
  proved require @estimates.has_history()
  proved require @are_costed_steps(plain, start)
  claim succeeds and @are_costed_steps(result, start)
  claim succeeds and cost_of(result) <= cost_of(plain)
  claim succeeds and @is_within_simple_orders(cost_of(result), start)

  var times = TypicalTimes(@estimates)
  baselines = [copy plain] + @steps_for_each(simple_orders.all(start), start)
  steered = @steps_for_each(steered_orders.all(start, edit times), start)
  highest_cost = lowest_cost(baselines)
  best_candidate(baselines + steered, highest_cost, start.queue, edit times)
}

fn lowest_cost(candidates: [List<Step>]) -> u64 {
  proved require every steps in candidates { steps.size <= max_queue_size }

  candidates.map(steps => cost_of(steps)).min() else panic("there's no candidate")
}

// Picks the candidate that has the best outlook, of those that cost `highest_cost` or less.
fn best_candidate(
  candidates: [List<Step>],
  highest_cost: u64,
  queue: Queue,
  edit times: TypicalTimes,
) -> List<Step> {
  proved require every steps in candidates { is_allowed(queue.requests, order_of(steps)) }
  proved require any steps in candidates { cost_of(steps) <= highest_cost }
  claim candidates.has(result) and cost_of(result) <= highest_cost

  outlooks = candidates.map(steps => Outlook {
    cost: cost_of(steps),
    nanos: times.duration_of(steps.map(step => step.position), queue),
  })

  candidates[best_outlook(outlooks, highest_cost, queue.overdue_count())]
}

fn Predictor.steps_for_each(self, orders: [Order], start: Lineup) -> List<List<Step>>
    fails NoHistory {
  proved require @estimates.has_history()
  proved require every order in orders { start.can_become(order) }
  claim succeeds and result.size == orders.size and every index, steps in result {
    order_of(steps) == orders[index] and @are_costed_steps(steps, start)
  }

  orders.map(order => @steps_for(start.queue, order))
}

fn Predictor.steps_for(self, queue: Queue, order: [Size]) -> List<Step> fails NoHistory {
  proved require is_allowed(queue.requests, order)
  claim fails == (not order.is_empty() and not @estimates.has_history())
  claim if succeeds { order_of(result) == order }
  claim if succeeds { @are_steps_of(result, order, queue) }
  claim if succeeds { cost_of(result) == @cost_in(order, queue) }

  commands = List.filled_by(order.size, place => {
    request = queue.requests[order[place]]
    seek_sectors = request.seek_from(queue.head_after(order[..place]))
    Command { bytes: request.bytes, seek_sectors, deadline: request.deadline }
  })

  prove commands == commands_in(order, queue)
  risks = @assess(commands, queue.now)
  List.filled_by(order.size, place => Step {
    request: queue.requests[order[place]],
    position: order[place],
    seek_sectors: commands[place].seek_sectors,
    chance: risks[place].chance,
    is_guess: risks[place].is_guess,
  })
}

fn cost_of(steps: [Step]) -> u64 {
  proved require steps.size <= max_queue_size

  steps.sum(step => u64(step.chance))
}
