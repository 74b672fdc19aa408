// Chooses among orders by the very chances that a ranking would give them.

part of deadlines

// An order for a queue. An order's cost is the sum of its commands' chances.
pub data Suggestion {
  // The commands, in the order in which to serve them.
  steps: List<Step>,
  cost: u64,
  // What the queue costs in the order that it was given in.
  original_cost: u64,
  // Some chance is a guess, in this order or in the original one.
  is_guess: Bool,
}

// One command's entry in a suggestion.
pub data Step {
  request: Request,
  // The command's index in the queue as it was given.
  position: Size,
  seek_sectors: u64,
  // These two are what `rank` gives it in the suggested order.
  chance: Chance,
  is_guess: Bool,
}

fn Predictor.suggestion_for(self, queue: Queue, now: u64) -> Suggestion fails NoHistory {
  spec requests = queue.requests
  spec head = queue.head

  claim fails == (not requests.is_empty() and not @estimates.has_history())
  claim if succeeds { is_allowed(requests, order_of(result.steps)) }
  claim if succeeds { @is_account_of(result, requests, now, head) }
  claim if succeeds { has_urgent_first(requests, order_of(result.steps)) }
  claim if succeeds {
    @is_plain_or_cheaper(order_of(result.steps), requests, now, head)
  }

  claim if succeeds and requests.size <= 5 {
    order = order_of(result.steps)
    @is_cheapest(order, start_of(requests, order), requests, now, head)
  }

  claim if succeeds and Lineup.urgent_first(requests) returns start {
    start.order == start_of(requests, order_of(result.steps))
      and @is_within_simple_orders(result.cost, queue, start, now)
  }

  given = orders.as_given(queue)
  original = @steps_for(queue, given, now)
  start = Lineup.urgent_first(queue.requests)
  plain_order = start.with_the_rest()

  // If nothing has moved, there's no need to cost the same order again.
  plain = if plain_order == given { copy original } else { @steps_for(queue, plain_order, now) }
  best = @improve_on(plain, queue, start, now)

  proof urgent_start_is_earliest(requests, start.order, order_of(best))
  proof rising_rest_is_plain(requests, start.order, plain_order)
  Suggestion {
    cost: cost_of(best),
    original_cost: cost_of(original),
    is_guess: original.any(step => step.is_guess) or best.any(step => step.is_guess),
    steps: best,
  }
}

// Returns the plain order's steps, unless those of a candidate with the same start cost less.
fn Predictor.improve_on(self, plain: [Step], queue: Queue, start: Lineup, now: u64) -> List<Step>
    fails NoHistory {
  spec requests = queue.requests
  spec head = queue.head

  proved require requests.is_empty() or @estimates.has_history()
  proved require start.queue == requests and finishes(order_of(plain), requests, start.order)
  proved require is_rising(order_of(plain)[start.order.size..])
  proved require @are_steps_of(plain, order_of(plain), requests, now, head)
  proved require cost_of(plain) == @cost_in(order_of(plain), requests, now, head)
  claim succeeds and finishes(order_of(result), requests, start.order)
  claim succeeds and @are_steps_of(result, order_of(result), requests, now, head)
  claim succeeds and cost_of(result) == @cost_in(order_of(result), requests, now, head)
  claim succeeds and (cost_of(result) < cost_of(plain) or result == plain)
  claim succeeds and @is_within_simple_orders(cost_of(result), queue, start, now)
  claim if succeeds and requests.size <= 5 {
    @is_cheapest(order_of(result), start.order, requests, now, head)
  }

  var best = copy plain
  candidates = @candidates(queue, start, now)
  for index, order in candidates {
    invariant every tried in candidates[..index] {
      cost_of(best) <= @cost_in(tried, requests, now, head)
    }

    invariant if requests.size <= 5 {
      best == plain or any found in 0..index {
        candidates[found] == order_of(best) and every tried in candidates[..found] {
          cost_of(best) < @cost_in(tried, requests, now, head)
        }
      }
    }

    steps = @steps_for(queue, order, now)
    if cost_of(steps) < cost_of(best) { best = steps }
  }

  prove every other: Order {
    if finishes(other, requests, start.order) and other != order_of(plain) {
      comes_before(order_of(plain), other)
    }
  } by {
    plain_order_comes_first(requests, start.order, order_of(plain), other)
  }

  best
}

// Five commands have at most 120 orders, which are few enough to try them all.
const max_size_to_try_all = 5

// Which balance is best depends on how overloaded the queue is, so several are tried.
const thrifts: [u16; 6] = [2, 4, 8, 16, 64, 256]

fn Predictor.candidates(self, queue: Queue, start: Lineup, now: u64) -> List<Order> {
  proved require queue.requests.is_empty() or @estimates.has_history()
  proved require start.queue == queue.requests
  claim every order in result { finishes(order, queue.requests, start.order) }
  claim if orders.soonest_due_first(queue, start) returns simple { result.has(simple) }
  claim if orders.shortest_seek_first(queue, start) returns simple { result.has(simple) }
  claim if queue.requests.size <= 5 {
    are_in_order(result) and every order: Order {
      if finishes(order, queue.requests, start.order) { result.has(order) }
    }
  }

  if queue.requests.size <= max_size_to_try_all { return orders.all_that_finish(start) }

  var times = TypicalTimes(@estimates)
  balanced = thrifts.map(thrift => orders.balanced(queue, start, now, edit times, thrift))
  [orders.soonest_due_first(queue, start), orders.shortest_seek_first(queue, start)] + balanced
}

fn Predictor.steps_for(self, queue: Queue, order: [Size], now: u64) -> List<Step> fails NoHistory {
  proved require is_allowed(queue.requests, order)
  claim fails == (not order.is_empty() and not @estimates.has_history())
  claim if succeeds { order_of(result) == order }
  claim if succeeds {
    @are_steps_of(result, order, queue.requests, now, queue.head)
  }

  claim if succeeds {
    cost_of(result) == @cost_in(order, queue.requests, now, queue.head)
  }

  commands = List.filled_by(order.size, place => {
    request = queue.requests[order[place]]
    seek_sectors = request.seek_from(queue.head_after(order[..place]))
    Command { bytes: request.bytes, seek_sectors, deadline: request.deadline }
  })

  prove commands == commands_in(order, queue.requests, queue.head)
  risks = @assess(commands, now)
  List.filled_by(order.size, place => Step {
    request: queue.requests[order[place]],
    position: order[place],
    seek_sectors: commands[place].seek_sectors,
    chance: risks[place].chance,
    is_guess: risks[place].is_guess,
  })
}

fn cost_of(steps: [Step]) -> u64 {
  proved require steps.size <= max_queue_size

  steps.sum(step => u64(step.chance))
}
