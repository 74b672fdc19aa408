// Says what a suggestion means, in terms of the ranking of each order.

part of deadlines

spec fn order_of(steps: [Step]) -> [Size] { steps.map(step => step.position) }

spec fn own_order(requests: [Request]) -> [Size] {
  range_list(0, requests.size).map(place => Size.of(place) else 0)
}

// A write of size 0 never swaps places with another write. This doesn't call `clashes_with`, so
// that a slip there would break the proof.
spec fn keeps_flushes_in_place(requests: [Request], order: [Size]) -> Bool {
  every later in 0..order.size {
    every earlier in 0..later {
      if is_flush_and_write(requests, order[earlier], order[later]) {
        order[earlier] < order[later]
      }
    }
  }
}

spec fn is_flush_and_write(requests: [Request], a: Size, b: Size) -> Bool {
  first = requests.get(a) else return false
  second = requests.get(b) else return false
  first.is_write and second.is_write and (first.bytes == 0 or second.bytes == 0)
}

// The commands that `rank` would be given for an order.
spec fn commands_in(order: [Size], queue: Queue) -> [Command] {
  range_list(0, order.size).map(place => command_at(place, order, queue))
}

// The defaults are only for orders and queues that are never suggested.
spec fn command_at(place: Int, order: [Size], queue: Queue) -> Command {
  position = order.get(place) else return Command { bytes: 0, seek_sectors: 0, deadline: 0 }
  request = queue.requests.get(position)
    else return Command { bytes: 0, seek_sectors: 0, deadline: 0 }
  seek_sectors = u64.of(queue.seek_after(order[..place], position)) else 0
  Command { bytes: request.bytes, seek_sectors, deadline: request.deadline }
}

// `rank` claims that its answer is these risks, sorted.
spec fn Predictor.risks_in(self, order: [Size], queue: Queue) -> [Risk] {
  if order.size > max_queue_size { [] } else { @risks_of(commands_in(order, queue), queue.now) }
}

spec fn Predictor.cost_in(self, order: [Size], queue: Queue) -> Int {
  @risks_in(order, queue).sum(risk => Int(risk.chance))
}

spec fn Predictor.are_steps_of(self, steps: [Step], order: [Size], queue: Queue) -> Bool {
  risks = @risks_in(order, queue)
  steps.size == order.size and risks.size == order.size and every place, step in steps {
    queue.requests.get(order[place]) == step.request
      and step.seek_sectors == queue.seek_after(order[..place], order[place])
      and step.chance == risks[place].chance
      and step.is_guess == risks[place].is_guess
  }
}

// They're the steps of an allowed order with this start, and add up to its cost.
spec fn Predictor.are_costed_steps(self, steps: [Step], start: Lineup) -> Bool {
  order = order_of(steps)
  start.can_become(order)
    and @are_steps_of(steps, order, start.queue)
    and cost_of(steps) == @cost_in(order, start.queue)
}

// Its seeks, chances, costs and marks are those of ranking the two orders.
spec fn Predictor.is_account_of(self, suggestion: Suggestion, queue: Queue) -> Bool {
  order = order_of(suggestion.steps)
  @are_steps_of(suggestion.steps, order, queue)
    and suggestion.cost == @cost_in(order, queue)
    and suggestion.original_cost == @cost_in(own_order(queue.requests), queue)
    and suggestion.is_guess
      == (@has_guess(order, queue) or @has_guess(own_order(queue.requests), queue))
}

spec fn Predictor.has_guess(self, order: [Size], queue: Queue) -> Bool {
  @risks_in(order, queue).any(risk => risk.is_guess)
}

proof fn steps_show_any_guess(predictor: Predictor, steps: [Step], queue: Queue) {
  require predictor.are_steps_of(steps, order_of(steps), queue)

  claim steps.any(step => step.is_guess) == predictor.has_guess(order_of(steps), queue)
}

// The plain order has this start, and the rest as they were in the queue.
spec fn plain_after(start: [Size], requests: [Request]) -> [Size] {
  start + own_order(requests).filter(position => not start.has(position))
}

spec fn Predictor.is_plain_or_better(self, order: [Size], queue: Queue) -> Bool {
  plain = plain_after(start_of(queue.requests, order), queue.requests)
  cost = @cost_in(order, queue)
  plain_cost = @cost_in(plain, queue)
  order == plain or cost < plain_cost or (queue.requests.size > 5 and cost == plain_cost)
}

// Every other allowed order that begins the same way costs more, or the same with a higher position
// where they first differ.
spec fn Predictor.is_cheapest(self, order: [Size], start: [Size], queue: Queue) -> Bool {
  cost = @cost_in(order, queue)
  every other: Order {
    if finishes(other, queue.requests, start) and other != order {
      cost < @cost_in(other, queue)
        or (cost == @cost_in(other, queue) and comes_before(order, other))
    }
  }
}

spec fn Predictor.is_within_simple_orders(self, cost: Int, start: Lineup) -> Bool {
  (if simple_orders.soonest_due_first(start) returns order { cost <= @cost_in(order, start.queue) })
    and (if simple_orders.shortest_seek_first(start) returns order {
      cost <= @cost_in(order, start.queue)
    })
}

// So keeping the plain order in a tie agrees with giving a tie to the lower positions.
proof fn plain_order_comes_first(requests: [Request], start: [Size], plain: [Size], other: [Size]) {
  require finishes(plain, requests, start), is_rising(plain[start.size..])
  require finishes(other, requests, start), other != plain

  claim comes_before(plain, other)

  if range_list(0, requests.size).find_where(place => other[place] != plain[place]) is some(first) {
    prove other.count_of(other[first]) == 1
    prove plain.count_of(other[first]) == 1
    prove not other[..first].has(other[first])
  }
}

proof fn rising_rest_is_plain(requests: [Request], start: [Size], order: [Size]) {
  require requests.size <= max_queue_size
  require finishes(order, requests, start), is_rising(order[start.size..])

  claim order == plain_after(start, requests)

  rest = order[start.size..]
  prove every position in 0..requests.size { rest.has(position) != start.has(position) } by {
    prove order.count_of(position) == 1
  }

  rising_is_the_others(start, rest, own_order(requests))
}

proof fn rising_is_the_others(start: [Size], rest: [Size], all: [Size]) {
  decreases all.size
  require is_rising(rest), every place, position in all { position == place }
  require every position in rest { position < all.size }
  require every position in 0..all.size { rest.has(position) != start.has(position) }

  claim rest == all.filter(position => not start.has(position))

  if all.last() is some(last) {
    shorter = if start.has(last) { rest } else { rest[..rest.size - 1] }
    rising_is_the_others(start, shorter, all[..last])
  }
}
