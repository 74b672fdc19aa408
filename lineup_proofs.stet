// Proves that the orders that a lineup can build are just those that are allowed.

part of lineup

// The order has every command exactly once, swaps no two that clash, and exceeds nobody's patience.
pub spec fn is_allowed(queue: [Request], order: [Size]) -> Bool {
  order.size == queue.size
    and (every position in order { position < queue.size })
    and (every position in 0..queue.size { order.count_of(position) == 1 })
    and every place, position in order { is_respected(queue, order[..place], position) }
}

// Those that have gone ahead of it from behind are within its patience, and don't clash with it.
spec fn is_respected(queue: [Request], gone: [Size], position: Size) -> Bool {
  position < queue.size
    and count_behind(gone, position) <= queue[position].patience
    and every earlier in gone {
      earlier < position
        or (earlier < queue.size and not queue[position].clashes_with(queue[earlier]))
    }
}

// How many of those that have gone were behind this position in the queue.
spec fn count_behind(gone: [Size], position: Int) -> Int { gone.count(each => each > position) }

// It hasn't gone yet, and each waiting command that it would pass can let it.
pub spec fn may_go_next(queue: [Request], gone: [Size], next: Size) -> Bool {
  next < queue.size
    and not gone.has(next)
    and every passed in 0..next { gone.has(passed) or can_let_pass(queue, gone, passed, next) }
}

spec fn can_let_pass(queue: [Request], gone: [Size], passed: Size, next: Size) -> Bool {
  passed < next < queue.size
    and count_behind(gone, passed) < queue[passed].patience
    and not queue[passed].clashes_with(queue[next])
}

pub spec fn is_built_by_the_rules(queue: [Request], gone: [Size]) -> Bool {
  every place, next in gone { may_go_next(queue, gone[..place], next) }
}

spec fn count_blockers(queue: [Request], waiting: [Size], position: Size) -> Int {
  waiting.count(
    ahead => ahead < position < queue.size and queue[ahead].clashes_with(queue[position])
  )
}

pub spec fn is_rising(positions: [Size]) -> Bool {
  every later in 0..positions.size {
    every earlier in 0..later { positions[earlier] < positions[later] }
  }
}

pub proof fn whole_lineups_are_allowed(queue: [Request], order: [Size]) {
  require order.size == queue.size, is_built_by_the_rules(queue, order)

  claim is_allowed(queue, order)

  pigeonhole_in_range(order, each => each, 0, queue.size)
  prove every place in 0..order.size { is_respected(queue, order[..place], order[place]) } by {
    waiting_command_is_respected(queue, order, place, order[place])
  }
}

pub proof fn allowed_orders_can_be_built(queue: [Request], order: [Size]) {
  require is_allowed(queue, order)

  claim is_built_by_the_rules(queue, order)

  prove every place in 0..order.size { may_go_next(queue, order[..place], order[place]) } by {
    prove order.count_of(order[place]) == 1
    prove every passed in 0..order[place] {
      order[..place].has(passed) or can_let_pass(queue, order[..place], passed, order[place])
    } by {
      allowed_pass_is_let(queue, order, place, passed)
    }
  }
}

proof fn allowed_pass_is_let(queue: [Request], order: [Size], place: Size, passed: Size) {
  require is_allowed(queue, order), place < order.size, passed < order[place]

  claim order[..place].has(passed) or can_let_pass(queue, order[..place], passed, order[place])

  prove order.count_of(passed) == 1

  if order.find(passed) is some(own_place) and own_place > place {
    prove is_respected(queue, order[..own_place], passed)
  }
}

proof fn waiting_command_is_respected(
  queue: [Request],
  order: [Size],
  count: Size,
  position: Size,
) {
  require is_built_by_the_rules(queue, order), count <= order.size
  require position < queue.size, not order[..count].has(position)

  claim is_respected(queue, order[..count], position)

  if count > 0 {
    waiting_command_is_respected(queue, order, count - 1, position)
  }
}

proof fn rising_has_it_once(positions: [Size], wanted: Size) {
  require is_rising(positions), positions.has(wanted)

  claim positions.count(each => each != wanted) == positions.size - 1
}

proof fn blocked_command_may_not_go(lineup: Lineup, position: Size) {
  require lineup.waiting.has(position)

  claim lineup.blockers[position] == 0 or not may_go_next(lineup.queue, lineup.order, position)
}
