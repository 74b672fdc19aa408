// Proves that the orders that a lineup can build are just those that are allowed.

part of lineup

// The order has every command exactly once, swaps no two that clash, and exceeds nobody's patience.
pub spec fn is_allowed(requests: [Request], order: [Size]) -> Bool {
  order.size == requests.size
    and (every position in order { position < requests.size })
    and (every position in 0..requests.size { order.count_of(position) == 1 })
    and every place, position in order { is_respected(requests, order[..place], position) }
}

// It's an allowed order that begins with `start`.
pub spec fn finishes(order: [Size], requests: [Request], start: [Size]) -> Bool {
  is_allowed(requests, order)
    and start.size <= order.size
    and every place, position in start { order[place] == position }
}

pub spec fn Lineup.can_become(self, order: [Size]) -> Bool {
  finishes(order, @queue.requests, @order)
}

// Those that have gone ahead of it from behind are within its patience, and don't clash with it.
spec fn is_respected(requests: [Request], gone: [Size], position: Size) -> Bool {
  position < requests.size
    and count_behind(gone, position) <= requests[position].patience
    and every earlier in gone {
      earlier < position
        or (earlier < requests.size and not requests[position].clashes_with(requests[earlier]))
    }
}

// How many of those that have gone were behind this position in the queue.
spec fn count_behind(gone: [Size], position: Int) -> Int { gone.count(each => each > position) }

// It hasn't gone yet, and each waiting command that it would pass can let it.
pub spec fn may_go_next(requests: [Request], gone: [Size], next: Size) -> Bool {
  next < requests.size and not gone.has(next) and every passed in 0..next {
    gone.has(passed) or can_let_pass(requests, gone, passed, next)
  }
}

spec fn can_let_pass(requests: [Request], gone: [Size], passed: Size, next: Size) -> Bool {
  passed < next < requests.size
    and count_behind(gone, passed) < requests[passed].patience
    and not requests[passed].clashes_with(requests[next])
}

pub spec fn is_built_by_the_rules(requests: [Request], gone: [Size]) -> Bool {
  every place, next in gone { may_go_next(requests, gone[..place], next) }
}

spec fn count_blockers(requests: [Request], waiting: [Size], position: Size) -> Int {
  waiting.count(
    ahead => ahead < position < requests.size and requests[ahead].clashes_with(requests[position])
  )
}

pub spec fn is_rising(positions: [Size]) -> Bool {
  every later in 0..positions.size {
    every earlier in 0..later { positions[earlier] < positions[later] }
  }
}

pub proof fn whole_lineups_are_allowed(requests: [Request], order: [Size]) {
  require order.size == requests.size, is_built_by_the_rules(requests, order)

  claim is_allowed(requests, order)

  pigeonhole_in_range(order, each => each, 0, requests.size)
  prove every place in 0..order.size { is_respected(requests, order[..place], order[place]) } by {
    waiting_command_is_respected(requests, order, place, order[place])
  }
}

proof fn rest_may_follow(lineup: Lineup) {
  claim is_allowed(lineup.queue.requests, lineup.order + lineup.waiting)

  whole_lineups_are_allowed(lineup.queue.requests, lineup.order + lineup.waiting)
}

pub proof fn allowed_orders_can_be_built(requests: [Request], order: [Size]) {
  require is_allowed(requests, order)

  claim is_built_by_the_rules(requests, order)

  prove every place in 0..order.size { may_go_next(requests, order[..place], order[place]) } by {
    prove order.count_of(order[place]) == 1
    prove every passed in 0..order[place] {
      order[..place].has(passed) or can_let_pass(requests, order[..place], passed, order[place])
    } by {
      allowed_pass_is_let(requests, order, place, passed)
    }
  }
}

proof fn allowed_pass_is_let(requests: [Request], order: [Size], place: Size, passed: Size) {
  require is_allowed(requests, order), place < order.size, passed < order[place]

  claim order[..place].has(passed) or can_let_pass(requests, order[..place], passed, order[place])

  prove order.count_of(passed) == 1

  if order.find(passed) is some(own_place) and own_place > place {
    prove is_respected(requests, order[..own_place], passed)
  }
}

proof fn waiting_command_is_respected(
  requests: [Request],
  order: [Size],
  count: Size,
  position: Size,
) {
  require is_built_by_the_rules(requests, order), count <= order.size
  require position < requests.size, not order[..count].has(position)

  claim is_respected(requests, order[..count], position)

  if count > 0 {
    waiting_command_is_respected(requests, order, count - 1, position)
  }
}

proof fn rising_has_it_once(positions: [Size], wanted: Size) {
  require is_rising(positions), positions.has(wanted)

  claim positions.count(each => each != wanted) == positions.size - 1
}

proof fn blocked_command_may_not_go(lineup: Lineup, position: Size) {
  require lineup.waiting.has(position)

  claim lineup.blockers[position] == 0
    or not may_go_next(lineup.queue.requests, lineup.order, position)
}
