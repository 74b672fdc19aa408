// The two orders that a scheduler might use without this library. No suggestion costs more.

import ./lineup { Lineup, Order, may_go_next, whole_lineups_are_allowed }
import ./requests { Queue }

// Here and below, `min_by` gives a tie to the earlier position.
pub fn soonest_due_first(start: Lineup) -> Order {
  claim start.can_become(result)
  claim every place in start.order.size..result.size {
    is_soonest_due(start.queue, result[..place], result[place])
  }

  queue = start.queue
  var lineup = copy start
  while lineup.choices().min_by(position => queue.requests[position].deadline) is some(next) {
    decreases queue.requests.size - lineup.order.size

    lineup.add(next)
  }

  proof whole_lineups_are_allowed(queue.requests, lineup.order)
  lineup.order
}

pub fn shortest_seek_first(start: Lineup) -> Order {
  claim start.can_become(result)
  claim every place in start.order.size..result.size {
    has_shortest_seek(start.queue, result[..place], result[place])
  }

  queue = start.queue
  var lineup = copy start
  loop {
    decreases queue.requests.size - lineup.order.size
    invariant every place in start.order.size..lineup.order.size {
      has_shortest_seek(queue, lineup.order[..place], lineup.order[place])
    }

    head = queue.head_after(lineup.order)
    next = lineup.choices().min_by(position => queue.requests[position].seek_from(head)) else break
    lineup.add(next)
  }

  proof whole_lineups_are_allowed(queue.requests, lineup.order)
  lineup.order
}

spec fn is_soonest_due(queue: Queue, gone: [Size], next: Size) -> Bool {
  next < queue.requests.size and every other in 0..queue.requests.size {
    if may_go_next(queue.requests, gone, other) {
      (queue.requests[next].deadline, next) <= (queue.requests[other].deadline, other)
    }
  }
}

spec fn has_shortest_seek(queue: Queue, gone: [Size], next: Size) -> Bool {
  every other in 0..queue.requests.size {
    if may_go_next(queue.requests, gone, other) {
      (queue.seek_after(gone, next), next) <= (queue.seek_after(gone, other), other)
    }
  }
}
