// The two orders that a scheduler might use without this library. No suggestion costs more.

import ./lineup { Lineup, Order, may_go_next }
import ./requests { Queue }

pub fn all(start: Lineup) -> List<Order> { [soonest_due_first(start), shortest_seek_first(start)] }

// Here and below, `min_by` gives a tie to the earlier position.
pub fn soonest_due_first(start: Lineup) -> Order {
  claim start.can_become(result)
  claim every place in start.order.size..result.size {
    is_soonest_due(start.queue, result[..place], result[place])
  }

  start.finished_by(lineup => {
    lineup.choices().min_by(position => lineup.queue.requests[position].deadline)
  })
}

pub fn shortest_seek_first(start: Lineup) -> Order {
  claim start.can_become(result)
  claim every place in start.order.size..result.size {
    has_shortest_seek(start.queue, result[..place], result[place])
  }

  start.finished_by(lineup => {
    head = lineup.head()
    lineup.choices().min_by(position => lineup.queue.requests[position].seek_from(head))
  })
}

spec fn is_soonest_due(queue: Queue, gone: [Size], next: Size) -> Bool {
  next < queue.requests.size and every other in 0..queue.requests.size {
    if may_go_next(queue.requests, gone, other) {
      (queue.requests[next].deadline, next) <= (queue.requests[other].deadline, other)
    }
  }
}

spec fn has_shortest_seek(queue: Queue, gone: [Size], next: Size) -> Bool {
  every other in 0..queue.requests.size {
    if may_go_next(queue.requests, gone, other) {
      (queue.seek_after(gone, next), next) <= (queue.seek_after(gone, other), other)
    }
  }
}
