// The orders that a suggestion is chosen from. Each but the queue's own goes on from a given start.

import ./buckets { Bucket }
import ./lineup {
  Lineup, Order, allowed_orders_can_be_built, is_allowed, may_go_next, whole_lineups_are_allowed,
}
import ./requests { Queue, Request }
import ./typical_times { TypicalTimes }

pub fn as_given(queue: Queue) -> Order {
  claim is_allowed(queue.requests, result)
  claim every place, position in result { position == place }

  List.filled_by(queue.requests.size, position => position)
}

// Returns every allowed order that begins as the lineup does. Of any two, the one with the lower
// position at the first place where they differ comes first.
pub fn all_that_finish(lineup: Lineup) -> List<Order> {
  decreases lineup.queue.requests.size - lineup.order.size
  claim terminates
  claim every order in result { lineup.can_become(order) }
  claim every order: Order {
    if lineup.can_become(order) { result.has(order) }
  }

  claim are_in_order(result)

  spec place = lineup.order.size
  if lineup.order.size == lineup.queue.requests.size {
    proof whole_lineups_are_allowed(lineup.queue.requests, lineup.order)
    return [lineup.order]
  }

  choices = lineup.choices()
  var orders = List<Order>()
  for index, next in choices {
    invariant every order in orders {
      lineup.can_become(order) and choices[..index].has(order[place])
    }

    invariant every order: Order {
      if lineup.can_become(order) and choices[..index].has(order[place]) { orders.has(order) }
    }

    orders.append(all_that_finish(lineup.followed_by(next)))
  }

  prove every order: Order {
    if lineup.can_become(order) { choices.has(order[place]) }
  } by {
    allowed_orders_can_be_built(lineup.queue.requests, order)
  }

  orders
}

pub spec fn are_in_order(orders: [Order]) -> Bool {
  every later in 0..orders.size {
    every earlier in 0..later { comes_before(orders[earlier], orders[later]) }
  }
}

// It has the lower position at the first place where they differ.
pub spec fn comes_before(a: [Size], b: [Size]) -> Bool {
  any place in 0..min(a.size, b.size) {
    a[place] < b[place] and every same in 0..place { a[same] == b[same] }
  }
}

// Here and below, `min_by` gives a tie to the earlier position.
pub fn soonest_due_first(start: Lineup) -> Order {
  claim start.can_become(result)
  claim every place in start.order.size..result.size {
    is_soonest_due(start.queue, result[..place], result[place])
  }

  queue = start.queue
  var lineup = copy start
  while lineup.choices().min_by(position => queue.requests[position].deadline) is some(next) {
    decreases queue.requests.size - lineup.order.size

    lineup.add(next)
  }

  proof whole_lineups_are_allowed(queue.requests, lineup.order)
  lineup.order
}

pub fn shortest_seek_first(start: Lineup) -> Order {
  claim start.can_become(result)
  claim every place in start.order.size..result.size {
    has_shortest_seek(start.queue, result[..place], result[place])
  }

  queue = start.queue
  var lineup = copy start
  loop {
    decreases queue.requests.size - lineup.order.size
    invariant every place in start.order.size..lineup.order.size {
      has_shortest_seek(queue, lineup.order[..place], lineup.order[place])
    }

    head = queue.head_after(lineup.order)
    next = lineup.choices().min_by(position => queue.requests[position].seek_from(head)) else break
    lineup.add(next)
  }

  proof whole_lineups_are_allowed(queue.requests, lineup.order)
  lineup.order
}

spec fn is_soonest_due(queue: Queue, gone: [Size], next: Size) -> Bool {
  next < queue.requests.size and every other in 0..queue.requests.size {
    if may_go_next(queue.requests, gone, other) {
      (queue.requests[next].deadline, next) <= (queue.requests[other].deadline, other)
    }
  }
}

spec fn has_shortest_seek(queue: Queue, gone: [Size], next: Size) -> Bool {
  every other in 0..queue.requests.size {
    if may_go_next(queue.requests, gone, other) {
      (queue.seek_after(gone, next), next) <= (queue.seek_after(gone, other), other)
    }
  }
}

// Always takes the command that best combines being quick from where the head is with having little
// time to spare. A nanosecond of service counts as much as `thrift` nanoseconds to spare, so a low
// thrift follows the deadlines, and a high one follows the head.
pub fn balanced(start: Lineup, edit times: TypicalTimes, thrift: u16) -> Order {
  claim start.can_become(result)

  queue = start.queue
  var lineup = copy start, clock = queue.now
  for place, gone in start.order {
    head = queue.head_after(start.order[..place])
    clock = clock.saturating_add(typical_nanos(queue.requests[gone], head, edit times))
  }

  loop {
    decreases queue.requests.size - lineup.order.size

    head = queue.head_after(lineup.order)
    next = lineup.choices().min_by(position => {
      request = queue.requests[position]
      nanos = typical_nanos(request, head, edit times)
      spare = i128(request.deadline) - clock - nanos

      // One that would be late anyway waits, so that it doesn't make others late too.
      if spare < 0 { (true, i128(nanos)) } else { (false, spare + i128(nanos) * thrift) }
    }) else break

    // As in a forecast, the clock stops at its end.
    clock = clock.saturating_add(typical_nanos(queue.requests[next], head, edit times))
    lineup.add(next)
  }

  proof whole_lineups_are_allowed(queue.requests, lineup.order)
  lineup.order
}

// Looks for a quick order, whatever the deadlines. Always taking the nearest command wastes seeks
// when patience is short, since the head is soon called back for one that it left behind.
pub fn least_detours(start: Lineup, edit times: TypicalTimes) -> Order {
  claim start.can_become(result)

  queue = start.queue
  var places: List<Size> = List.filled(queue.requests.size, 0)
  for place, position in plan_by_detours(start, edit times) { places[position] = place }

  // The plan keeps the rules, but it's the lineup that's proved to.
  var lineup = copy start
  while lineup.choices().min_by(position => places[position]) is some(next) {
    decreases queue.requests.size - lineup.order.size

    lineup.add(next)
  }

  proof whole_lineups_are_allowed(queue.requests, lineup.order)
  lineup.order
}

// Takes the waiting commands in the queue's order, and puts each where it adds the least time,
// ahead of only those that it may pass. A tie goes to the later place.
fn plan_by_detours(start: Lineup, edit times: TypicalTimes) -> Order {
  claim every position in result { position < start.queue.requests.size }

  queue = start.queue
  var plan = copy start.order, overtaken = copy start.overtaken
  for position in start.waiting {
    request = queue.requests[position]
    end = queue.head_after([position])
    var best_place = plan.size
    var least_added = i128(typical_nanos(request, queue.head_after(plan), edit times))
    for place in reverse start.order.size..plan.size {
      passed = queue.requests[plan[place]]
      if overtaken[plan[place]] >= passed.patience or passed.clashes_with(request) { break }

      head = queue.head_after(plan[..place])
      added = i128(typical_nanos(request, head, edit times))
        + typical_nanos(passed, end, edit times)
        - typical_nanos(passed, head, edit times)
      if added < least_added {
        best_place = place
        least_added = added
      }
    }

    for passed in plan[best_place..] { overtaken[passed] += 1 }
    plan.insert(best_place, position)
  }

  plan
}

fn typical_nanos(request: Request, head: u64, edit times: TypicalTimes) -> u64 {
  times.nanos_for(Bucket.of(request.bytes, request.seek_from(head)))
}
