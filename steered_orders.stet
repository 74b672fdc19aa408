// Orders that are steered by each bucket's typical time. They're often better than the simple ones,
// but all that's claimed of them is that they're allowed.

import ./lineup { Lineup, Order }
import ./typical_times { TypicalTimes }

pub fn all(start: Lineup, edit times: TypicalTimes) -> List<Order> {
  claim every order in result { start.can_become(order) }

  thrifts[..].map(thrift => balanced(start, edit times, thrift))
    + [least_detours(start, edit times)]
}

// A thrift is how many nanoseconds to spare count as much as one of service. So a low thrift
// follows the deadlines, and a high one follows the head. Which is best depends on how overloaded
// the queue is, so several are tried.
const thrifts: [u16; 6] = [2, 4, 8, 16, 64, 256]

// Always takes the command that best combines being quick from where the head is with having little
// time to spare.
fn balanced(start: Lineup, edit times: TypicalTimes, thrift: u16) -> Order {
  claim start.can_become(result)

  queue = start.queue

  // As in a forecast, the clock stops at its end.
  var clock = u64(min(queue.now + times.duration_of(start.order, queue), u64.max_value()))
  start.finished_by(lineup => {
    head = lineup.head()
    next = try lineup.choices().min_by(position => {
      request = queue.requests[position]
      nanos = times.nanos_to_serve(request, head)
      spare = i128(request.deadline) - clock - nanos

      // One that would be late anyway waits, so that it doesn't make others late too.
      if spare < 0 { (true, i128(nanos)) } else { (false, spare + i128(nanos) * thrift) }
    })

    clock = clock.saturating_add(times.nanos_to_serve(queue.requests[next], head))
    next
  })
}

// Looks for a quick order, whatever the deadlines. Always taking the nearest command wastes seeks
// when patience is short, since the head is soon called back for one that it left behind.
fn least_detours(start: Lineup, edit times: TypicalTimes) -> Order {
  claim start.can_become(result)

  queue = start.queue
  var places: List<Size> = List.filled(queue.requests.size, 0)
  for place, position in plan_by_detours(start, edit times) { places[position] = place }

  // The plan keeps the rules, but it's the lineup that's proved to.
  start.finished_by(lineup => lineup.choices().min_by(position => places[position]))
}

// Takes the waiting commands in the queue's order, and puts each where it adds the least time,
// ahead of only those that it may pass. A tie goes to the later place.
fn plan_by_detours(start: Lineup, edit times: TypicalTimes) -> Order {
  claim every position in result { position < start.queue.requests.size }

  queue = start.queue
  var plan = copy start.order

  // Each command that's put ahead of one moves it a place back, so its patience sets a last place.
  var last_places = List.filled(queue.requests.size, i128(0))
  for position in start.waiting {
    request = queue.requests[position]
    end = queue.head_after([position])
    var best_place = plan.size
    var least_added = i128(times.nanos_to_serve(request, queue.head_after(plan)))
    for place in reverse start.order.size..plan.size {
      passed = queue.requests[plan[place]]
      if place >= last_places[plan[place]] or passed.clashes_with(request) { break }

      head = queue.head_after(plan[..place])
      added = i128(times.nanos_to_serve(request, head))
        + times.nanos_to_serve(passed, end)
        - times.nanos_to_serve(passed, head)
      if added < least_added {
        best_place = place
        least_added = added
      }
    }

    plan.insert(best_place, position)
    last_places[position] = best_place + start.patience_left(position)
  }

  plan
}
