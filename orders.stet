// The orders that a suggestion is chosen from.

import ./buckets { Bucket }
import ./lineup { Lineup, Order }
import ./requests { Queue, Request }
import ./typical_times { TypicalTimes }

pub fn as_given(queue: Queue) -> Order { List.filled_by(queue.requests.size, position => position) }

// Returns every allowed order. Of any two, the one with the lower position at the first place where
// they differ comes first.
pub fn all_allowed(queue: Queue) -> List<Order> {
  var lineups: List<Lineup> = [Lineup(queue.requests)]
  for _ in queue.requests {
    var longer = List<Lineup>()
    for lineup in lineups {
      for next in lineup.choices() {
        var branch = copy lineup
        branch.add(next)
        longer.push(branch)
      }
    }

    lineups = longer
  }

  lineups.map(lineup => lineup.order)
}

// Here and below, `min_by` gives a tie to the earlier position.
pub fn soonest_due_first(queue: Queue) -> Order {
  var lineup = Lineup(queue.requests)
  while lineup.choices().min_by(position => queue.requests[position].deadline) is some(next) {
    lineup.add(next)
  }

  lineup.order
}

pub fn shortest_seek_first(queue: Queue) -> Order {
  var lineup = Lineup(queue.requests)
  loop {
    head = queue.head_after(lineup.order)
    next = lineup.choices().min_by(position => queue.requests[position].seek_from(head)) else break
    lineup.add(next)
  }

  lineup.order
}

// Always takes the command that best combines being quick from where the head is with having little
// time to spare. A nanosecond of service counts as much as `thrift` nanoseconds to spare, so a low
// thrift follows the deadlines, and a high one follows the head.
pub fn balanced(queue: Queue, now: u64, edit times: TypicalTimes, thrift: u16) -> Order {
  var lineup = Lineup(queue.requests), clock = now
  loop {
    head = queue.head_after(lineup.order)
    next = lineup.choices().min_by(position => {
      request = queue.requests[position]
      nanos = typical_nanos(request, head, edit times)
      spare = i128(request.deadline) - clock - nanos

      // One that would be late anyway waits, so that it doesn't make others late too.
      if spare < 0 { (true, i128(nanos)) } else { (false, spare + i128(nanos) * thrift) }
    }) else break

    // As in a forecast, the clock stops at its end.
    clock = clock.saturating_add(typical_nanos(queue.requests[next], head, edit times))
    lineup.add(next)
  }

  lineup.order
}

fn typical_nanos(request: Request, head: u64, edit times: TypicalTimes) -> u64 {
  times.nanos_for(Bucket.of(request.bytes, request.seek_from(head)))
}
