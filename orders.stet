// The orders that a suggestion is chosen from.

import ./lineup { Lineup, Order }
import ./requests { Queue }

pub fn as_given(queue: Queue) -> Order { List.filled_by(queue.requests.size, position => position) }

// Returns every allowed order. Of any two, the one with the lower position at the first place where
// they differ comes first.
pub fn all_allowed(queue: Queue) -> List<Order> {
  var lineups: List<Lineup> = [Lineup(queue.requests)]
  for _ in queue.requests {
    var longer = List<Lineup>()
    for lineup in lineups {
      for next in lineup.choices() {
        var branch = copy lineup
        branch.add(next)
        longer.push(branch)
      }
    }

    lineups = longer
  }

  lineups.map(lineup => lineup.order)
}

// Here and below, `min_by` gives a tie to the earlier position.
pub fn soonest_due_first(queue: Queue) -> Order {
  var lineup = Lineup(queue.requests)
  while lineup.choices().min_by(position => queue.requests[position].deadline) is some(next) {
    lineup.add(next)
  }

  lineup.order
}

pub fn shortest_seek_first(queue: Queue) -> Order {
  var lineup = Lineup(queue.requests)
  loop {
    head = queue.head_after(lineup.order)
    next = lineup.choices().min_by(position => queue.requests[position].seek_from(head)) else break
    lineup.add(next)
  }

  lineup.order
}
