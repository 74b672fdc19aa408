// Weighs an order's cost against the time that it should take. A cost only counts the commands that
// are queued, but those that arrive later have to wait for any time that's wasted.

import ./requests { max_queue_size }
import ./typical_times { QueueNanos }

// What an order costs, and the sum of its commands' typical times.
pub data Outlook { cost: u64, nanos: QueueNanos }

// For each overdue command, taking an eighth longer than the quickest order is as bad as one miss.
// On the seeking disk of the Rust tests, half or twice this does about as well.
const cost_of_taking_twice_as_long = 8 * 10_000

// Returns the index of the best outlook that costs `highest_cost` or less, or the first in a tie.
// Overdue commands show that the drive is behind, so the more there are, the more time counts. With
// none, it only settles a tie in cost.
pub fn best_outlook(outlooks: [Outlook], highest_cost: u64, overdue_count: Size) -> Size {
  proved require overdue_count <= max_queue_size
  proved require outlooks.any(outlook => outlook.cost <= highest_cost)
  claim result < outlooks.size and outlooks[result].cost <= highest_cost

  // Of those that cost the same, it's the first of the quickest.
  claim every index, other in outlooks {
    if other.cost == outlooks[result].cost {
      (outlooks[result].nanos, result) <= (other.nanos, index)
    }
  }

  // A cheaper one is only passed over for a quicker one, and only if something's overdue.
  claim every other in outlooks {
    if other.cost < outlooks[result].cost {
      overdue_count > 0 and outlooks[result].nanos < other.nanos
    }
  }

  quickest = outlooks.map(outlook => outlook.nanos).min() else panic("there's no outlook")
  outlooks.find_min_by(outlook => {
    extra_nanos = outlook.nanos - quickest
    delay_cost = extra_nanos * overdue_count * cost_of_taking_twice_as_long / max(quickest, 1)
    (outlook.cost > highest_cost, outlook.cost + delay_cost, outlook.nanos)
  }) else panic("there's no outlook")
}
