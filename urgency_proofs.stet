// Says what it means for urgent commands to go as early as they can.

part of lineup

// The urgent commands are in the queue's order, and no allowed order that keeps them so has any of
// them earlier. Up to the last of them, the order only turns back in the queue straight after one.
pub spec fn has_urgent_first(queue: [Request], order: [Size]) -> Bool {
  keeps_urgent_in_order(queue, order)
    and (every other: Order {
      if is_allowed(queue, other) and keeps_urgent_in_order(queue, other) {
        every place, position in order {
          if is_urgent(queue, position) { not other.first_items(place).has(position) }
        }
      }
    })
    and every place in 1..start_of(queue, order).size {
      is_urgent(queue, order[place - 1]) or order[place - 1] < order[place]
    }
}

spec fn keeps_urgent_in_order(queue: [Request], order: [Size]) -> Bool {
  every later in 0..order.size {
    every earlier in 0..later {
      if is_urgent(queue, order[earlier]) and is_urgent(queue, order[later]) {
        order[earlier] < order[later]
      }
    }
  }
}

// The order, up to its last urgent command.
pub spec fn start_of(queue: [Request], order: [Size]) -> [Size] {
  last = order.find_last_where(position => is_urgent(queue, position)) else return []
  order[..=last]
}

spec fn is_urgent(queue: [Request], position: Size) -> Bool {
  position < queue.size and queue[position].is_urgent
}
