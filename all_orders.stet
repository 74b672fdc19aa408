// Lists every allowed order, which only a short queue has time for.

import ./lineup { Lineup, Order, allowed_orders_can_be_built, whole_lineups_are_allowed }

// Returns every allowed order that begins as the lineup does. Of any two, the one with the lower
// position at the first place where they differ comes first.
pub fn all_that_finish(lineup: Lineup) -> List<Order> {
  decreases lineup.queue.requests.size - lineup.order.size
  claim terminates
  claim every order in result { lineup.can_become(order) }
  claim every order: Order {
    if lineup.can_become(order) { result.has(order) }
  }

  claim are_in_order(result)

  spec place = lineup.order.size
  if lineup.order.size == lineup.queue.requests.size {
    proof whole_lineups_are_allowed(lineup.queue.requests, lineup.order)
    return [lineup.order]
  }

  choices = lineup.choices()
  var orders = List<Order>()
  for index, next in choices {
    invariant every order in orders {
      lineup.can_become(order) and choices[..index].has(order[place])
    }

    invariant every order: Order {
      if lineup.can_become(order) and choices[..index].has(order[place]) { orders.has(order) }
    }

    orders.append(all_that_finish(lineup.followed_by(next)))
  }

  prove every order: Order {
    if lineup.can_become(order) { choices.has(order[place]) }
  } by {
    allowed_orders_can_be_built(lineup.queue.requests, order)
  }

  orders
}

pub spec fn are_in_order(orders: [Order]) -> Bool {
  every later in 0..orders.size {
    every earlier in 0..later { comes_before(orders[earlier], orders[later]) }
  }
}

// It has the lower position at the first place where they differ.
pub spec fn comes_before(a: [Size], b: [Size]) -> Bool {
  any place in 0..min(a.size, b.size) {
    a[place] < b[place] and every same in 0..place { a[same] == b[same] }
  }
}
