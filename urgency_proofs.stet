// Says what it means for urgent commands to go as early as they can.

part of lineup

// The urgent commands are in the queue's order, and no allowed order that keeps them so has any of
// them earlier. Up to the last of them, the order only turns back in the queue straight after one.
pub spec fn has_urgent_first(requests: [Request], order: [Size]) -> Bool {
  keeps_urgent_in_order(requests, order)
    and (every other: Order {
      if is_allowed(requests, other) and keeps_urgent_in_order(requests, other) {
        every place, position in order {
          if is_urgent(requests, position) { not other.first_items(place).has(position) }
        }
      }
    })
    and every place in 1..start_of(requests, order).size {
      is_urgent(requests, order[place - 1]) or order[place - 1] < order[place]
    }
}

spec fn keeps_urgent_in_order(requests: [Request], order: [Size]) -> Bool {
  every later in 0..order.size {
    every earlier in 0..later {
      if is_urgent(requests, order[earlier]) and is_urgent(requests, order[later]) {
        order[earlier] < order[later]
      }
    }
  }
}

// The order, up to its last urgent command.
pub spec fn start_of(requests: [Request], order: [Size]) -> [Size] {
  last = order.find_last_where(position => is_urgent(requests, position)) else return []
  order[..=last]
}

spec fn is_urgent(requests: [Request], position: Size) -> Bool {
  position < requests.size and requests[position].is_urgent
}

// Those of `gone` that were behind it are within its patience, and don't clash with it.
spec fn can_wait_for(requests: [Request], gone: [Size], position: Size) -> Bool {
  position < requests.size
    and count_behind(gone, position) <= requests[position].patience
    and every behind in gone {
      behind <= position
        or (behind < requests.size and not requests[position].clashes_with(requests[behind]))
    }
}

// From position `from` on, it's `last` and just the waiting commands that can't wait for the
// others.
spec fn is_needed(
  requests: [Request],
  gone: [Size],
  needed: [Size],
  last: Size,
  from: Size,
) -> Bool {
  last < requests.size
    and needed.last() == last
    and is_rising(needed)
    and (every position in needed { from <= position <= last and not gone.has(position) })
    and every position in from..last {
      gone.has(position) or needed.has(position) != can_wait_for(requests, gone + needed, position)
    }
}

// It has the urgent commands among the queue's first `count`, ends with one, and has no others but
// those that couldn't wait.
pub spec fn is_urgent_start(requests: [Request], start: [Size], count: Int) -> Bool {
  (every position in start { position < count })
    and (every position in 0..min(count, requests.size) {
      if is_urgent(requests, position) { start.has(position) }
    })
    and (if start.last() is some(last) { is_urgent(requests, last) })
    and (every place in 1..start.size {
      is_urgent(requests, start[place - 1]) or start[place - 1] < start[place]
    })
    and every place, position in start {
      if is_urgent(requests, position) {
        has_only_needed_ahead(requests, start[..=place], position)
      }
    }
}

spec fn has_only_needed_ahead(requests: [Request], gone: [Size], last: Size) -> Bool {
  every place in 0..gone.size - 1 {
    gone[place] < last
      and (is_urgent(requests, gone[place]) or not can_wait_for(requests, gone, gone[place]))
  }
}

proof fn needed_may_go(requests: [Request], gone: [Size], needed: [Size], last: Size, index: Size) {
  require is_needed(requests, gone, needed, last, 0), index < needed.size

  claim may_go_next(requests, gone + needed[..index], needed[index])
}

proof fn urgent_start_grows(requests: [Request], gone: [Size], needed: [Size], last: Size) {
  require is_urgent_start(requests, gone, last), is_urgent(requests, last)
  require is_needed(requests, gone, needed, last, 0)

  claim is_urgent_start(requests, gone + needed, last + 1)
}

pub proof fn urgent_start_is_earliest(requests: [Request], start: [Size], order: [Size]) {
  require is_urgent_start(requests, start, requests.size), is_allowed(requests, order)
  require start.size <= order.size, order[..start.size] == start

  claim start_of(requests, order) == start
  claim has_urgent_first(requests, order)

  prove every place in 0..start.size { start[..=place].all_distinct(each => each) } by {
    allowed_orders_can_be_built(requests, order)
  }

  prove every other: Order {
    if is_allowed(requests, other) and keeps_urgent_in_order(requests, other) {
      every place, position in order {
        if is_urgent(requests, position) { not other.first_items(place).has(position) }
      }
    }
  } by {
    prove every place in 0..start.size {
      if is_urgent(requests, start[place]) { not other.first_items(place).has(start[place]) }
    } by {
      if is_urgent(requests, start[place]) {
        none_is_earlier(requests, start[..=place], start[place], other)
      }
    }
  }
}

proof fn none_is_earlier(requests: [Request], gone: [Size], last: Size, other: [Size]) {
  require is_allowed(requests, other), keeps_urgent_in_order(requests, other)
  require gone.last() == last, is_urgent(requests, last), gone.all_distinct(each => each)
  require has_only_needed_ahead(requests, gone, last)

  claim not other.first_items(gone.size - 1).has(last)

  if other.find(last) is some(place) {
    all_are_needed(requests, gone, last, other, place, 0)
    pigeonhole(gone, each => each, other[..=place])
  }
}

// By induction from the back of the queue: what `gone` has, the other order has by the same
// command.
proof fn all_are_needed(
  requests: [Request],
  gone: [Size],
  last: Size,
  other: [Size],
  place: Size,
  from: Size,
) {
  decreases last - from
  require is_allowed(requests, other), keeps_urgent_in_order(requests, other)
  require gone.last() == last, is_urgent(requests, last), gone.all_distinct(each => each)
  require has_only_needed_ahead(requests, gone, last), other.get(place) == last, from <= last

  claim every position in gone { position < from or other[..=place].has(position) }

  if from < last {
    all_are_needed(requests, gone, last, other, place, from + 1)
    if gone.has(from) and not other[..=place].has(from) {
      allowed_orders_can_be_built(requests, other)
      waiting_command_is_respected(requests, other, place + 1, from)
      pigeonhole(
        gone.filter(each => each > from),
        each => each,
        other[..=place].filter(each => each > from),
      )
    }
  }
}
