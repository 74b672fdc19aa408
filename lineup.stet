// Builds an order one command at a time, from just those that are allowed to go next.

part lineup_proofs, urgency_proofs

import ./requests { Queue, Request }

// The commands of a queue, by their original positions.
pub type Order = List<Size>

pub fn given_order(queue: Queue) -> Order {
  claim is_allowed(queue.requests, result)
  claim every place, position in result { position == place }

  List.filled_by(queue.requests.size, position => position)
}

pub type Lineup {
  pub readonly queue: Queue,
  // The commands that have gone so far.
  pub readonly order: Order,
  // The others, in the queue's order.
  pub readonly waiting: List<Size>,
  // For each position, how many commands from behind it have gone.
  overtaken: List<Size>,
  // For each position, how many commands ahead of it clash with it and are still waiting.
  blockers: List<Size>,
}
  claim is_built_by_the_rules(@queue.requests, @order)
  claim @order.size + @waiting.size == @queue.requests.size
  claim @overtaken.size == @queue.requests.size and @blockers.size == @queue.requests.size
  claim is_rising(@waiting)
  claim every position in @waiting { position < @queue.requests.size }
  claim every position in 0..@queue.requests.size { @waiting.has(position) != @order.has(position) }
  claim every position in @waiting { @overtaken[position] == count_behind(@order, position) }
  claim every position in @waiting {
    @blockers[position] == count_blockers(@queue.requests, @waiting, position)
  }

pub fn Lineup.new(queue: Queue) -> Lineup {
  claim result.queue == queue and result.order.is_empty()

  Lineup {
    queue,
    order: [],
    waiting: List.filled_by(queue.requests.size, position => position),
    overtaken: List.filled(queue.requests.size, 0),
    blockers: List.filled_by(queue.requests.size, position => {
      queue.requests[..position].count(ahead => ahead.clashes_with(queue.requests[position]))
    }),
  }
}

// Returns the commands that may go next, in the queue's order. The first that's waiting always may,
// so this is empty only once all have gone.
pub fn Lineup.choices(self) -> List<Size> {
  claim every position: Size {
    result.has(position) == may_go_next(@queue.requests, @order, position)
  }

  claim is_rising(result)
  claim result.is_empty() == (@order.size == @queue.requests.size)

  prove every position in @waiting {
    @blockers[position] == 0 or not may_go_next(@queue.requests, @order, position)
  } by {
    blocked_command_may_not_go(self, position)
  }

  var choices = List<Size>()
  for index, position in @waiting {
    invariant every ahead in @waiting[..index] {
      @overtaken[ahead] < @queue.requests[ahead].patience
        and (@blockers[ahead] > 0 or choices.has(ahead))
    }

    if @blockers[position] == 0 { choices.push(position) }
    if @overtaken[position] >= @queue.requests[position].patience {
      prove not @order.has(position)
        and count_behind(@order, position) >= @queue.requests[position].patience
      prove every later in position + 1..@queue.requests.size {
        not may_go_next(@queue.requests, @order, later)
      }

      break
    }
  }

  choices
}

// How many more commands from behind a waiting one may go ahead of it.
pub fn Lineup.patience_left(self, position: Size) -> i128 {
  proved require position < @queue.requests.size

  i128(@queue.requests[position].patience) - @overtaken[position]
}

// Has one of the choices go next.
pub fn Lineup.add(edit self, next: Size) {
  proved require may_go_next(@queue.requests, @order, next)
  claim @queue == old @queue and @order == old @order + [next]

  proof rising_has_it_once(@waiting, next)
  @order.push(next)
  @waiting.retain(position => position != next)

  // Without this step, the loop's proof needs the longer search.
  prove every each in @waiting {
    count_blockers(@queue.requests, @waiting, each)
      == count_blockers(@queue.requests, old @waiting, each)
        - if next < each and @queue.requests[next].clashes_with(@queue.requests[each]) {
          1
        } else {
          0
        }
  }

  for index, position in @waiting {
    invariant @overtaken.size == @queue.requests.size and @blockers.size == @queue.requests.size
    invariant every at, each in @waiting {
      @overtaken[each] == count_behind(if at < index { @order } else { old @order }, each)
    }

    invariant every at, each in @waiting {
      @blockers[each]
        == count_blockers(@queue.requests, if at < index { @waiting } else { old @waiting }, each)
    }

    if position < next {
      @overtaken[position] += 1
    } else if @queue.requests[next].clashes_with(@queue.requests[position]) {
      @blockers[position] -= 1
    }
  }
}

// `add` in a form that leaves this lineup as it is.
pub fn Lineup.followed_by(self, next: Size) -> Lineup {
  proved require may_go_next(@queue.requests, @order, next)
  claim result.queue == @queue and result.order == @order + [next]

  var longer = copy self
  longer.add(next)
  longer
}

// Returns the whole order that comes of letting `choose` pick each next command. It has to pick one
// of the `choices` of the lineup that it's given, for as long as there are any.
pub fn Lineup.finished_by(self, choose: fn(Lineup) -> Size?) -> Order {
  var lineup = copy self
  while choose(lineup) is some(next) {
    decreases @queue.requests.size - lineup.order.size

    lineup.add(next)
  }

  proof whole_lineups_are_allowed(@queue.requests, lineup.order)
  lineup.order
}

// Where the head is once the commands so far have been served.
pub fn Lineup.head(self) -> u64 { @queue.head_after(@order) }

// Starts an order with the urgent commands, in the queue's order. Each is as early as it can be, so
// the only others are those that it has to wait for, and they're in the queue's order too.
pub fn Lineup.urgent_first(queue: Queue) -> Lineup {
  claim result.queue == queue and is_urgent_start(queue.requests, result.order, queue.requests.size)

  var lineup = Lineup(queue)
  for position, request in queue.requests {
    invariant lineup.queue == queue and is_urgent_start(queue.requests, lineup.order, position)

    if not request.is_urgent { continue }
    spec gone = lineup.order
    needed = lineup.needed_for(position)
    for index, next in needed {
      invariant lineup.queue == queue and lineup.order == gone + needed[..index]

      proof needed_may_go(queue.requests, gone, needed, position, index)
      lineup.add(next)
    }

    proof urgent_start_grows(queue.requests, gone, needed, position)
  }

  lineup
}

// Returns the fewest commands that can go next and end with `last`, in the queue's order.
fn Lineup.needed_for(self, last: Size) -> List<Size> {
  proved require last < @queue.requests.size and not @order.has(last)
  claim is_needed(@queue.requests, @order, result, last, 0)

  var needed: List<Size> = [last]

  // Whether a command can be passed depends only on those behind it, so they're settled first.
  for index, position in reverse @waiting {
    invariant is_needed(
      @queue.requests,
      @order,
      needed,
      last,
      min(@waiting.get(index) else last, last),
    )

    if position >= last { continue }
    request = @queue.requests[position]
    if @overtaken[position] + needed.size > request.patience
        or needed.any(behind => request.clashes_with(@queue.requests[behind])) {
      needed.insert(0, position)
    }
  }

  needed
}

// The whole order, if those that are waiting follow as they were.
pub fn Lineup.with_the_rest(self) -> Order {
  claim is_allowed(@queue.requests, result)
  claim result[..@order.size] == @order and is_rising(result[@order.size..])

  proof rest_may_follow(self)
  @order + @waiting
}
