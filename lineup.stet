// Builds an order one command at a time, from just those that are allowed to go next.

import ./requests { Request }

// The commands of a queue, by their original positions.
pub type Order = List<Size>

pub type Lineup {
  pub readonly queue: [Request],
  // The commands that have gone so far.
  pub readonly order: Order,
  // The others, in the queue's order.
  waiting: List<Size>,
  // For each position, how many commands from behind it have gone.
  overtaken: List<Size>,
  // For each position, how many commands ahead of it clash with it and are still waiting.
  blockers: List<Size>,
}

pub fn Lineup.new(queue: [Request]) -> Lineup {
  Lineup {
    queue,
    order: [],
    waiting: List.filled_by(queue.size, position => position),
    overtaken: List.filled(queue.size, 0),
    blockers: List.filled_by(queue.size, position => {
      queue[..position].count(ahead => ahead.clashes_with(queue[position]))
    }),
  }
}

// Returns the commands that may go next, in the queue's order. The first that's waiting always may,
// so this is empty only once all have gone.
pub fn Lineup.choices(self) -> List<Size> {
  var choices = List<Size>()
  for position in @waiting {
    if @blockers[position] == 0 { choices.push(position) }
    if @overtaken[position] >= @queue[position].patience { break }
  }

  choices
}

// Has one of the choices go next.
pub fn Lineup.add(edit self, next: Size) {
  @order.push(next)
  @waiting.retain(position => position != next)
  for position in @waiting {
    if position < next {
      @overtaken[position] += 1
    } else if @queue[next].clashes_with(@queue[position]) {
      @blockers[position] -= 1
    }
  }
}
