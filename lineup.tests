import sim
import ./order_model { Crowded, allowed_next, with_urgent }
import ./samples { read_at, write_at }

fn start_for(requests: [Request], urgent: [Size]) -> List<Size> {
  Lineup.urgent_first(Queue(with_urgent(requests, urgent), now: 0, head: 0)).order
}

test "a command waits for every clashing one ahead of it" {
  requests = [read_at(0), read_at(4), write_at(7), read_at(14)]
  var lineup = Lineup(Queue(requests, now: 0, head: 0))
  for (choices, next) in [([0, 1][..], 1), ([0][..], 0), ([2][..], 2), ([3][..], 3)] {
    expect lineup.choices() == choices
    lineup.add(next)
  }

  expect lineup.choices().is_empty() and lineup.order == [1, 0, 2, 3]
}

test "once a command's patience is used up, only it and those ahead of it may go" {
  requests = [read_at(0), read_at(0, patience: 1), read_at(0), read_at(0)]
  var lineup = Lineup(Queue(requests, now: 0, head: 0))
  lineup.add(3)
  expect lineup.choices() == [0, 1]
  lineup.add(1)
  expect lineup.choices() == [0, 2]
}

test "the choices are just the commands that the rules allow next" (commands: List<Crowded>) {
  requests = commands.map(command => command.request())
  var lineup = Lineup(Queue(requests, now: 0, head: 0))
  for _ in requests {
    expect lineup.choices() == allowed_next(requests, lineup.order)
    lineup.add(sim.one_of(lineup.choices()))
  }

  expect lineup.choices().is_empty()
}

test "urgent commands start an order, in the queue's order" {
  requests = [read_at(0), write_at(8), read_at(16), read_at(24)]
  expect start_for(requests, []).is_empty()
  expect start_for(requests, [1, 3]) == [1, 3]
  expect start_for(requests, [0, 1, 2, 3]) == [0, 1, 2, 3]
}

test "an urgent command takes along what it clashes with, and what that clashes with" {
  requests = [read_at(100), read_at(0), write_at(4), read_at(8), read_at(8)]
  expect start_for(requests, [4]) == [1, 2, 4]
}

test "an urgent command takes along those whose patience it would exceed" {
  expect start_for([read_at(0), read_at(0, patience: 0), read_at(0)], [2]) == [1, 2]

  // The first urgent command uses up the patience, so only the second has to wait.
  expect start_for([read_at(0, patience: 1), read_at(0), read_at(0)], [1, 2]) == [1, 0, 2]

  // The write that's taken along counts too.
  expect start_for([read_at(100, patience: 2), write_at(0), read_at(0)], [2]) == [1, 2]
  expect start_for([read_at(100, patience: 1), write_at(0), read_at(0)], [2]) == [0, 1, 2]
}

test "what only a later urgent command has to wait for doesn't delay an earlier one" {
  expect start_for([write_at(0), read_at(100), read_at(200), read_at(0)], [2, 3]) == [2, 0, 3]
}

test "no allowed order has the urgent commands earlier" (commands: [Crowded; 6], marks: [Bool; 6]) {
  unmarked = commands.map(command => command.request())
  requests = with_urgent(unmarked, order_model.positions_of(unmarked).filter(at => marks[at]))
  plain = order_model.plain_by_search(requests)
  lineup = Lineup.urgent_first(Queue(requests, now: 0, head: 0))
  expect lineup.order == order_model.start_of(requests, plain)
  expect lineup.with_the_rest() == plain
}
