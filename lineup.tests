import sim
import ./order_model { Crowded, allowed_next }

fn read_at(first_sector: u64, patience: u64 = 2000) -> Request {
  Request { first_sector, bytes: 4096, is_write: false, deadline: 0, patience }
}

test "a command waits for every clashing one ahead of it" {
  queue = [read_at(0), read_at(4), Request { ..read_at(7), is_write: true }, read_at(14)]
  var lineup = Lineup(queue)
  for (choices, next) in [([0, 1][..], 1), ([0][..], 0), ([2][..], 2), ([3][..], 3)] {
    expect lineup.choices() == choices
    lineup.add(next)
  }

  expect lineup.choices().is_empty() and lineup.order == [1, 0, 2, 3]
}

test "once a command's patience is used up, only it and those ahead of it may go" {
  queue = [read_at(0), read_at(0, patience: 1), read_at(0), read_at(0)]
  var lineup = Lineup(queue)
  lineup.add(3)
  expect lineup.choices() == [0, 1]
  lineup.add(1)
  expect lineup.choices() == [0, 2]
}

test "the choices are just the commands that the rules allow next" (commands: List<Crowded>) {
  queue = commands.map(command => command.request())
  var lineup = Lineup(queue)
  for _ in queue {
    expect lineup.choices() == allowed_next(queue, lineup.order)
    lineup.add(sim.one_of(lineup.choices()))
  }

  expect lineup.choices().is_empty()
}
