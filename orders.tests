import ./order_model { Crowded }

test "the two simple orders are the model's" (commands: List<Crowded>, head: u8) {
  requests = commands.map(command => command.request())
  queue = Queue(requests, head)
  expect soonest_due_first(queue) == order_model.soonest_due_first(requests)
  expect shortest_seek_first(queue) == order_model.shortest_seek_first(requests, head)
}
