import ./order_model { Crowded, with_urgent }

test "the two simple orders are the model's" (commands: List<Crowded>, urgent: Size, head: u8) {
  marked: List<Size> = if each(false, true) { [urgent % max(commands.size, 1)] } else { [] }
  requests = with_urgent(commands.map(command => command.request()), marked)
  start = Lineup.urgent_first(Queue(requests, 0, head))
  expect soonest_due_first(start) == order_model.soonest_due_first(requests, start.order)
  expect shortest_seek_first(start) == order_model.shortest_seek_first(requests, start.order, head)
}
