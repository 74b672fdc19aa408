fn outlook(cost: u64, nanos: QueueNanos) -> Outlook { Outlook { cost, nanos } }

test "with nothing overdue the cheapest wins, then the quickest, and then the first" {
  outlooks = [outlook(10, 1), outlook(9, 900), outlook(9, 800), outlook(9, 800)]
  expect best_outlook(outlooks, highest_cost: 10, overdue_count: 0) == 2
}

test "for each overdue command, an eighth of the quickest time is worth one miss" {
  expect best_outlook([outlook(0, 899), outlook(10_000, 800)], 10_000, overdue_count: 1) == 0
  expect best_outlook([outlook(0, 901), outlook(10_000, 800)], 10_000, overdue_count: 1) == 1
  expect best_outlook([outlook(0, 851), outlook(10_000, 800)], 10_000, overdue_count: 2) == 1
}

test "no time is worth more than the highest cost" {
  outlooks = [outlook(1, 0), outlook(0, max_queue_size << 64)]
  expect best_outlook(outlooks, highest_cost: 0, overdue_count: max_queue_size) == 1
}

test "costs still count on a drive that takes no time" {
  expect best_outlook([outlook(1, 0), outlook(0, 0)], highest_cost: 1, overdue_count: 1) == 1
}
