import ./buckets { Bucket }
import ./estimates { Estimates }
import ./order_model { Crowded, with_urgent }
import ./requests { Queue }

// No two of these buckets take the same time.
fn seek_estimates() -> Estimates {
  var estimates = Estimates()
  for seek in [u64(0), 1, 4, 16, 1_000_000] { estimates.record(Bucket.of(4096, seek), 10 + seek) }
  estimates
}

test "the order with the least detours is the model's" (
  commands: [Crowded; 8],
  urgent: u8,
  head: u8,
) {
  requests = with_urgent(commands.map(command => command.request()), [Int(urgent) % 16])
  start = Lineup.urgent_first(Queue(requests, 0, head))
  estimates = seek_estimates()
  var times = TypicalTimes(estimates)
  expected = order_model.least_detours(requests, start.order, order => {
    order_model.seeks_of(requests, order, head).sum(seek => times.nanos_for(Bucket.of(4096, seek)))
  })

  expect least_detours(start, edit times) == expected
}
