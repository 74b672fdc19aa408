import ./samples { flush_at, read_at, write_at }

test "a command covers its size in sectors, rounded up" {
  (bytes, end) = each((0, 100), (1, 101), (512, 101), (513, 102), (4096, 108), (4097, 109))
  expect read_at(100, bytes: u64(bytes)).end_sector() == end
  expect read_at(u64.max_value(), bytes: u64.max_value()).end_sector() == (1 << 64) - 1 + (1 << 55)
}

test "a seek is the distance either way" {
  expect read_at(100).seek_from(30) == 70
  expect read_at(30).seek_from(100) == 70
  expect read_at(0).seek_from(u64.max_value()) == u64.max_value()
}

test "two commands clash if they share a sector and either is a write" {
  expect write_at(0, bytes: 4097).clashes_with(read_at(8))
  expect read_at(8).clashes_with(write_at(0, bytes: 4097))
  expect write_at(3, bytes: 1).clashes_with(write_at(0))
  expect not write_at(0).clashes_with(write_at(8))
  expect not read_at(0).clashes_with(read_at(0))
}

test "a write of no bytes clashes with every other write, wherever it is" {
  flush = flush_at(each(u64(0), 3, 8, 1_000_000))
  write = write_at(0, bytes: each(u64(0), 4096))
  expect flush.clashes_with(write) and write.clashes_with(flush)
}

test "no other command of no bytes clashes, even inside another" {
  sector = each(u64(0), 3, 8)
  (a, b) = each(
    (flush_at(sector), read_at(0)),
    (read_at(sector, bytes: 0), write_at(0)),
    (read_at(sector, bytes: 0), flush_at(sector)),
  )
  expect not a.clashes_with(b) and not b.clashes_with(a)
}

test "a queue is refused for its length, and then for its first command that ends too far" {
  last = u64.max_value()
  expect Queue([read_at(last - 8), read_at(last, bytes: 0)], 0, 0).head_after([1, 0]) == last

  requests = [read_at(0), read_at(last - 7), read_at(last)][..]
  expect Queue(requests, 0, 0) fails :past_last_sector(1)
  expect Queue(requests + List.filled(1021, requests[0]), 0, 0) fails :past_last_sector(1)
  expect Queue(requests + List.filled(1022, requests[0]), 0, 0) fails :too_long
}
