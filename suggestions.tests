// The helpers come first, then worked examples by subject, and then generated queues.

import ./deadlines { Command, Predictor, Risk, Suggestion }
import ./history { Completion }
import ./lineup { Lineup }
import ./order_model { Crowded, positions_of, seeks_of, with_urgent }
import ./requests { Queue, Request }
import ./samples { far, flush_at, millisecond, read_at, urgent, write_at }

// A drive whose 4 KiB commands take 1 ms with no seek. With a long one they take 10 ms, unless
// other times are given.
fn two_speeds(long_seek_times: List<u64> = List.filled(16, 10 * millisecond)) -> Predictor {
  var predictor = Predictor()
  for _ in 0..16 {
    predictor.record(Completion { bytes: 4096, seek_sectors: 0, service_nanos: millisecond })
  }

  for service_nanos in long_seek_times {
    predictor.record(Completion { bytes: 4096, seek_sectors: far, service_nanos })
  }

  predictor
}

// A drive whose times vary, so that chances fall between 0 and 10000.
fn uneven_drive() -> Predictor {
  var predictor = Predictor()
  for count in u64(0)..40 {
    for (bytes, seek_sectors, fastest) in [
      (512, 0, 1),
      (4096, 0, 2),
      (2048, 4, 3),
      (2048, far, 6),
    ] {
      service_nanos = u64(fastest) * (millisecond + count * 7 % 10 * 100_000)
      predictor.record(Completion { bytes: u64(bytes), seek_sectors, service_nanos })
    }
  }

  predictor
}

// The first is hopeless, and the other five are on time only if they go ahead of it.
fn five_behind_a_hopeless_one() -> List<Request> {
  [Request { ..read_at(0), deadline: millisecond / 2 }]
    + List.filled_by(5, k => read_at(far + 8 * u64(k), due_ms: 10 + u64(k)))
}

// Of these six, the first is due at `first_deadline`, and the last is on time only if it goes first
// at 100 ms.
fn five_near_and_a_far_one(first_deadline: u64) -> List<Request> {
  near = [read_at(8), read_at(16), read_at(24), read_at(32)][..]
  [Request { ..read_at(0), deadline: first_deadline }] + near + [read_at(far, due_ms: 110)]
}

fn Suggestion.order(self) -> List<Size> { @steps.map(step => step.position) }
fn Suggestion.seeks(self) -> List<u64> { @steps.map(step => step.seek_sectors) }
fn Suggestion.chances(self) -> List<Int> { @steps.map(step => Int(step.chance)) }
fn Suggestion.costs(self) -> (Int, Int) { (Int(@original_cost), Int(@cost)) }

// How long an order takes on `two_speeds`.
fn milliseconds_for(requests: [Request], order: [Size], head: u64) -> Int {
  seeks_of(requests, order, head).sum(seek => if seek > 1000 { 10 } else { 1 })
}

// What `rank` says of an order, in that order.
fn Predictor.ranked_as(
  self,
  requests: [Request],
  order: [Size],
  now: u64,
  head: u64,
) -> List<Risk> {
  seeks = seeks_of(requests, order, head)
  commands = List.filled_by(order.size, place => {
    request = requests[order[place]]
    Command { bytes: request.bytes, seek_sectors: seeks[place], deadline: request.deadline }
  })

  @rank(commands, now).sorted_by(risk => risk.position)
}

fn total(risks: [Risk]) -> u64 { risks.sum(risk => u64(risk.chance)) }

// The search in `order_model.plain_by_search` is too slow for these queues. lineup.tests compares
// this start with it.
fn urgent_start(requests: [Request]) -> List<Size> {
  Lineup.urgent_first(Queue(requests, now: 0, head: 0)).order
}

fn plain_order(requests: [Request]) -> List<Size> {
  start = urgent_start(requests)
  start + positions_of(requests).filter(position => not start.has(position))
}

fn simple_orders(requests: [Request], head: u64) -> List<List<Size>> {
  start = urgent_start(requests)
  [
    order_model.soonest_due_first(requests, start),
    order_model.shortest_seek_first(requests, start, head),
  ]
}

fn Predictor.expect_a_sound_suggestion(self, requests: [Request], now: u64, head: u64) {
  suggestion = @suggest(requests, now, head)
  order = suggestion.order()
  expect order_model.is_allowed(requests, order)
  expect suggestion.seeks() == seeks_of(requests, order, head)
  expect suggestion.steps.all(step => step.request == requests[step.position])

  risks = @ranked_as(requests, order, now, head)
  original = @ranked_as(requests, positions_of(requests), now, head)
  expect suggestion.steps.map(step => (step.chance, step.is_guess))
    == risks.map(risk => (risk.chance, risk.is_guess))
  expect suggestion.cost == total(risks) and suggestion.original_cost == total(original)
  expect suggestion.is_guess == (risks + original).any(risk => risk.is_guess)

  expect order_model.start_of(requests, order) == urgent_start(requests)
  plain = plain_order(requests)
  plain_cost = total(@ranked_as(requests, plain, now, head))
  expect suggestion.cost <= plain_cost
  if requests.size <= 5 { expect suggestion.cost < plain_cost or order == plain }

  for simple in simple_orders(requests, head) {
    expect suggestion.cost <= total(@ranked_as(requests, simple, now, head))
  }
}

// Short queues

test "near commands that are due soon go ahead of a far one that can wait" {
  suggestion = two_speeds()
    .suggest([read_at(far, due_ms: 30), read_at(0, due_ms: 5), read_at(8, due_ms: 5)], 0, 0)
  expect suggestion.order() == [1, 2, 0]
  expect suggestion.seeks() == [0, 0, 999_984]
  expect suggestion.chances() == [0, 0, 0]
  expect suggestion.costs() == (20_000, 0)
  expect not suggestion.is_guess and suggestion.steps.all(step => not step.is_guess)
}

test "with up to five commands, the queue's own order stays unless another costs strictly less" {
  cheaper = two_speeds().suggest([read_at(far, due_ms: 5), read_at(0, due_ms: 5)], 0, 0)
  expect cheaper.order() == [1, 0]
  expect cheaper.chances() == [0, 10_000]
  expect cheaper.costs() == (20_000, 10_000)

  tied = two_speeds().suggest([read_at(far, due_ms: 5), read_at(0, due_ms: 20)], 0, 0)
  expect tied.order() == [0, 1] and tied.costs() == (10_000, 10_000)
}

test "five commands get an order that neither simple one finds" {
  requests = [
    read_at(far + 8, due_ms: 12),
    read_at(far, due_ms: 15),
    read_at(0, due_ms: 2),
    read_at(8, due_ms: 2),
    read_at(2 * far, due_ms: 1),
  ]
  suggestion = two_speeds().suggest(requests, 0, 0)
  expect suggestion.order() == [2, 3, 0, 1, 4] and suggestion.cost == 10_000
}

test "an empty queue gets an empty order, even with no history" {
  expect Predictor().suggest([], 0, 0)
    == Suggestion { steps: [], cost: 0, original_cost: 0, is_guess: false }
}

test "the failures are checked in order: too long, past the last sector, no history" {
  last = u64.max_value()
  expect two_speeds().suggest([read_at(last - 8)], 0, 0).seeks() == [last - 8]

  predictor = if each(true, false) { two_speeds() } else { Predictor() }
  requests = [read_at(0), read_at(last - 7), read_at(last)][..]
  expect predictor.suggest(requests, 0, 0) fails :past_last_sector(1)
  expect predictor.suggest(requests + List.filled(1022, read_at(0)), 0, 0) fails :too_long
  expect Predictor().suggest(
    [read_at(far, due_ms: 30), read_at(0, due_ms: 5), read_at(8, due_ms: 5)],
    0,
    0,
  ) fails :no_history
}

// Patience, shared sectors and flushes

test "no more commands go ahead of one than its patience allows" {
  var requests = [
    read_at(far, due_ms: 30, patience: 1),
    read_at(0, due_ms: 5),
    read_at(8, due_ms: 5),
  ]
  one_ahead = two_speeds().suggest(requests, 0, 0)
  expect one_ahead.order() == [1, 0, 2]
  expect one_ahead.seeks() == [0, 999_992, 1_000_000]
  expect one_ahead.chances() == [0, 0, 10_000]

  requests[0].patience = 0
  unmoved = two_speeds().suggest(requests, 0, 0)
  expect unmoved.order() == [0, 1, 2]
  expect unmoved.costs() == (20_000, 20_000)
}

test "the longest queue's far command goes last, or as late as its patience allows" {
  var requests = List.filled_by(1023, index => read_at(8 * u64(index), due_ms: u64(index) + 1))
  requests.insert(0, read_at(far))
  patient = two_speeds().suggest(requests, 0, 0)
  expect patient.order() == positions_of(requests)[1..] + [0]
  expect patient.seeks()[1023] == 991_816
  expect patient.costs() == (10_230_000, 0)

  requests[0].patience = 100
  impatient = two_speeds().suggest(requests, 0, 0)
  expect impatient.order()[..=100].has(0) and impatient.cost <= 9_230_000
}

test "a read passes a write only if they share no sector" {
  var requests = [write_at(0, due_ms: 30), read_at(8, due_ms: 1)]
  apart = two_speeds().suggest(requests, now: 0, head: 8)
  expect apart.order() == [1, 0] and apart.costs() == (10_000, 0) and apart.is_guess

  requests[0].bytes = 4097
  overlapping = two_speeds().suggest(requests, now: 0, head: 8)
  expect overlapping.order() == [0, 1] and overlapping.costs() == (10_000, 10_000)

  requests[0].is_write = false
  expect two_speeds().suggest(requests, now: 0, head: 8).order() == [1, 0]
}

test "a write with no deadline goes early for the read that waits on it" {
  requests = [read_at(far), write_at(0), read_at(0, due_ms: 3)]
  suggestion = two_speeds().suggest(requests, 0, 0)
  expect suggestion.order() == [1, 2, 0]
  expect suggestion.seeks() == [0, 8, 999_992]
  expect suggestion.costs() == (10_000, 0)
  expect suggestion.steps.map(step => step.is_guess) == [false, true, false] and suggestion.is_guess
}

test "a flush never passes a write, though it may pass a read" {
  flush = flush_at(0, due_ms: 2)
  held = two_speeds().suggest([write_at(far), flush], 0, 0)
  expect held.order() == [0, 1] and held.costs() == (10_000, 10_000)

  passed = two_speeds().suggest([read_at(far), flush], 0, 0)
  expect passed.order() == [1, 0] and passed.costs() == (10_000, 0)
}

test "no write passes a flush, though a read may" {
  flush = flush_at(far)
  passed = two_speeds().suggest([flush, read_at(0, due_ms: 2)], 0, 0)
  expect passed.order() == [1, 0] and passed.costs() == (10_000, 0)

  write = each(write_at(0, due_ms: 2), flush_at(0, due_ms: 2), urgent(write_at(0, due_ms: 2)))
  held = two_speeds().suggest([flush, write], 0, 0)
  expect held.order() == [0, 1] and held.costs() == (10_000, 10_000)
}

test "a read of size 0 is no flush" {
  suggestion = two_speeds().suggest([write_at(far), read_at(0, bytes: 0, due_ms: 2)], 0, 0)
  expect suggestion.order() == [1, 0] and suggestion.costs() == (10_000, 0)
}

test "in a longer queue, writes move on each side of a flush, and never across it" {
  flush = flush_at(far + 16)
  requests = [write_at(far), write_at(0), write_at(far + 8), flush, write_at(8), write_at(far + 16)]
  suggestion = two_speeds().suggest(requests, 0, 0)
  expect suggestion.order() == [1, 0, 2, 3, 5, 4] and suggestion.costs() == (0, 0)
  expect suggestion.seeks() == [0, 999_992, 0, 0, 0, 1_000_016]
}

// Guesses

test "a suggestion is a guess if only the original order's chances are" {
  suggestion = two_speeds().suggest([read_at(8, due_ms: 30), read_at(0, due_ms: 1)], 0, 0)
  expect suggestion.order() == [1, 0]
  expect suggestion.is_guess and suggestion.steps.all(step => not step.is_guess)
}

test "the mark on the whole doesn't look at a plain order that isn't suggested" {
  // Only the plain order has a short seek, from position 2 to position 0.
  requests = [read_at(far + 16, due_ms: 30), read_at(2 * far, due_ms: 20), urgent(read_at(far))]
  suggestion = two_speeds().suggest(requests, 0, 0)
  expect suggestion.order() == [2, 1, 0] and not suggestion.is_guess
}

// Queues of over five commands

test "in a longer queue, a hopeless command waits and a near one that can wait does too" {
  var requests = List.filled_by(6, index => read_at(far + 8 * u64(index), due_ms: 10 + u64(index)))
  requests.extend([read_at(0, due_ms: 900), read_at(3 * far, due_ms: 5)])
  suggestion = two_speeds().suggest(requests.reversed(), 0, 0)
  expect suggestion.order()[..6] == [7, 6, 5, 4, 3, 2] and suggestion.cost == 10_000
}

test "one stall in a young bucket doesn't make its commands look hopeless, but is in their cost" {
  count = each(15..=40)
  predictor = two_speeds(List.filled(count, 10 * millisecond) + [30_000 * millisecond])
  suggestion = predictor.suggest(five_behind_a_hopeless_one(), 0, 0)
  expect suggestion.order() == [1, 2, 3, 4, 5, 0] and not suggestion.is_guess
  expect suggestion.original_cost == 60_000 and suggestion.cost > 11_000
  if count == 16 { expect suggestion.cost == 13_125 }
}

test "the order with the least detours can be the one that's suggested" {
  sectors: List<u64> = [0, 2 * far, far, 2 * far + 8, 8, 16]
  requests = sectors.map(sector => read_at(sector, patience: 1))
  suggestion = two_speeds().suggest(requests, 0, 0)
  expect suggestion.order() == [0, 1, 3, 2, 4, 5] and suggestion.costs() == (0, 0)
  expect suggestion.seeks() == [0, 1_999_992, 0, 1_000_016, 1_000_000, 0]
  expect milliseconds_for(requests, suggestion.order(), 0) == 33
  expect milliseconds_for(requests, positions_of(requests), 0) == 42
  expect milliseconds_for(requests, order_model.shortest_seek_first(requests, [], 0), 0) == 42
}

test "a command that's due just now isn't overdue, so the cheapest order wins" {
  now = 100 * millisecond
  requests = five_near_and_a_far_one(first_deadline: now)
  suggestion = two_speeds().suggest(requests, now, 0)
  expect suggestion.order() == [5, 1, 2, 3, 4, 0] and suggestion.costs() == (20_000, 10_000)
  expect milliseconds_for(requests, suggestion.order(), 0) == 24
}

test "with an overdue command, a cheaper order is passed over for a quicker one" {
  now = 100 * millisecond
  requests = five_near_and_a_far_one(first_deadline: now - 1)
  suggestion = two_speeds().suggest(requests, now, 0)
  expect suggestion.order() == [0, 1, 2, 3, 4, 5] and suggestion.costs() == (20_000, 20_000)
  expect milliseconds_for(requests, suggestion.order(), 0) == 15
}

test "overdue reads that zigzag between two streams are served a stream at a time" {
  requests = List.filled_by(32, at => read_at(u64(at % 2) * far + 8 * u64(at / 2), due_ms: 0))
  suggestion = two_speeds().suggest(requests, now: 1000 * millisecond, head: 0)
  expect suggestion.costs() == (320_000, 320_000)
  expect suggestion.seeks().count(seek => seek > 1000) == 1
  expect two_speeds().suggest(requests[..5], 1000 * millisecond, 0).order() == [0, 1, 2, 3, 4]
}

// Urgent commands

test "an urgent command stays first, though others miss for it" {
  suggestion = two_speeds()
    .suggest([urgent(read_at(far, due_ms: 30)), read_at(0, due_ms: 5), read_at(8, due_ms: 5)], 0, 0)
  expect suggestion.order() == [0, 1, 2] and suggestion.costs() == (20_000, 20_000)
}

test "an urgent command moves up, and the original cost shows what the hurry costs" {
  suggestion =
    two_speeds().suggest([read_at(0, due_ms: 5), read_at(8, due_ms: 5), urgent(read_at(far))], 0, 0)
  expect suggestion.order() == [2, 0, 1]
  expect suggestion.seeks() == [1_000_000, 1_000_008, 0]
  expect suggestion.chances() == [0, 10_000, 10_000]
  expect suggestion.costs() == (0, 20_000)
  expect not suggestion.is_guess and suggestion.steps.all(step => not step.is_guess)
}

test "in a short queue, those behind an urgent command stay as they were unless that costs more" {
  var requests = [read_at(0, due_ms: 30), read_at(far + 8, due_ms: 11), urgent(read_at(far))]
  cheaper = two_speeds().suggest(requests, 0, 0)
  expect cheaper.order() == [2, 1, 0] and cheaper.costs() == (0, 0)
  expect cheaper.seeks() == [1_000_000, 0, 1_000_016]

  requests[1].deadline = 30 * millisecond
  tied = two_speeds().suggest(requests, 0, 0)
  expect tied.order() == [2, 0, 1] and tied.costs() == (0, 0)
}

test "urgent commands keep the queue's order, whatever their deadlines" {
  requests = [read_at(8), read_at(far, due_ms: 30), read_at(0, due_ms: 1)]
  two = two_speeds().suggest(with_urgent(requests, [1, 2]), 0, 0)
  expect two.order() == [1, 2, 0]
  expect two.chances() == [0, 10_000, 0]
  expect two.costs() == (10_000, 10_000)
  expect two.is_guess and two.steps.all(step => not step.is_guess)

  expect two_speeds().suggest(with_urgent(requests, [0, 1, 2]), 0, 0).order() == [0, 1, 2]

  one = two_speeds().suggest(with_urgent(requests, [2]), 0, 0)
  expect one.order() == [2, 0, 1] and one.costs() == (10_000, 0)
}

test "an urgent write goes first even if it's already late" {
  requests = [read_at(0, due_ms: 6), urgent(write_at(far, due_ms: 4))]
  suggestion = two_speeds().suggest(requests, now: 5 * millisecond, head: 0)
  expect suggestion.order() == [1, 0]
  expect suggestion.chances() == [10_000, 10_000]
  expect suggestion.costs() == (10_000, 20_000)
}

test "an urgent read never passes the write of what it reads, which moves up with it" {
  requests = [read_at(0, due_ms: 1), write_at(far), urgent(read_at(far))]
  suggestion = two_speeds().suggest(requests, 0, 0)
  expect suggestion.order() == [1, 2, 0] and suggestion.costs() == (0, 10_000)
}

test "an urgent command never passes one that has no patience left" {
  requests = [read_at(0, due_ms: 1), read_at(8, patience: 0), urgent(read_at(far))]
  expect two_speeds().suggest(requests, 0, 0).order() == [1, 2, 0]
}

test "an urgent flush takes the writes ahead of it along" {
  requests = [read_at(8), write_at(far), urgent(flush_at(0))]
  suggestion = two_speeds().suggest(requests, 0, 0)
  expect suggestion.order() == [1, 2, 0]
  expect suggestion.seeks() == [1_000_000, 1_000_008, 8]
  expect suggestion.costs() == (0, 0)
}

test "the longest queue's last command goes first if it's urgent" {
  near = List.filled_by(1022, index => read_at(8 * u64(index + 1), due_ms: u64(index) + 2))
  requests = [read_at(far)] + near + [urgent(read_at(0))]
  suggestion = two_speeds().suggest(requests, 0, 0)
  expect suggestion.order() == [1023] + positions_of(requests)[1..1023] + [0]
  expect suggestion.seeks()[1023] == 991_816
  expect suggestion.costs() == (10_220_000, 0)
}

test "a longer queue's search allows for the time that the urgent commands take" {
  // Position 1 would be on time if it went first, but is hopeless behind the urgent one.
  near = List.filled_by(4, index => read_at(far + 8 * u64(index + 1), due_ms: 21 + u64(index)))
  requests = [
    read_at(far + 40, due_ms: 900),
    read_at(3 * far, due_ms: 15),
    read_at(5 * far, due_ms: 30),
  ] + near
  suggestion = two_speeds().suggest(requests + [urgent(read_at(far))], 0, 0)
  expect suggestion.order()[0] == 7 and suggestion.cost == 10_000
}

// Generated queues, against the slow model and the rankings

test "a suggestion is allowed, has a ranking's chances, and is no worse than the simple orders" (
  commands: List<Crowded>,
  now: u16,
  head: u8,
) {
  requests = commands.map(command => command.request())
  uneven_drive().expect_a_sound_suggestion(requests, u64(now) * 100, head)
}

test "with urgent commands, a suggestion is sound and begins as the plain order does" (
  commands: List<Crowded>,
  marks: List<u8>,
  head: u8,
) {
  requests = commands.map(command => command.request())
  marked: List<Size> = marks.first_items(3).map(at => Int(at) % max(requests.size, 1))
  uneven_drive().expect_a_sound_suggestion(with_urgent(requests, marked), 0, head)
}

test "up to five commands get the cheapest order after any urgent ones, and the lowest in a tie" (
  commands: [Crowded; 5],
  marks: [u8; 2],
  head: u8,
) {
  predictor = uneven_drive()
  marked: List<Size> = if each(false, true) { marks.map(at => Int(at) % 5) } else { [] }
  for size in 1..=5 {
    requests = with_urgent(commands[..size].map(command => command.request()), marked)
    start = order_model.start_of(requests, order_model.plain_by_search(requests))
    allowed = order_model.all_orders(requests).filter(order => {
      order_model.is_allowed(requests, order) and order[..start.size] == start
    })

    costed = allowed.map(order => (total(predictor.ranked_as(requests, order, 0, head)), order))
    suggestion = predictor.suggest(requests, 0, head)
    expect (suggestion.cost, suggestion.order()) == costed.sorted()[0]
  }
}

test "of orders that cost the same, over five commands get the one that finishes sooner" (
  first_commands: [Crowded; 6],
  more_commands: List<Crowded>,
  urgent_position: u8,
  head: u8,
) {
  predictor = two_speeds()
  now = each(u64(0), 20, 50) * millisecond
  unmarked = (first_commands[..] + more_commands).map(command => command.request())
  requests = with_urgent(unmarked, [urgent_position])
  suggestion = predictor.suggest(requests, now, head)
  time = milliseconds_for(requests, suggestion.order(), head)

  plain = plain_order(requests)
  for other in [plain] + simple_orders(requests, head) {
    expect (suggestion.cost, time)
      <= (
        total(predictor.ranked_as(requests, other, now, head)),
        milliseconds_for(requests, other, head),
      )
  }

  // The plain order is never replaced for nothing.
  expect suggestion.order() == plain
    or suggestion.cost < total(predictor.ranked_as(requests, plain, now, head))
    or time < milliseconds_for(requests, plain, head)
}

test "any numbers get a sound suggestion, unless the head would pass the last sector" (
  drawn: List<Request>,
  times: List<u64>,
  now: u64,
  head: u64,
) {
  var predictor = two_speeds()
  for service_nanos in times {
    predictor.record(Completion { bytes: head, seek_sectors: now, service_nanos })
  }

  ends = drawn.map(request => request.first_sector + (i128(request.bytes) + 511) / 512)
  if ends.find_where(end => end > u64.max_value()) is some(position) {
    expect predictor.suggest(drawn, now, head) fails :past_last_sector(position)
  }

  requests = positions_of(drawn).filter(at => ends[at] <= u64.max_value()).map(at => drawn[at])
  unhurried = predictor.suggest(with_urgent(requests, []), now, head)
  expect unhurried.order().sorted() == positions_of(requests)
  expect unhurried.cost <= unhurried.original_cost

  suggestion = predictor.suggest(requests, now, head)
  expect suggestion.order().sorted() == positions_of(requests)
  expect suggestion.order().filter(position => requests[position].is_urgent).is_sorted()
  expect suggestion.original_cost == unhurried.original_cost
}
