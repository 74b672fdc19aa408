// The helpers come first, and then the tests by subject. suggestions.tests has those of `suggest`.

import random
import sim
import system { FakeDisk }
import ./samples { millisecond, no_deadline }

// Records a completion for each of these times. By default they're of 4 KiB with no seek.
fn Predictor.record_times(edit self, times: [u64], bytes: u64 = 4096, seek_sectors: u64 = 0) {
  for service_nanos in times { @record(Completion { bytes, seek_sectors, service_nanos }) }
}

// A command with this deadline. By default it's of 4 KiB with no seek.
fn due_at(deadline: u64, bytes: u64 = 4096, seek_sectors: u64 = 0) -> Command {
  Command { bytes, seek_sectors, deadline }
}

// Returns the ranking, with each command's position, its chance and whether that's a guess.
fn Predictor.ranked(self, commands: [Command], now: u64 = 0) -> List<(Int, Int, Bool)> {
  @rank(commands, now).map(risk => (Int(risk.position), Int(risk.chance), risk.is_guess))
}

// Returns the chance of the last of `depth` commands.
fn Predictor.last_chance(self, depth: Int, deadline: u64) -> Int {
  var commands = List.filled(depth, due_at(no_deadline))
  commands[depth - 1].deadline = deadline
  (position, chance, _) = @ranked(commands)[0]
  expect position == depth - 1
  chance
}

// A drive that takes 5.00 to 5.24 ms, evenly spread.
fn steady_drive() -> Predictor {
  var predictor = Predictor()
  predictor.record_times(List.filled_by(2000, k => u64(5_000_000 + 10_000 * (7 * k % 25))))
  predictor
}

// Hundreds of times in a random order, evenly spread over 100 ns or more between 2 µs and 60 s.
data EvenSpread { start_scale: u8, width_scale: u8, extra_count: u8, seed: u64 }

fn EvenSpread.times(self) -> List<u64> {
  start = 2000.0 * (59e9 / 2000.0).pow(F64(@start_scale) / 255.0)
  width = 100.0 * ((60e9 - start) / 100.0).pow(F64(@width_scale) / 255.0)
  count = 200 + 3 * Int(@extra_count)
  var times = List.filled_by(count, index => whole(start + width * F64(index) / F64(count - 1)))
  var rng = random.new(@seed)
  rng.shuffle(edit times)
  times
}

fn whole(nanos: F64) -> u64 { u64(nanos.round().to_int() else panic("it isn't a time")) }

// The model keeps every completion, and works out its weight from its age.
fn weighted_mean(times: [u64], value_of: fn(u64) -> F64) -> F64 {
  var sum = 0.0, total = 0.0
  for nanos in times {
    sum = sum * 127.0 / 128.0 + value_of(nanos)
    total = total * 127.0 / 128.0 + 1.0
  }

  sum / total
}

// Each size takes one of two times, in milliseconds. Its slow time is every `period`th completion.
table Workload | bytes: u64 | fast: Int | slow: Int | period: Int {
  cached       | 512        | 0         | 1         | 2
  seeking      | 65_536     | 1         | 3         | 5
  stalling     | 1 << 20    | 2         | 9         | 40
}

fn Workload.slow_share(self) -> F64 {
  var slow = 0.0, total = 0.0
  for age in 0..2000 {
    weight = (127.0 / 128.0).powi(age)
    total += weight
    if age % @period == 0 { slow += weight }
  }

  slow / total
}

// Each of these is in a bucket of its own.
table Kind | bytes: u64 | seek_sectors: u64 {
  short    | 4096       | 0
  long     | 8 << 20    | 0
  distant  | 4096       | 1 << 30
}

fn Kind.due(self, deadline: u64) -> Command {
  Command { bytes: @bytes, seek_sectors: @seek_sectors, deadline }
}

type RunLength = Int where 0 <= it <= 20
data Run { kind: Kind, length: RunLength, milliseconds: u8 }

fn Kind.count_in(self, runs: [Run]) -> Int {
  runs.sum(run => if run.kind == self { Int(run.length) } else { 0 })
}

fn learned_from(runs: [Run]) -> Predictor {
  var predictor = Predictor()
  for run in runs {
    for _ in 0..run.length {
      predictor.record(Completion {
        bytes: run.kind.bytes,
        seek_sectors: run.kind.seek_sectors,
        service_nanos: run.milliseconds * millisecond,
      })
    }
  }

  predictor
}

// Ranking

test "with no history, only an empty queue can be ranked" {
  expect Predictor().rank([], 0).is_empty()
  expect Predictor().rank([due_at(5 * millisecond)], 0) fails NoHistory {}
}

test "a command waits for those ahead of it" {
  var predictor = Predictor()
  predictor.record_times([10 * millisecond])
  commands = [due_at(25 * millisecond), due_at(25 * millisecond), due_at(25 * millisecond)]
  expect predictor.ranked(commands) == [(2, 10_000, true), (0, 0, true), (1, 0, true)]
  expect predictor.ranked(commands, now: 6 * millisecond)
    == [(1, 10_000, true), (2, 10_000, true), (0, 0, true)]
}

test "equal chances are ranked by deadline, and then by position" {
  var predictor = Predictor()
  predictor.record_times([millisecond])
  expect predictor.ranked([
    due_at(90 * millisecond),
    due_at(70 * millisecond),
    due_at(90 * millisecond),
    due_at(80 * millisecond),
  ]) == [(1, 0, true), (3, 0, true), (0, 0, true), (2, 0, true)]
}

test "a later deadline never moves a command up the ranking" (
  times: List<u8>,
  due: List<u8>,
  delay: u8,
) {
  var predictor = Predictor()
  predictor.record_times((times + [20]).map(time => time * millisecond))

  var commands = (due + [40]).map(time => due_at(time * millisecond))
  position = Sim.below(commands.size)
  before = predictor.rank(commands, 0)
  commands[position].deadline += delay * millisecond
  after = predictor.rank(commands, 0)

  place_before = before.find_where(risk => risk.position == position) else panic("it's missing")
  place_after = after.find_where(risk => risk.position == position) else panic("it's missing")
  expect place_after >= place_before
  expect after[place_after].chance <= before[place_before].chance
}

// Learning

test "size and distance each choose the estimate" {
  var predictor = Predictor()
  predictor.record_times([millisecond])
  predictor.record_times([6 * millisecond], bytes: 1 << 20)
  predictor.record_times([9 * millisecond], seek_sectors: 1 << 30)

  expect predictor.ranked([due_at(5 * millisecond)]) == [(0, 0, true)]
  expect predictor.ranked([due_at(5 * millisecond, bytes: 1 << 20)]) == [(0, 10_000, true)]
  expect predictor.ranked([due_at(7 * millisecond, bytes: 1 << 20)]) == [(0, 0, true)]
  expect predictor.ranked([due_at(7 * millisecond, seek_sectors: 1 << 30)]) == [(0, 10_000, true)]
}

test "a larger command gets the same times as the rest of its bucket, and is no guess" {
  var predictor = Predictor()
  predictor.record_times([2_700_000; 100], bytes: 516 << 10)
  expect predictor.ranked([due_at(3 * millisecond, bytes: 1 << 20)]) == [(0, 0, false)]
  expect predictor.ranked([due_at(3 * millisecond, bytes: (1 << 20) + 1)]) == [(0, 0, true)]
}

test "when the drive slows down, the old times fade" {
  var predictor = Predictor()
  predictor.record_times(List.filled(5000, millisecond))
  predictor.record_times(List.filled(88, 10 * millisecond))
  expect predictor.ranked([due_at(5 * millisecond)]) == [(0, 4980, false)]

  predictor.record_times(List.filled(1000, 10 * millisecond))
  expect predictor.ranked([due_at(5 * millisecond)]) == [(0, 10_000, false)]
}

test "a fast drive that slows down a little is noticed" {
  var predictor = Predictor()
  predictor.record_times([10_300; 2000])
  predictor.record_times([10_420; 2000])

  // The last of these finishes at 32 * 10_420 = 333_440.
  commands = List.filled(32, due_at(330_000))
  expect predictor.ranked(commands)[0] == (31, 10_000, false)
}

test "one long stall doesn't make every command look risky" {
  var predictor = Predictor()
  predictor.record_times(List.filled(5000, millisecond))
  predictor.record_times([30_000 * millisecond])
  expect predictor.ranked([due_at(2 * millisecond)]) == [(0, 78, false)]
}

test "a time that never varies is predicted exactly, at any depth" (
  nanos: u32,
  extra_count: u8,
  extra_depth: u8,
) {
  var predictor = Predictor()
  predictor.record_times(List.filled(1 + Int(extra_count), u64(nanos) + 1))
  depth = 1 + Int(extra_depth)
  finish = (u64(nanos) + 1) * u64(depth)
  expect predictor.last_chance(depth, finish) == 0
  expect predictor.last_chance(depth, finish - 1) == 10_000
}

test "once a drive's time stops varying, it's predicted exactly" {
  var predictor = steady_drive()
  predictor.record_times(List.filled(20_000, u64(5_120_000)))
  expect predictor.last_chance(32, 163_840_000) == 0
  expect predictor.last_chance(32, 163_839_999) == 10_000
}

// Accuracy

test "a close call on a steady drive is told from a safe one" {
  predictor = steady_drive()
  expect (predictor.last_chance(1, 5_045_000) - 8000).abs() <= 1000
  expect (predictor.last_chance(1, 5_135_000) - 4400).abs() <= 1000
  expect (predictor.last_chance(1, 5_195_000) - 2000).abs() <= 1000
  expect predictor.last_chance(1, 4_900_000) == 10_000
  expect predictor.last_chance(1, 5_300_000) == 0
  deadline = each(u64(4_900_000), 5_045_000, 5_135_000, 5_195_000, 5_300_000)
  expect not predictor.rank([due_at(deadline)], 0)[0].is_guess
}

test "a steady drive's spread adds up over 32 commands" {
  predictor = steady_drive()
  expect (predictor.last_chance(32, 163_400_000) - 8600).abs() <= 1000
  expect (predictor.last_chance(32, 163_840_000) - 5000).abs() <= 1000
  expect (predictor.last_chance(32, 164_200_000) - 1900).abs() <= 1000
}

test "a lone command's chance is within 1000 of the late share of evenly spread times" (
  spread: EvenSpread,
) {
  var predictor = Predictor()
  times = spread.times()
  predictor.record_times(times)

  sorted = times.sorted()
  for twentieths in 0..=20 {
    deadline = sorted[(sorted.size - 1) * twentieths / 20]
    exact = weighted_mean(times, nanos => if nanos > deadline { 10_000.0 } else { 0.0 })
    expect F64(predictor.last_chance(1, deadline)).is_near(exact, 1000.0)
  }
}

// The sum of this many independent times has very nearly a normal distribution.
test "spreads add up along a queue as independent times do" (spread: EvenSpread, extra_depth: u8) {
  var predictor = Predictor()
  times = spread.times()
  predictor.record_times(times)

  depth = 16 + Int(extra_depth)
  mean = weighted_mean(times, nanos => F64(nanos))
  variance = weighted_mean(times, nanos => (F64(nanos) - mean).powi(2))
  for (deviations, exact) in [(-1.0, 8413), (0.0, 5000), (1.0, 1587)] {
    deadline = whole(F64(depth) * mean + deviations * (F64(depth) * variance).sqrt())
    expect (predictor.last_chance(depth, deadline) - exact).abs() <= 500
  }
}

// Each last command is due one standard deviation before its mean finish, and `exact` is from the
// binomial distribution.
test "a chance deep in a queue is near the exact one" {
  (depth, due, exact) = each((4096, 6120, 8375), (16_384, 24_544, 8394), (65_536, 98_304, 8404))
  var predictor = Predictor()
  predictor.record_times(List.filled_by(4000, index => u64(1 + index % 2) * millisecond))

  var commands = List.filled(depth - 1, due_at(no_deadline))
  commands.push(due_at(u64(due) * millisecond))
  (position, chance, _) = predictor.ranked(commands)[0]
  expect position == depth - 1
  expect (chance - exact).abs() <= 300
}

test "chances in a queue of mixed sizes are within 500 of the exact ones" {
  var predictor = Predictor()
  for age in reverse 0..2000 {
    for kind in Workload.all {
      time = u64(if age % kind.period == 0 { kind.slow } else { kind.fast })
      predictor.record_times([time * millisecond], bytes: kind.bytes)
    }
  }

  // exactly[n] is the chance that the commands so far take just n milliseconds. Each command is due
  // at the first time that it meets with a chance of at least `wanted`.
  wanted = each(0.1, 0.5, 0.9)
  var exactly: List<F64> = [1.0], commands = List<Command>(), expected = List<F64>()
  for position in 0..300 {
    kind = Workload.all[position % 3]
    slow_share = kind.slow_share()
    var next = List.filled(exactly.size + kind.slow, 0.0)
    for time, share in exactly {
      next[time + kind.fast] += share * (1.0 - slow_share)
      next[time + kind.slow] += share * slow_share
    }

    exactly = next
    var due = 0, on_time = exactly[0]
    while on_time < wanted {
      due += 1
      on_time += exactly[due]
    }

    commands.push(due_at(u64(due) * millisecond, bytes: kind.bytes))
    expected.push(10_000.0 * (1.0 - on_time))
  }

  for (position, chance, _) in predictor.ranked(commands) {
    expect F64(chance).is_near(expected[position], 500.0)
  }
}

test "a few long seeks add up as independent times do, wherever they stand" {
  (long_seeks, due_micros, exact) = each(
    ([80, 190][..], 34_900, 2500),
    ([1243, 1317][..], 147_600, 2500),
    ([173, 2890, 3890][..], 396_800, 8750),
    ([173, 2890, 3890][..], 414_800, 1250),
  )
  var predictor = Predictor()
  predictor.record_times([100_000; 16])
  for index in 0..2000 {
    service_nanos = if index % 2 == 0 { 2 * millisecond } else { 10 * millisecond }
    predictor.record_times([service_nanos], seek_sectors: 1_000_000)
  }

  last = long_seeks[long_seeks.size - 1]
  var commands = List.filled(last + 1, due_at(no_deadline))
  for position in long_seeks { commands[position].seek_sectors = 1_000_000 }
  commands[last].deadline = u64(due_micros) * 1000
  (position, chance, _) = predictor.ranked(commands)[0]
  expect position == last and (chance - exact).abs() <= 500
}

// Guesses

test "a chance is a guess until its bucket and all those ahead have had 16 completions" {
  var predictor = Predictor()
  predictor.record_times([100_000; 15])
  commands = [due_at(1_000_000), due_at(1_000_000, bytes: 8 << 20), due_at(1_000_000)]
  expect predictor.ranked(commands) == [(0, 0, true), (1, 0, true), (2, 0, true)]

  predictor.record_times([100_000])
  expect predictor.ranked(commands) == [(0, 0, false), (1, 0, true), (2, 0, true)]
}

test "a command that's overdue or has no deadline is no guess, but those behind it are" {
  var predictor = Predictor()
  predictor.record_times([100_000; 16])
  commands = [due_at(no_deadline, bytes: 8 << 20), due_at(999, bytes: 8 << 20), due_at(10_000_000)]
  expect predictor.ranked(commands, now: 1000) == [(1, 10_000, false), (2, 0, true), (0, 0, false)]
}

test "a bucket whose only completion was a stall makes guesses of the commands behind it" {
  var predictor = Predictor()
  predictor.record_times([100_000; 16])
  predictor.record_times([30_000 * millisecond], bytes: 8192)
  expect predictor.ranked([due_at(100_000_000, bytes: 8192), due_at(100_000_000)])
    == [(0, 10_000, true), (1, 10_000, true)]
}

test "a guess is any open chance at or behind a bucket with under 16 completions" (
  more_runs: List<Run>,
  kinds: List<Kind>,
) {
  runs = more_runs + [Run { kind: :short, length: each(1, 15, 16), milliseconds: 1 }]
  now = 5 * millisecond
  commands = kinds.map(kind => kind.due(sim.one_of([0, now - 1, now, 9 * now, no_deadline])))
  for risk in learned_from(runs).rank(commands, now) {
    is_open = risk.deadline >= now and risk.deadline != no_deadline
    lacks_history = kinds[..=risk.position].any(kind => kind.count_in(runs) < 16)
    expect risk.is_guess == (is_open and lacks_history)
  }
}

test "a chance that isn't a guess is the same whatever the little-known buckets have seen" (
  more_runs: List<Run>,
  drawn: List<(Kind, u8)>,
) {
  runs = more_runs + [Run { kind: :short, length: 16, milliseconds: 1 }]
  commands = drawn.map(((kind, milliseconds)) => kind.due(milliseconds * millisecond))
  slower = learned_from(runs.map(run => {
    if run.kind.count_in(runs) < 16 { Run { ..run, milliseconds: 255 } } else { run }
  })).ranked(commands)

  for (position, chance, is_guess) in learned_from(runs).ranked(commands) {
    expect is_guess or slower.any(other => other.0 == position and other.1 == chance)
  }
}

// Loading a history

test "loading a file is the same as recording its lines" (completions: List<Completion>)
    with Fs, Disk, FileInfo, FileControl = FakeDisk.new() {
  var recorded = Predictor(), contents = ""
  for completion in completions {
    recorded.record(completion)
    contents.add("{completion.bytes} {completion.seek_sectors} {completion.service_nanos}\n")
  }

  Fs.files["history"] = contents.into_bytes()
  expect Predictor.load("history") == recorded
}

// Generated histories are too short to reach a yield, or to fill a bucket.
test "loading a long file loses no line where it yields"
    with Fs, Disk, FileInfo, FileControl = FakeDisk.new() {
  var recorded = Predictor(), contents = ""
  for index in 0..4200 {
    service_nanos = u64(1000 * index)
    recorded.record(Completion { bytes: 4096, seek_sectors: 0, service_nanos })
    contents.add("4096 0 {service_nanos}\n")
  }

  Fs.files["history"] = contents.into_bytes()
  expect Predictor.load("history") == recorded
}

test "loaded and recorded completions both count toward a bucket's 16"
    with Fs, Disk, FileInfo, FileControl = FakeDisk.new() {
  Fs.files["history"] = copy "4096 0 100000\n".repeat(15).bytes
  var predictor = Predictor.load("history")
  expect predictor.ranked([due_at(millisecond)]) == [(0, 0, true)]
  predictor.record_times([0])
  expect predictor.ranked([due_at(millisecond)]) == [(0, 0, false)]
}

test "a file with no completions gives a predictor with no history"
    with Fs, Disk, FileInfo, FileControl = FakeDisk.new() {
  Fs.files["history"] = copy each("", "# bytes sectors ns\n\n").bytes
  expect Predictor.load("history").rank([due_at(5 * millisecond)], 0) fails NoHistory {}
}

test "a history that a power cut left ending in zeros still loads"
    with Fs, Disk, FileInfo, FileControl = FakeDisk.new() {
  Fs.files["history"] = concat(["4096 0 95000\n4096 0 95", List.filled(4000, u8(0))])
  predictor = Predictor.load("history")
  expect predictor.last_chance(1, 94_999) == 10_000
  expect predictor.last_chance(1, 95_000) == 0

  Fs.files["history"] = List.filled(4096, u8(0))
  expect Predictor.load("history") == Predictor()
}
