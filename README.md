# deadlines

A library for a block scheduler written in Rust. It learns a drive's service times from a history of
completions, ranks queued commands by their chance of missing a deadline, and suggests an order in
which fewer will miss.

## Using it

Build the crate `stet_deadlines`, and run the small scheduler in hosts/rust on its sample history:

    stet release --lib rust deadlines.stet -o dist/rust
    cargo run --manifest-path hosts/rust/Cargo.toml hosts/rust/history.txt

In your own program, add `stet_deadlines = { path = "dist/rust" }` to the dependencies.

```rust
use stet_deadlines::{stet, Command, Completion, Predictor};

fn main() -> Result<(), Box<dyn std::error::Error>> {
    // `load` is async, and runs on any executor. `Predictor::new()` starts with no history.
    let mut predictor = stet::block_on(Predictor::load("hosts/rust/history.txt"))?;
    predictor.record(&Completion { bytes: 4096, seek_sectors: 0, service_nanos: 95_000 })?;

    let now = 0;
    let queue = [
        Command { bytes: 4096, seek_sectors: 0, deadline: 10_000_000 },
        Command { bytes: 4096, seek_sectors: 800_000_000, deadline: 15_000_000 },
    ];
    for risk in predictor.rank(&queue, now)? {
        let mark = if risk.is_guess { " (a guess)" } else { "" };
        println!("command {}: {} in 10000{mark}", risk.position, risk.chance); // Riskiest first.
    }
    Ok(())
}
```

- **Numbers** are any `u64`. Sizes are in bytes, seeks in 512-byte sectors, and times in
  nanoseconds.
- **The history file** has a line for each completion, oldest first, with its size, seek and service
  time: `4096 81920 6200000`. Blank lines and those that begin with `#` are skipped. Any other line
  fails the load, with its number.
- **End every line with a newline.** A last line without one is taken to be cut off, and is left
  out, as is part of a byte-order mark with nothing after it. Zero bytes at the very end, which a
  power cut can leave, are ignored, unless they make that line longer than 1 MiB. After a crash,
  truncate the file to its last newline before you append to it.
- **The queue** is in the order that the drive will serve it, one command at a time. `now` is when
  the first can start, on the deadlines' clock.
- **`is_guess` says not to trust a chance.** It's true when the command's own bucket, or that of any
  command ahead of it, has had fewer than 16 completions in all, loaded or recorded. What a bucket
  borrows doesn't count. A command whose deadline is before `now`, or that has none, is never a
  guess, though its bucket still counts for those behind it. The mark never affects the order.
- **`rank` fails with `NoHistory`** if it has commands to rank and has never seen a completion.

## Suggesting an order

```rust
use stet_deadlines::{stet, Predictor, Request};

fn main() -> Result<(), Box<dyn std::error::Error>> {
    let predictor = stet::block_on(Predictor::load("hosts/rust/history.txt"))?;
    let read = |first_sector, deadline| Request {
        first_sector, bytes: 4096, is_write: false, deadline, patience: 8, is_urgent: false,
    };
    let queue = [read(800_000_000, 60_000_000), read(0, 5_000_000), read(8, 5_000_000)];

    let (now, head) = (0, 0);
    let suggestion = predictor.suggest(&queue, now, head)?;
    println!("from {} to {}", suggestion.original_cost, suggestion.cost); // From 20000 to 0.
    for step in suggestion.steps {
        // Positions 1, 2 and 0. A step also has its `request`, and its `is_guess`.
        println!("{}: seek {}, chance {}", step.position, step.seek_sectors, step.chance);
    }
    Ok(())
}
```

- **A command covers** its size in 512-byte sectors, rounded up, so a size of 0 covers none. It
  leaves the head at its first sector plus that count. Its seek is the distance, either way, from
  the head to its first sector.
- **Two commands that cover a common sector keep their order** if either is a write.
- **A write of size 0 is a flush.** It keeps its order with every other write, before or behind it,
  whatever their sectors, and even if one is urgent. Reads may pass it, and be passed by it. It has
  a seek like any other command, and leaves the head at its first sector. A read of size 0 is no
  flush.
- **Patience** is the most commands from behind one that may go ahead of it. It counts within one
  call, so see "Asking again" below.
- **An order's cost** is the sum of the chances that `rank` gives its commands, with that order's
  seeks. So 10000 is one expected miss. How late a command is doesn't count.
- **Each step has the very chance and guess mark** that ranking the suggested order gives. The whole
  is a guess if any chance is, in that order or in yours.
- **You get your own order back** unless the suggested one costs strictly less, or has over 5
  commands, costs the same and should finish sooner. If a command is urgent, this rule and the next
  two change, as "Urgent commands" says below.
- **Up to 5 commands** get the cheapest allowed order. A tie goes to the lower original position at
  the first place where the orders differ.
- **At any length,** it costs no more than always taking the soonest due of the commands that may go
  next, or always taking the shortest seek. Their ties go to the earlier position.
- **The same inputs give the same answer,** and asking changes nothing that has been learned.
- **It fails** with `TooLong` for over 1,024 commands, or else `PastLastSector` with the position of
  the first that would leave the head past the largest `u64`, or else `NoHistory`. An empty queue
  never fails: it costs 0, and isn't a guess.

**A longer queue needn't get the best order.** Ten are tried: yours, the two simple ones, one that
puts each command where it's the least detour, and six that weigh a command's service time against
its time to spare, and put off any that would be late anyway. Those six look only one command ahead.
So they don't hurry a write for a read that's due soon and has to follow it, and they gain less when
patience is short.

**It gets the cheapest of the ten, unless a command is overdue.** A tie goes to the one that should
finish sooner. Overdue commands show that the drive is behind, so the more there are, the more
readily a cheaper order is passed over for a quicker one. That never costs more than yours or either
simple one. How long an order should take is judged without each bucket's rarest times, so once a
bucket has 16 completions, one stall doesn't make its commands look hopeless. Chances and costs
still count the stall.

**A cost is only as good as its chances,** and the next section says when those are too sure. A seek
that has never been seen borrows another's times, so an order can look cheap for using it. The
suggestion is then marked as a guess.

These were measured for fixed queues with ample patience on a simulated hard disk, and the last
column on the most awkward history found, which uses every bin:

| Commands | Misses a queue | By the shortest seek | Time | Slowest time found |
|-:|-:|-:|-:|-:|
| 32 | 2.2 | 8 | 1 ms | 6 ms |
| 1,024 | 3 | 230 | 80 ms | 180 ms |

Five commands take 1.5 to 6 ms, since all their orders are tried. Up to 32 should take under 5 ms on
the simulated disk, but the most awkward history may take 10 ms.

### Asking again

While commands keep arriving, do this whenever the drive is free:

1. Call `suggest` with all that are waiting, in order of arrival, and the present time and head.
2. Serve just the first step.
3. Take 1 off the patience of each command that it passed, which are those at lower positions.
   Otherwise a hopeless command can wait for ever.
4. `record` its completion.

hosts/rust/tests/arrivals.rs does that on the simulated disk. A run has 3,000 reads that arrive at
random times, each due 10 to 384 ms later, and asking takes no time. The other scheduler takes the
shortest seek that patience allows. These are the means of 8 to 300 runs:

| Mean time between arrivals | Patience | Misses a run | By the shortest seek |
|-:|-:|-:|-:|
| 12 ms | 8 | 85 | 165 |
| 10 ms | 8 | 180 | 250 |
| 9 ms | 8 | 470 | 680 |
| 7 ms | 8 | 2,730 | 2,850 |
| 9 ms | 1,000,000 | 160 | 305 |
| 7 ms | 1,000,000 | 545 | 715 |

**Suggestions stop helping when the drive can't keep up.** With a patience of 8, at a read every
9 ms they're usually ahead, but not in every five runs. At one every 7 ms, nine reads in ten miss
either way. A queue doesn't show what will arrive, so no gain is promised at other loads.

### Urgent commands

Set `is_urgent` on a read or a write that a whole program is waiting for, such as a page fault. A
tight deadline won't do instead, since a command that looks hopeless goes to the back.

```rust
let page_fault = Request { is_urgent: true, ..read(800_000_000, u64::MAX) };
let queue = [read(0, 5_000_000), read(8, 5_000_000), page_fault];
let suggestion = predictor.suggest(&queue, now, head)?;
// Positions 2, 0 and 1. The hurry makes both others miss, so the cost rises from 0 to 20000.
```

- **Urgent commands go as early as they can,** in the queue's order, whatever their deadlines and
  seeks. Any number may be urgent.
- **An urgent command can still have to wait,** since shared sectors, flushes and patience all win
  over urgency. The commands that it has to wait for move up with it, in the queue's order, and no
  others do. So with an unrelated read, a write, and an urgent read of what's written, the order is
  1, 2, 0. An urgent flush takes along every write ahead of it.
- **The plain order** is yours with those commands moved up, and the rest left as they were. You get
  it unless one that begins the same way, up to the last urgent command, costs strictly less, or has
  over 5 commands, costs the same and should finish sooner.
- **Up to 5 commands** get the cheapest allowed order that begins that way, with ties as above.
- **At any length,** it costs no more than beginning that way and going on by the soonest due, or by
  the shortest seek.
- **`original_cost` is still that of your order as you gave it,** so `cost` can be the higher one.
  The mark on the whole still looks at your order and the suggested one.
- **Rankings know nothing of urgency.**

On the simulated disk, with the last of 32 reads urgent, suggestions miss about 3 deadlines a queue.
Serving it first and then taking the shortest seek misses about 8.5.

## How it predicts

Each doubling of size and of seek distance is a bucket, with a histogram of service times. Each
completion first decays its bucket's weights by 1/128, so a weight halves in about 88 completions.
A histogram's bins are up to 6% wide. Each takes its times to be evenly spread over a range that has
their weighted mean and variance.

`rank` plays the queue through in 1024 scenarios that are drawn from those histograms, and counts
the ones in which each command is late. So chances come in steps of about 10, and behind the first
command they can be a few hundred off the histograms' exact answer, at any depth. Commands' times
add up as independent ones do, wherever they stand, so that's just the error of taking a sample. For
two commands that are each slow half the time, the chance that both are is typically 80 off. It's at
worst 420 off for any two positions under 2,000, and 500 for any under 65,536. The same inputs
always give the same ranking.

**A chance of 0 or 10000 isn't a promise about the drive.** Chances are too sure in two cases:
- **Little like the command has been seen.** A bucket trusts even one completion. One with none
  takes the nearest bucket's times, so 8 MiB can be predicted from 4 KiB. `is_guess` marks these,
  but it only counts. Once a bucket has had 16 completions it's never marked again, however old or
  untypical they are, and 16 can easily miss a stall that comes one time in 100.
- **The queue is deep.** A bucket knows about as much as 255 completions can tell it, and its error
  adds up over the commands that use it. On a drive that takes 1 ms or 2 ms at random, a 4,096th
  command whose true chance was about 1600 got under 10 a quarter of the time, and over 8800 another
  quarter.

**Times within 6% of each other are always taken to be evenly spread.** For any other shape, a
chance near the front of the queue is rough, and a rare slow time can fall outside the range and get
0. That matters less further back, where only the mean and the variance count. Evenly spread times
are within 1000 for nearly all histories, but not for every one: up to about one in 7,500 is further
off. These are the worst errors that were measured for a lone command:

| Times that are close together | Off by |
|-|-:|
| Evenly spread, in a random order | 1140 |
| Shaped like a bell | 1000 |
| Climbing steadily, over 900 completions | 2100 |
| 5.0 and 5.2 ms by turns | 2900 |
| 5.0 ms, but 5.2 ms one time in 100 | 5200 |

A predictor takes about 5.9 MB, however long its history. On a test with 5 million lines and 65,536
queued commands, loading or recording took under 0.25 µs a completion, and ranking 2 to 3.5 µs a
command.

## What's proved

The proofs are about what the library does with the completions that it's given. Reading them from a
file, the calls from Rust, and how well a chance matches a real drive aren't proved.

Learning:
- A larger size or a longer seek never lands in a lower bucket. Between the first bucket and the
  last, each doubling has one of its own.
- A decay step never raises a weight. It keeps 127/128 of it, rounded down.
- A completion changes its own bucket and no other. There it decays every weight, adds its own to
  the bin for its time, and moves that bin's mean by its share of the bin's weight. Rounding never
  leaves a mean stuck short of that time. No other bin's range moves.
- A bucket that has only ever had one time has it as both its shortest and its longest. So by the
  rules below, a time that never varies is predicted exactly, at any depth.
- A bucket's count of completions starts at 0, and each of its own adds 1, up to 16.
- The Stet code of `record` never allocates, frees or panics.

Ranking:
- A ranking has every command exactly once, with the highest chance first. A tie goes to the earlier
  deadline, and then the earlier position.
- If a command is swapped for one of the same bucket with a later deadline, that one gets no higher
  a chance, and no earlier a place in the ranking.
- `is_guess` follows the rule above exactly. A chance that isn't marked would be the same whatever
  the buckets with fewer than 16 completions had seen.
- `rank` never panics, and fails only if there's no history and the queue isn't empty.

Chances:
- A chance is from 0 to 10000.
- A command is predicted from its own bucket, or if that has no history, from the nearest that has.
- A deadline before `now` gets 10000. The largest `u64` means no deadline, and always gets 0.
- A command with a deadline gets 10000 if it's late even when it and all ahead of it take their
  shortest times, and 0 if it's on time even when they take their longest.
- The first command's chance is within 11 of the weighted share of its times that would be late,
  unless its deadline falls inside a bin's range, as a close call's usually does.
- Any chance lies between a best case and a worst, to within 11. Each is the weighted share of the
  command's own times that would be late. In the best, all ahead of it take their shortest times,
  and a range that the deadline falls inside counts as on time. In the worst, they take their
  longest, and that range counts as late. Ranges that overlap count as one.
- A command never gets a lower chance than one that's ahead of it and is due no sooner.

These leave two gaps:
- "Times" are those in the ranges of a histogram's bins, and not the very ones that were recorded. A
  range goes no further than a sixteenth of its mean to each side. It can take in times that never
  happened, and leave out ones that did.
- The best and worst cases move apart quickly along a queue, and are soon 0 and 10000 for a close
  call. So that such a chance is accurate is only tested.

Suggestions:
- A suggested order is allowed: it has every command exactly once, never swaps a write with a
  command that shares a sector with it, never swaps a write of size 0 with another write, and never
  exceeds anyone's patience.
- Each seek is the distance from where the head was left. The chances and marks are those that
  ranking the order gives. Both costs, and the mark on the whole, follow from ranking it and yours.
- Urgent commands stay in the queue's order, and no allowed order that keeps them so has any of them
  earlier. The commands that one has to wait for go ahead of it in the queue's order too.
- It never costs more than the plain order, and with up to 5 commands it's the plain order or a
  cheaper one. With nothing urgent, the plain order is your own.
- It costs no more than going on from the last urgent command by the soonest due, or by the shortest
  seek. With nothing urgent, those two start from the front.
- With up to 5 commands, it's the cheapest allowed order that's the same up to the last urgent one.
  A tie goes to the lower original position at the first place where the orders differ.
- `suggest` always ends, and gives each of its three failures just when "Suggesting an order" says.
  That it never panics is only tested.

The proofs assume that memory doesn't run out.

## What's only tested

- That the scenarios treat commands as independent, which is what makes a chance accurate behind the
  first command. Chances are within 500 of the exact ones along queues of 65,536 commands of one
  bucket, for seven mixes of two times, and of 300 commands of three buckets. So is the chance that
  two commands are both slow, for every pair of positions under 2,000. The scenarios are a sample,
  so another history could be a little further off.
- That the histograms predict a drive. On a simulated hard disk with queues of 16, each tenth of the
  range is within 300 of the real miss rate. No real drive has been tried.
- That a bin's range has its completions' weighted mean and variance. For hundreds of evenly spread
  times in a mixed order, a lone command's chance is nearly always within 1000 of the weighted share
  that's late. From 16 to 65,536 commands deep, it's within 500 of that for a sum of independent
  times.
- That longer queues do clearly better than the simple orders. On the simulated disk, suggestions
  for 32, 128 and 1,024 reads really miss at most 60% as many deadlines as the shortest seek. So
  do those for 32 whose last is urgent, against serving it first and then taking the shortest seek.
- That while reads keep arriving, suggestions miss no more deadlines than the shortest seek, over
  five runs: every 12 or 10 ms with a patience of 8, and every 9 ms with one of 1,000,000.
- That with over 5 commands, a tie in cost goes to the order that should finish sooner, and that one
  stall among 16 or more completions doesn't change the times that steer an order.
- That a suggestion for 32 commands takes under 5 ms on the simulated disk and 10 ms on the most
  awkward history, and one for 1,024 under 250 ms, in the quickest of several calls. Also that it
  doesn't panic on extreme numbers.
- Reading the file, even one that's cut off at any byte or ends in zeros, and that loading it is the
  same as recording its lines.
- The calls from Rust. There `record` doesn't use Rust's allocator or grow the predictor, but the
  proof that it never allocates doesn't cover Stet's code around the call. A thread's first call of
  the library does allocate, so make one beforehand on a thread that mustn't.

test/hosts.sh runs the Rust tests.
