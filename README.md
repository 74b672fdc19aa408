# deadlines

This library is for a block scheduler that's written in Rust, and has a queue of reads and writes
with deadlines. It learns how long the drive takes from the commands that it has completed. It can
then rank a queue by each command's chance of missing its deadline, or suggest an order in which
fewer will miss.

It learns by **bucket.** A bucket is a group of commands that have a like size and a like seek
distance, with one bucket for each doubling of either. A command is expected to take the times that
its bucket has seen lately.

A **chance** is a whole number from 0 to 10000, where 10000 is a certain miss. Sizes are in bytes,
seeks are in 512-byte sectors, and times are in nanoseconds. Each may be any `u64`.

## Trying it

From the top of this project, build the crate and run the small scheduler on its sample history:

```sh
stet release --lib rust deadlines.stet -o dist/rust
cargo run --manifest-path hosts/rust/Cargo.toml hosts/rust/history.txt
```

The scheduler prints this:

```text
Chances of a miss, in 10000:
  command 1, due in 15 ms:  3359 (a guess)
  command 2, due in 26 ms:  3193 (a guess)
  command 0, due in 10 ms:     0
  command 3, due in 60 ms:     0 (a guess)
After ten slow seeks:
  command 1, due in 15 ms:  6523
  command 2, due in 26 ms:  6494 (a guess)
  command 3, due in 60 ms:  2324 (a guess)
  command 0, due in 10 ms:     0
A suggested order costs 0, where the queue's own costs 20000:
  position 1, after a seek of 0:     0
  position 2, after a seek of 0:     0
  position 0, after a seek of 799999984:     0
```

To use the library in your own program, add `stet_deadlines = { path = "dist/rust" }` to its
dependencies, with the path from there to that folder. Each example below is a whole program, to be
run from the top of this project, and is followed by what it prints.

## Ranking a queue

```rust
use stet_deadlines::{stet, Command, Completion, Predictor};

fn main() -> Result<(), Box<dyn std::error::Error>> {
    // `load` is async, and runs on any executor. `Predictor::new()` starts with no history.
    let mut predictor = stet::block_on(Predictor::load("hosts/rust/history.txt"))?;

    // Feed in each command that the drive completes.
    predictor.record(&Completion { bytes: 4096, seek_sectors: 0, service_nanos: 95_000 })?;

    let now = 0;
    let queue = [
        Command { bytes: 4096, seek_sectors: 0, deadline: 10_000_000 },
        Command { bytes: 4096, seek_sectors: 800_000_000, deadline: 15_000_000 },
    ];
    for risk in predictor.rank(&queue, now)? {
        let mark = if risk.is_guess { " (a guess)" } else { "" };
        println!("command {}: {} in 10000{mark}", risk.position, risk.chance);
    }
    Ok(())
}
```

```text
command 1: 3359 in 10000 (a guess)
command 0: 0 in 10000
```

Give `rank` the commands in the order that the drive will serve them, one at a time. `now` is when
the first can start, on the same clock as the deadlines. A command whose deadline is before `now` is
**overdue,** and gets 10000. A deadline of the largest `u64` means that there's none, and gets 0.

The riskiest command comes first. A tie goes to the earlier deadline, and then to the earlier
position. `rank` fails with `NoHistory` if it has commands to rank and has never seen a completion.

**Don't trust a chance that's marked as a guess.** `is_guess` is true when the command's own bucket,
or that of any command ahead of it, has had fewer than 16 completions of its own, whether loaded or
recorded. A command that's overdue or has no deadline is never a guess, though its bucket still
counts for those behind it. The mark never affects the order. A chance that isn't marked can be
wrong too, so read "When a chance is too sure" below.

### The history file

The file has a line for each completion, oldest first, with its size, its seek and its service time,
as in `4096 81920 6200000`. Blank lines and those that begin with `#` are skipped. Any other line
fails the load, and the error has its number.

End every line with a newline. A last line without one is taken to be cut off, and is left out. So
is part of a byte-order mark with nothing after it. A power cut can leave zero bytes at the very
end, and those are ignored unless they make that line longer than 1 MiB.

The library never writes the file, so adding to it is your job. **After a crash, truncate the file
to its last newline before you append to it.**

## Suggesting an order

```rust
use stet_deadlines::{stet, Predictor, Request};

fn main() -> Result<(), Box<dyn std::error::Error>> {
    let predictor = stet::block_on(Predictor::load("hosts/rust/history.txt"))?;
    let read = |first_sector, deadline| Request {
        first_sector, bytes: 4096, is_write: false, deadline, patience: 8, is_urgent: false,
    };
    let queue = [read(800_000_000, 60_000_000), read(0, 5_000_000), read(8, 5_000_000)];

    let (now, head) = (0, 0);
    let suggestion = predictor.suggest(&queue, now, head)?;
    println!("the cost goes from {} to {}", suggestion.original_cost, suggestion.cost);
    for step in suggestion.steps {
        // A step also has its `request`, and its `is_guess`.
        println!("position {}: seek {}, chance {}", step.position, step.seek_sectors, step.chance);
    }
    Ok(())
}
```

```text
the cost goes from 20000 to 0
position 1: seek 0, chance 0
position 2: seek 0, chance 0
position 0: seek 799999984, chance 0
```

`suggest` works out the seeks of each order from where the commands are. A command covers its size
in sectors, rounded up, so a size of 0 covers none. It leaves the head at its first sector plus that
count. Its seek is the distance, either way, from the head to its first sector.

Each step has the chance and the guess mark that `rank` would give it in the suggested order. An
order's **cost** is the sum of its chances, so 10000 is one expected miss. How late a command is
doesn't count. `original_cost` is the cost of the queue as you gave it. The whole suggestion is
marked as a guess if any chance is, in the suggested order or in yours.

An empty queue never fails. It costs 0, and isn't a guess. Any other queue can fail in three ways,
which are checked in this order:

1. `TooLong` means that it has over 1,024 commands.
2. `PastLastSector` names the first command that would leave the head past the largest `u64`.
3. `NoHistory` means that no completion has been seen.

Neither `rank` nor `suggest` changes what has been learned, and the same inputs always give the same
answer.

### Which orders are allowed

- Two commands that cover a common sector keep their order if either is a write.
- A write of size 0 is a **flush.** It keeps its order with every other write, whatever their
  sectors. Reads may pass it, and be passed by it. It has a seek like any other command. A read of
  size 0 is no flush.
- A command's **patience** is the most commands from behind it that may go ahead of it. It counts
  within one call, so see "Asking again" below.

### Urgent commands

Set `is_urgent` on a read or a write that a whole program is waiting for, such as a page fault. A
tight deadline won't do instead, since a command that looks hopeless goes to the back.

```rust
use stet_deadlines::{stet, Predictor, Request};

fn main() -> Result<(), Box<dyn std::error::Error>> {
    let predictor = stet::block_on(Predictor::load("hosts/rust/history.txt"))?;
    let read = |first_sector, deadline| Request {
        first_sector, bytes: 4096, is_write: false, deadline, patience: 8, is_urgent: false,
    };
    let page_fault = Request { is_urgent: true, ..read(800_000_000, u64::MAX) };
    let queue = [read(0, 5_000_000), read(8, 5_000_000), page_fault];

    let suggestion = predictor.suggest(&queue, 0, 0)?;
    let order: Vec<_> = suggestion.steps.iter().map(|step| step.position).collect();
    println!("the order is {order:?}");
    println!("the cost goes from {} to {}", suggestion.original_cost, suggestion.cost);
    Ok(())
}
```

```text
the order is [2, 0, 1]
the cost goes from 0 to 20000
```

Any number of commands may be urgent. They go as early as they can, in the queue's order, whatever
their deadlines and seeks. That can make others miss, as it does here, so `cost` can be higher than
`original_cost`. Rankings know nothing of urgency.

An urgent command can still have to wait, even until last, since the order has to be allowed. The
commands that it has to wait for move up with it, in the queue's order, and no others do. So with an
unrelated read, a write, and an urgent read of what's written, the order is 1, 2, 0. An urgent flush
takes along every write ahead of it.

### Which order you get

Every suggestion begins with the urgent commands and those that they wait for, if there are any.
Three ways to go on from there have names. The **plain order** leaves the rest as they were, so with
nothing urgent it's your own. The two **simple orders** always take the soonest due of the commands
that may go next, or always the shortest seek, and give a tie to the earlier position. A suggestion
never costs more than any of these three.

**With up to 5 commands,** you get the cheapest allowed way to go on. A tie goes to the lower
original position at the first place where the orders differ, so the plain order wins its ties.

**With over 5 commands,** you get one of ten orders, which needn't include the best. Three are those
above, and one puts each command where it's the least detour. The other six weigh a command's
service time against its time to spare, and put off any that would be late anyway. Those six look
only one command ahead. So they don't hurry a write for a read that's due soon and has to follow it,
and they gain less when patience is short.

If nothing is overdue, the cheapest of the ten wins. Overdue commands show that the drive is behind,
so the more there are, the more readily a cheaper order is passed over for a quicker one. Either
way, a tie in cost goes to the order that should finish sooner, and then to the plain one.

How long an order should take is judged without each bucket's rarest times. So once a bucket has 16
completions, one stall doesn't make its commands look hopeless, though it counts in their chances.

### Asking again

While commands keep arriving, do this whenever the drive is free:

1. Call `suggest` with all that are waiting, in order of arrival, and the present time and head.
2. Serve just the first step.
3. Take 1 off the patience of each command that it passed, which are those at lower positions.
   Otherwise a hopeless command can wait for ever.
4. `record` its completion.

## How it predicts

Each bucket has a histogram of service times, with a weight for each bin. A completion first takes
1/128 off its own bucket's weights, so a weight halves in about 88 completions. A bin is up to 6%
wide, and takes its times to be evenly spread over a range that has their weighted mean and
variance. A bucket that has had no completion borrows the times of the nearest one that has.

`rank` plays the queue through in 1024 scenarios that are drawn from those histograms, and counts
the ones in which each command is late. So chances come in steps of about 10. Commands' times add up
as independent ones do, wherever they stand. But the scenarios are a sample, so behind the first
command a chance can be a few hundred off the histograms' exact answer, at any depth.

### When a chance is too sure

A chance of 0 or 10000 isn't a promise about the drive, and a cost is only as good as its chances.

A bucket trusts even one completion, and a borrowed time isn't scaled. So 8 MiB can be predicted
from 4 KiB, and an order can look cheap for using a seek that has never been seen. Such chances are
marked as guesses. **None of the following is marked:**

- Reads can hide slow writes, since they share their buckets.
- A larger command gets the same times as the rest of its bucket, so 1 MiB is predicted as 516 KiB
  is, and 1 GiB as 16 MiB is.
- A bucket that's seldom used doesn't learn that the drive has slowed, since only its own
  completions age its times.
- A bucket's 16 completions may be untypical, and can easily miss a stall that comes one time in
  100.
- In a deep queue, a bucket's error adds up over the commands that use it, and it only knows as much
  as about 255 completions can tell it. On a drive that takes 1 ms or 2 ms at random, a 4,096th
  command whose true chance was about 1600 got under 10 a quarter of the time, and over 8800 another
  quarter.
- Times within 6% of each other may not be evenly spread. Then a chance near the front of the queue
  is rough, and a rare slow time can fall outside the range and get 0. That matters less further
  back, where only the mean and the variance count.

These are the worst errors that were measured for a lone command. Evenly spread times are within
1000 for nearly all histories, but up to about one in 7,500 is further off.

| Times that are close together | Off by |
|-|-:|
| Evenly spread, in a random order | 1140 |
| Shaped like a bell | 1000 |
| Climbing steadily, over 900 completions | 2100 |
| 5.0 and 5.2 ms by turns | 2900 |
| 5.0 ms, but 5.2 ms one time in 100 | 5200 |

## How well it does

No real drive has been tried. The tests in hosts/rust have two simulated hard disks. Rankings are
measured on the **stalling disk,** whose commands have random sizes and seeks, and sometimes stall.
Suggestions are measured on the **seeking disk,** whose times depend on where its head is.

A predictor takes about 5.9 MB, however long its history. With 5 million lines and 65,536 queued
commands, loading or recording took under 0.25 µs a completion, and ranking 2 to 3.5 µs a command.

The next table is for fixed queues with ample patience. Its last column is for the most awkward
histories that were found, which use every bin.

| Commands | Misses a queue | By the shortest seek | Time for a suggestion | Slowest time found |
|-:|-:|-:|-:|-:|
| 32 | 2.2 | 8 | 1 ms | 6 ms |
| 1,024 | 3 | 230 | 80 ms | 180 ms |

Five commands take 1.5 to 6 ms, since all their orders are tried. With the last of 32 reads urgent,
suggestions miss about 3 deadlines a queue, where serving it first and then taking the shortest seek
misses about 8.5.

The last table is for a scheduler that does as "Asking again" says, against one that takes the
shortest seek that patience allows. A run has 3,000 reads that arrive at random times, each due 10
to 384 ms later, and asking takes no time. These are the means of 8 to 300 runs.

| Mean time between arrivals | Patience | Misses a run | By the shortest seek |
|-:|-:|-:|-:|
| 12 ms | 8 | 85 | 165 |
| 10 ms | 8 | 180 | 250 |
| 9 ms | 8 | 470 | 680 |
| 7 ms | 8 | 2,730 | 2,850 |
| 9 ms | 1,000,000 | 160 | 305 |
| 7 ms | 1,000,000 | 545 | 715 |

**Suggestions stop helping when the drive can't keep up.** With a patience of 8, at a read every
9 ms they're usually ahead, but not in every five runs. At one every 7 ms, nine reads in ten miss
either way. A queue doesn't show what will arrive, so no gain is promised at other loads.

## What's proved

`stet prove` proves the following for every input, so long as memory doesn't run out. The proofs are
about what the library does with the completions that it's given, and not about a real drive.

**Learning**

- A larger size or a longer seek never lands in a lower bucket. Between the first bucket and the
  last, each doubling has one of its own.
- A decay step never raises a weight. It keeps 127/128 of it, rounded down.
- A completion changes its own bucket and no other. There it decays every weight, adds its own to
  the bin for its time, and moves that bin's mean by its share of the bin's weight. Rounding never
  leaves a mean stuck short of that time. No other bin's range moves.
- A bucket that has only ever had one time has it as both its shortest and its longest. So by the
  rules below, a time that never varies is predicted exactly, at any depth.
- A bucket's count of completions starts at 0, and each of its own adds 1, up to 16.
- The Stet code of `record` never allocates, frees or panics.

**Rankings**

- A ranking has every command exactly once. Its order, its guess marks and its one failure are just
  as "Ranking a queue" says, and so are the chances of commands that are overdue or have no
  deadline. `rank` never panics.
- If a command is swapped for one of the same bucket with a later deadline, that one gets no higher
  a chance, and no earlier a place in the ranking.
- A chance that isn't a guess would be the same whatever the buckets with fewer than 16 completions
  had seen.

**Chances**

- A chance is from 0 to 10000. It comes from the command's own bucket, or if that has no history,
  from the nearest that has.
- A command with a deadline gets 10000 if it's late even when it and all ahead of it take their
  shortest times, and 0 if it's on time even when they take their longest.
- The first command's chance is within 11 of the weighted share of its times that would be late,
  unless its deadline falls inside a bin's range, as a close call's usually does.
- Any chance lies between a best case and a worst, to within 11. Each is the weighted share of the
  command's own times that would be late. In the best, all ahead of it take their shortest times,
  and a range that the deadline falls inside counts as on time. In the worst, they take their
  longest, and that range counts as late. Ranges that overlap count as one.
- A command never gets a lower chance than one that's ahead of it and is due no sooner.

These leave two gaps. First, "times" are those in the bins' ranges, and not the very ones that were
recorded. A range goes up to a sixteenth of its mean to each side, so it can take in times that
never happened, and it can leave out ones that did. Second, the best and worst cases move apart
quickly along a queue, and are soon 0 and 10000 for a close call.

**Suggestions**

- A suggestion has every command exactly once, and keeps all three rules of "Which orders are
  allowed".
- Its seeks, chances, costs, guess marks and failures are just as "Suggesting an order" says, and
  `suggest` always ends.
- Urgent commands stay in the queue's order, and no allowed order that keeps them so has any of them
  earlier. The commands that one has to wait for go ahead of it in the queue's order too.
- It never costs more than the plain order or either simple one.
- With up to 5 commands, it's the very order that "Which order you get" says.

## What's only tested

`stet test --scripts` runs the tests, including those in Rust and the examples on this page.

- **Chances are accurate behind the first command,** which takes scenarios that treat commands as
  independent. They're within 500 of the exact ones along queues of 65,536 commands of one bucket,
  for seven mixes of two times, and of 300 commands of three buckets. So is the chance that two
  commands are both slow, for every pair of positions under 2,000. That one is typically 80 off, and
  at worst 420. By hand, it was at worst 500 off for any pair under 65,536. Another history could be
  a little further off.
- **The histograms predict a drive.** On the stalling disk, with queues of 16, each tenth of the
  range of chances is within 300 of the real miss rate.
- **A bin's range has its completions' weighted mean and variance.** For hundreds of evenly spread
  times in a mixed order, a lone command's chance is nearly always within 1000 of the weighted share
  that's late. From 16 to 65,536 commands deep, it's within 500 of that for a sum of independent
  times.
- **Over 5 commands, the choice among the ten orders is as described.** That covers ties in cost,
  overdue commands, and a single stall among 16 or more completions.
- **Longer queues do clearly better than the shortest seek.** On the seeking disk, suggestions for
  32, 128 and 1,024 reads miss at most 60% as many deadlines. So do those for 32 whose last is
  urgent.
- **While reads keep arriving, suggestions miss no more than the shortest seek.** That's over five
  runs, with a read every 12 or 10 ms and a patience of 8, or every 9 ms and one of 1,000,000.
- **A suggestion comes in time,** in the quickest of several calls. Up to 32 commands take under
  5 ms on the seeking disk, and under 10 ms on the most awkward history. 1,024 take under 250 ms.
- **`suggest` doesn't panic,** even on extreme numbers.
- **Loading a file is the same as recording its lines,** even if it's cut off at any byte or ends in
  zeros.
- **The calls from Rust work.** There `record` doesn't use Rust's allocator or grow the predictor.
  A thread's first call of the library does allocate, so make one beforehand on a thread that
  mustn't.
