# deadlines

A library for a block scheduler written in Rust. It learns a drive's service times from a history of
completions, and ranks queued commands by their chance of missing a deadline.

## Using it

Build the crate `stet_deadlines`, and run the small scheduler in hosts/rust on its sample history:

    stet release --lib rust deadlines.stet -o dist/rust
    cargo run --manifest-path hosts/rust/Cargo.toml hosts/rust/history.txt

In your own program, add `stet_deadlines = { path = "dist/rust" }` to the dependencies.

```rust
use stet_deadlines::{stet, Command, Completion, Predictor};

fn main() -> Result<(), Box<dyn std::error::Error>> {
    // `load` is async, and runs on any executor. `Predictor::new()` starts with no history.
    let mut predictor = stet::block_on(Predictor::load("hosts/rust/history.txt"))?;
    predictor.record(&Completion { bytes: 4096, seek_sectors: 0, service_nanos: 95_000 })?;

    let now = 0;
    let queue = [
        Command { bytes: 4096, seek_sectors: 0, deadline: 10_000_000 },
        Command { bytes: 4096, seek_sectors: 800_000_000, deadline: 15_000_000 },
    ];
    for risk in predictor.rank(&queue, now)? {
        println!("command {}: {} in 10000", risk.position, risk.chance); // The riskiest is first.
    }
    Ok(())
}
```

- **Numbers** are any `u64`. Sizes are in bytes, seeks in 512-byte sectors, and times in nanoseconds.
- **The history file** has a line for each completion, oldest first, with its size, seek and service
  time: `4096 81920 6200000`. Blank lines and those that begin with `#` are skipped. Any other line
  fails the load, with its number.
- **The queue** is in the order that the drive will serve it, one command at a time. `now` is when
  the first can start, on the deadlines' clock.
- **`rank` fails with `NoHistory`** if it has commands to rank and has never seen a completion.

## How it predicts

Each doubling of size and of seek distance is a bucket, with a histogram of service times. Each
completion first decays its bucket's weights by 1/128, so a weight halves in about 88 completions.
`rank` plays the queue through in 1024 scenarios that are drawn from those histograms, and counts
the ones in which each command is late. So chances come in steps of about 10, and behind the first
command they can be a few hundred off the histograms' exact answer. The same inputs always give the
same ranking.

A predictor takes about 3 MB, however long its history. On a test with 5 million lines and 65,536
queued commands, loading or recording took under 0.2 µs a completion, and ranking 1.5 to 3 µs a
command.

## What's proved

- A chance is from 0 to 10000.
- A larger size or a longer seek never lands in a lower bucket.
- A decay step never raises a weight.
- If a command is swapped for one of the same bucket with a later deadline, that one gets no higher
  a chance, and no earlier a place in the ranking.
- A ranking has every command exactly once, with the highest chance first.
- A command whose deadline is before `now` gets 10000.
- `rank` never panics, and fails only if there's no history and the queue isn't empty.
- The Stet code of `record` never allocates, frees or panics.

## What's only tested

- Reading the file, where the buckets' edges are, and borrowing for a bucket that has no history.
- That the chances are accurate. They're compared with exact probabilities, and with a simulated
  hard disk, where each tenth of the range is within 300 of the real miss rate. No real drive has
  been tried.
- The calls from Rust, including that `record` doesn't allocate there. A thread's first call of the
  library may allocate, so make one beforehand on a thread that mustn't.

test/hosts.sh runs the Rust tests.
