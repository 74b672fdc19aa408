# Reviews

## 2027-01-07, at aeee0ec

Two bugs were found. Everything was tried from Rust, on a crate built by `stet build --lib rust`.
Unless it says otherwise, `now` and the head are 0, and commands are reads of 4096 bytes. Positions
count from 0.

### Bug 1. At some places in a queue, a chance is thousands off, and isn't marked
**Input.** Record 16 completions with a seek of 0 that took 100 µs. Then record 2,000 with a seek of
1,000,000 that took 2 ms and 10 ms by turns, 2 ms first. Rank a stream of commands with a seek of 0,
in which just those at the positions below have a seek of 1,000,000. The last of those ends the
queue, and is the only command with a deadline.

**Right answer.** A lone long seek is slow 5019 times in 10000. The first two queues are late only
if both long seeks are slow, which is about 2500. The third is late if any of its three is, and the
fourth only if all are. NOTES.md says that "spreads add up as independent times do", and README.md
that a chance is "a few hundred off the histograms' exact answer, at any depth".

| Long seeks at | Last is due at (ns) | Right | Got | With the earlier ones a place sooner |
|-|-:|-:|-:|-:|
| 80, 190 | 34,900,000 | 2500 | **3769** | 2382 |
| 1,243, 1,317 | 147,600,000 | 2500 | **5019** | 2460 |
| 173, 2,890, 3,890 | 396,800,000 | 8750 | **5019** | 8730 |
| 173, 2,890, 3,890 | 414,800,000 | 1250 | **5019** | 1210 |

None is marked as a guess. Evenly spread times show it too: with long seeks drawn from 2 to 10 ms,
the second queue due at 139,600,000 gets 7353, and 8789 with the first seek at 1,242.

Such places are rare, but they're the same on every call. Of all pairs of positions under 700, just
(80, 190) and (180, 392) were over 600 off. Pairs under 190 were within 400.

### Bug 2 (minor). A suggestion for 32 commands can take over 5 ms
**Input.** For each size of 512 × 2^s bytes with s = 1, 3, …, 15, and each of the 40 seek buckets,
record 2,000 times. Draw each from t to 2t, where t is 1024 × 2^k ns and k is random from 0 to 25.
Ask about 32 reads of 512 × 4^j bytes, with j random from 0 to 7. Each starts at a random sector
below 2^m, with m random from 0 to 39, is due at random within 160 s, and has unlimited patience.

**Right answer.** Under 5 ms in the quickest of several calls, as the ticket on suggestions and
README.md say. README.md's slowest is 4 ms.

**Got.** The quickest of 200 calls took 5.4 to 6.1 ms over three runs, and 5.8 to 6.3 ms with
position 1 urgent. Five such commands took 5.7 to 5.9 ms. The project's own awkward 32 took 3.5 ms
on the same machine. No real drive is likely to have this history: with times from 65 µs to 67 ms,
it's 3.6 ms.

### Known gaps that could hurt, for the owner to decide
Each was tried, and follows the rules as they're written. The history has 16 completions of 1 ms
with no seek, and 16 of 10 ms with a seek of 1,000,000, unless it says otherwise.
- **A flush can pass the writes that it's meant to follow,** if it's given as a write of size 0. A
  write at sector 1,000,000 with no deadline, and then such a flush at sector 0 due at 2 ms, give
  1, 0. So does an urgent flush. Nothing tells a caller to keep flushes and barriers out of a queue.
- **An urgent command can still go last, with no sign but its place.** It does behind 31 commands
  with a patience of 0, which is where README.md's advice on asking again leads in the end. It also
  does behind an earlier urgent read that has to wait for 30 overlapping writes, though it shares no
  sector with any of them. This is the open question in NOTES.md.
- **A sixth command can cost a miss that's easy to avoid.** Take reads at sectors 0, 8 and 16 due at
  100 ms, a write at 1,000,000 with no deadline, and a read of it due at 11 ms. The write and its
  read go first, at a cost of 0. Add a fourth read at sector 24 ahead of the write, and the queue
  comes back unchanged at 10000.
- **A borrowed time isn't scaled.** After only 4 KiB completions of 100 µs, 8 MiB with a seek of
  2^30 that's due in 1 ms gets 0. It's marked as a guess.
- **A rare time close to the usual one is misjudged, and isn't marked.** With 5.0 ms, but 5.2 ms one
  time in 100, a command due at 5.01 ms gets 3818 and one due at 5.1 ms gets 0. Both should get
  about 100.

### What was tried and held
- 12,000 random queues of up to 7 commands, against a separate search of every allowed order. They
  mixed urgency, overlapping writes, short patience, ties, sizes of 0 and numbers near the largest
  `u64`. Orders, seeks, chances, costs and marks all kept the rules, and nothing panicked.
- Some 1,500 evenly spread histories from 2 µs up. A lone command was at worst 760 off. A time that
  stopped varying was exact again within 5,800 completions.
- History files that were cut off, had odd bytes or line ends, or were reached by a link, a pipe or
  a bad path. Files of 5 million lines that were replaced, emptied, added to or removed during a
  load. Two loads at once, with one moved to another thread.
- Suggestions for 1,024 commands, which took under 200 ms, and a ranking of a million, 3 to 10 s.

## 2027-01-07, a second review, at 0fc7211

Three more bugs were found, of which two are minor. The first of the gaps below could hurt more than
any of them. Everything was tried from Rust, on a crate built by `stet release --lib rust`, with the
same defaults as above. The code hasn't changed since the first review, so its two bugs are open.

### Bug 3. In a young bucket, one stall does make its commands look hopeless
**Input.** Record 16 completions with a seek of 0 that took 1 ms. Then, with a seek of 1,000,000,
record 16 that took 10 ms and one that took 30 s. Ask about six reads with a patience of 2,000:
sector 0 due at 0.5 ms, and then for k from 0 to 4, sector 1,000,000 + 8 × k due at 10 + k ms.

**Right answer.** The order 1, 2, 3, 4, 5, 0, which is what's suggested before the stall. After it,
ranking that order gives a cost of 13125. A longer queue needn't get the best order, but NOTES.md
says that it's steered so that "one long stall doesn't make its commands look hopeless".

**Got.** The queue comes back unchanged at 60000, so all six miss, and it isn't marked as a guess.
It does so with anything tried from 15 to 35 completions of 10 ms before the stall. With 36 or more,
the order is right. So is that for just the first five commands.

### Bug 4 (minor). Evenly spread times can be over 1000 off
**Input.** Record 300 completions with a seek of 0. Each took 5,000,000 + (x mod 240,001) ns, where
x is the next number of SplitMix64 with the seed 15952. The first three times are 5,234,321,
5,185,909 and 5,115,520. Rank a lone command that's due at 5,115,000.

**Right answer.** Within 1000 of 3322, the weighted share that would be late. NOTES.md promises that
for hundreds of evenly spread times in a mixed order. README.md's worst measured error is 620.

**Got.** 4462, which is 1140 off, and isn't marked. It's rare. Of 60,000 seeds at each length, these
had a deadline that was so far off:

| Completions | Over 620 | Over 1000 |
|-:|-:|-:|
| 200 | 3,399 | 8 |
| 300 | 1,292 | 2 |
| 500 | 583 | 1 |

### Bug 5 (minor). A file that's cut off inside its byte-order mark is refused
**Input.** Load a file of just the byte EF, or of EF BB, with or without zeros after those two.

**Right answer.** A predictor with no history, by rule 10, as for a file of EF BB BF. A good first
line can begin that way.

**Got.** `BadLine` at line 1. No completion is lost, since the file has none.

### Known gaps that could hurt, for the owner to decide
- **While commands keep arriving, following the suggestions can miss ten times as many deadlines as
  the shortest seek.** The project's tests and README.md's table only serve a fixed queue to its
  end. Here 3,000 reads were drawn as on that simulated disk, with its history. They arrived at
  random (Poisson) times, each due 10 to 384 ms later. The scheduler asked about what was waiting,
  in order of arrival, served the first step, recorded it, took off the patience that was used, and
  asked again. Asking took no time. The shortest seek kept to the same patience. Over five seeds:

  | Mean time between arrivals | Patience | Misses by suggestions | By the shortest seek |
  |-:|-:|-:|-:|
  | 12 ms | 8 | 124 to 236 | 137 to 180 |
  | 11 ms | 8 | 380 to 2,367 | 177 to 217 |
  | 10 ms | 8 | **2,461 to 2,734** | 232 to 270 |
  | 9 ms | unlimited | 285 to 333 | 275 to 323 |

  A patience of 8 is that of README.md's example. At 10 ms the queue grew to over 300, where the
  shortest seek kept it under 25. With unlimited patience the misses were level, but the worst was
  over 24 s late, against 0.3 s. Serving each suggestion whole before asking again missed about as
  many at 10 ms, and more in the other rows. It's listed as a gap since the rules allow it: a cost
  counts neither how long an order takes nor how late a command is. For instance, 32 overdue reads
  that go back and forth between two distant streams come back unchanged, as the rules require.
- **A larger command in the same bucket is called safe, and isn't marked.** After 100 completions of
  16 MiB that took 80 ms, 1 GiB due in 100 ms gets 0, though at that rate it takes 5 s. After 100 of
  516 KiB that took 2.7 ms, 1 MiB due in 3 ms gets 0.
- **Reads hide slow writes.** After 100 writes of 2 ms and then 1,000 reads of 100 µs, a write due
  in 1 ms gets 0, and isn't marked.
- **A bucket that's seldom used doesn't learn that the drive has slowed.** Record 16 completions of
  1 ms for both 4096 and 8192 bytes, and then 100,000 of 50 ms for 4096 bytes. 8192 bytes due in
  2 ms gets 0, and isn't marked.
- **Appending after a crash, without truncating first, can cost the whole history.** `4096 0 95`
  followed by a new line's `4096 0 95000` fails every later load, and so do a power cut's zeros
  once a line follows them. A cut after `40` loads without a word, as a size of 404,096. README.md
  says to truncate, but a load doesn't tell the caller that the file was cut off.

### What was tried and held
- README.md's two commands, from a clean clone.
- 3,000 queues of up to 48 commands, with urgency, overlapping writes and short patience. Each order
  was allowed, and cost what ranking it gives. Moving the clock and the sectors up, as far as near
  the largest `u64`, changed no order or cost.
- Queues of 2 to 512 commands from 30 buckets with rare stalls, against sampling the weighted
  history. The worst chance was about 300 off.
- Fixed queues on a drive with no cost for seeks, and on the simulated disk with a history of as few
  as 320 completions and a stall. Suggestions missed far fewer than the shortest seek.
- Thousands of dropped and failed loads, suggestions and short-lived threads, which leaked no memory
  or files. Predictors that outlived the thread that made them, and 200 at once.
- Stacks of 64 KiB. At 32 KiB `rank` and `suggest` are refused, and the predictor survives.
- Two million calls of `record`, which caused no page fault and didn't grow the predictor.
- Suggestions for 1,024 commands that all clash, all tie or are half urgent, in under 130 ms.
