# Reviews

## 2027-01-07, at aeee0ec

Two bugs were found. Everything was tried from Rust, on a crate built by `stet build --lib rust`.
Unless it says otherwise, `now` and the head are 0, and commands are reads of 4096 bytes. Positions
count from 0.

### Bug 1. At some places in a queue, a chance is thousands off, and isn't marked
**Input.** Record 16 completions with a seek of 0 that took 100 µs. Then record 2,000 with a seek of
1,000,000 that took 2 ms and 10 ms by turns, 2 ms first. Rank a stream of commands with a seek of 0,
in which just those at the positions below have a seek of 1,000,000. The last of those ends the
queue, and is the only command with a deadline.

**Right answer.** A lone long seek is slow 5019 times in 10000. The first two queues are late only
if both long seeks are slow, which is about 2500. The third is late if any of its three is, and the
fourth only if all are. NOTES.md says that "spreads add up as independent times do", and README.md
that a chance is "a few hundred off the histograms' exact answer, at any depth".

| Long seeks at | Last is due at (ns) | Right | Got | With the earlier ones a place sooner |
|-|-:|-:|-:|-:|
| 80, 190 | 34,900,000 | 2500 | **3769** | 2382 |
| 1,243, 1,317 | 147,600,000 | 2500 | **5019** | 2460 |
| 173, 2,890, 3,890 | 396,800,000 | 8750 | **5019** | 8730 |
| 173, 2,890, 3,890 | 414,800,000 | 1250 | **5019** | 1210 |

None is marked as a guess. Evenly spread times show it too: with long seeks drawn from 2 to 10 ms,
the second queue due at 139,600,000 gets 7353, and 8789 with the first seek at 1,242.

Such places are rare, but they're the same on every call. Of all pairs of positions under 700, just
(80, 190) and (180, 392) were over 600 off. Pairs under 190 were within 400.

### Bug 2 (minor). A suggestion for 32 commands can take over 5 ms
**Input.** For each size of 512 × 2^s bytes with s = 1, 3, …, 15, and each of the 40 seek buckets,
record 2,000 times. Draw each from t to 2t, where t is 1024 × 2^k ns and k is random from 0 to 25.
Ask about 32 reads of 512 × 4^j bytes, with j random from 0 to 7. Each starts at a random sector
below 2^m, with m random from 0 to 39, is due at random within 160 s, and has unlimited patience.

**Right answer.** Under 5 ms in the quickest of several calls, as the ticket on suggestions and
README.md say. README.md's slowest is 4 ms.

**Got.** The quickest of 200 calls took 5.4 to 6.1 ms over three runs, and 5.8 to 6.3 ms with
position 1 urgent. Five such commands took 5.7 to 5.9 ms. The project's own awkward 32 took 3.5 ms
on the same machine. No real drive is likely to have this history: with times from 65 µs to 67 ms,
it's 3.6 ms.

### Known gaps that could hurt, for the owner to decide
Each was tried, and follows the rules as they're written. The history has 16 completions of 1 ms
with no seek, and 16 of 10 ms with a seek of 1,000,000, unless it says otherwise.
- **A flush can pass the writes that it's meant to follow,** if it's given as a write of size 0. A
  write at sector 1,000,000 with no deadline, and then such a flush at sector 0 due at 2 ms, give
  1, 0. So does an urgent flush. Nothing tells a caller to keep flushes and barriers out of a queue.
- **An urgent command can still go last, with no sign but its place.** It does behind 31 commands
  with a patience of 0, which is where README.md's advice on asking again leads in the end. It also
  does behind an earlier urgent read that has to wait for 30 overlapping writes, though it shares no
  sector with any of them. This is the open question in NOTES.md.
- **A sixth command can cost a miss that's easy to avoid.** Take reads at sectors 0, 8 and 16 due at
  100 ms, a write at 1,000,000 with no deadline, and a read of it due at 11 ms. The write and its
  read go first, at a cost of 0. Add a fourth read at sector 24 ahead of the write, and the queue
  comes back unchanged at 10000.
- **A borrowed time isn't scaled.** After only 4 KiB completions of 100 µs, 8 MiB with a seek of
  2^30 that's due in 1 ms gets 0. It's marked as a guess.
- **A rare time close to the usual one is misjudged, and isn't marked.** With 5.0 ms, but 5.2 ms one
  time in 100, a command due at 5.01 ms gets 3818 and one due at 5.1 ms gets 0. Both should get
  about 100.

### What was tried and held
- 12,000 random queues of up to 7 commands, against a separate search of every allowed order. They
  mixed urgency, overlapping writes, short patience, ties, sizes of 0 and numbers near the largest
  `u64`. Orders, seeks, chances, costs and marks all kept the rules, and nothing panicked.
- Some 1,500 evenly spread histories from 2 µs up. A lone command was at worst 760 off. A time that
  stopped varying was exact again within 5,800 completions.
- History files that were cut off, had odd bytes or line ends, or were reached by a link, a pipe or
  a bad path. Files of 5 million lines that were replaced, emptied, added to or removed during a
  load. Two loads at once, with one moved to another thread.
- Suggestions for 1,024 commands, which took under 200 ms, and a ranking of a million, 3 to 10 s.
