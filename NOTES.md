# Notes

## Open questions
None.

## Rules that must always hold
1. A chance is a whole number from 0 to 10000.
2. A larger size or a longer seek never lands in a lower bucket.
3. A decay step never raises a stored weight.
4. Of two commands in the same bucket at the same queue position, the one with the later deadline
   never ranks as riskier. That means one put in the other's place, with the rest of the queue
   unchanged.
5. A ranking has every queued command exactly once, riskiest first.
6. A command whose deadline has already passed is never called safe: its chance is 10000.
7. Feeding in a completion never allocates, frees or panics, whatever its numbers. A thread's
   first call of the library may allocate, for its runtime.
8. A deadline of the largest u64 is never missed: its chance is 0.
9. A completion changes only its own bucket.
10. A history file that's cut off at any byte gives the completions on its whole lines, and no
    others. So a last line with no newline is left out, even if it was complete, and a file with
    just part of a byte-order mark has no history.
11. A time that never varies is predicted exactly, at any depth.
12. A chance that depends on a bucket with fewer than 16 completions is always marked as a guess.
13. A suggested order has every command exactly once, never swaps a write with a command that shares
    a sector with it, and never exceeds anyone's patience. A write of size 0 never swaps places with
    another write. Urgency makes no exception.
14. A suggested order never costs more than the plain order, and its chances are those that ranking
    it gives. The plain order is the caller's own, with the urgent commands moved up by rule 15.
15. Urgent commands go as early as rule 13 lets them, in the queue's order. So shared sectors,
    flushes and patience win over urgency. The commands that an urgent one must wait for move up
    with it, in the queue's order, in the plain order too.
16. Once a bucket has 16 completions, a single stall among them, however long, doesn't make its
    commands look hopeless when an order is chosen. Chances and costs still count it.
17. A suggestion never costs more than going on from the urgent commands by the soonest due, or by
    the shortest seek. With over 5 commands, of the orders tried that cost the same, it's the one
    that should finish soonest.

## Other rules
- A command that finishes exactly at its deadline has met it.
- Equal chances are ranked by the earlier deadline, and then by the earlier position.
- Reads and writes share their estimates.
- A completion's age is counted in newer completions of the same bucket, so a bucket that's seldom
  used keeps what it knows.
- Chances take the histograms as the truth at any depth, and README.md warns of what that costs.
- Sizes up to 512 bytes share a bucket, and so do those over 8 MiB. A seek of 0 has its own, and
  seeks of 2^38 sectors or more share one.
- A bucket with no history uses the nearest one that has some, counting doublings of size and of
  distance alike. A tie goes to the larger size, and then the longer seek. The times aren't scaled.
- A bucket trusts what it has from its first completion, so its early chances tend to be 0 or 10000.
  They're marked as guesses, by the rule in README.md, and are otherwise left as they are.
- Where a bucket has hundreds of times in a mixed order, evenly spread over 100 ns or more between
  2 µs and 60 s, a lone command's chance is within 1000 of the weighted share that would be late.
  That's so for nearly all such histories, but not for every one.
- Times that only rise, or only fall, aren't "evenly spread". By weight they're bunched at the
  newest end, so they're one of the other shapes, and a lone command's chance can be over 1000 off.
- Commands' times add up as independent ones do, wherever they stand in a queue, with no bias.
- A spread fades as the weights do: an old completion adds to the variance only what it still
  weighs. So once a time stops varying, it takes a few thousand completions to be exact again.
- Times under 1088 ns are spread no further than a sixteenth of their mean to each side, and those
  over about 67 s are kept as just their mean.
- A last line with no newline still fails the load if no good line could begin that way. Zero bytes
  at the very end of the file don't count, but any others do, outside a comment.
- A line of over 1 MiB is a bad line, even if it's a comment, or zeros at the file's end.
- A missing file is an error of its own, and an empty one gives a predictor with no history.
- The library never writes the history file. Adding new completions to it is the scheduler's job.
- A long load yields to the caller's other futures about once a millisecond, but each read of the
  file blocks the thread that polls it.
- Orders for over 5 commands are steered by each bucket's typical time. That's its mean without its
  fastest and slowest 32nd, or without the newest completion's share at each end if that's more.
  How soon an order should finish is the sum of those times.
- A command is overdue if its deadline is before `now`. For each one in a queue of over 5, an order
  that takes an eighth longer than the quickest one tried is treated as if it had one more miss.
  That only steers the choice, and is never part of a cost.
- The limit of 5 ms for a suggestion of up to 32 commands is for the simulated disk. The most
  awkward history that has been found may take 10 ms.
