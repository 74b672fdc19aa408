# Notes

README.md defines the terms that are used here.

## Rules that must always hold
1. A chance is a whole number from 0 to 10000. It's 10000 for an overdue command, and 0 for one with
   no deadline.
2. A larger size or a longer seek never lands in a lower bucket.
3. A decay step never raises a stored weight.
4. Of two commands in the same bucket at the same queue position, the one with the later deadline
   never ranks as riskier. That means one put in the other's place, with the rest of the queue
   unchanged.
5. A ranking has every queued command exactly once, riskiest first.
6. Feeding in a completion changes only its own bucket, and never allocates, frees or panics,
   whatever its numbers. A thread's first call of the library may allocate, for its runtime.
7. A history file that's cut off at any byte gives the completions on its whole lines, and no
   others. So a last line with no newline is left out, even if it was complete, and a file with just
   part of a byte-order mark has no history.
8. A time that never varies is predicted exactly, at any depth.
9. A chance that depends on a bucket with fewer than 16 completions is always marked as a guess.
10. A suggested order has every command exactly once. It never swaps a write with a command that
    shares a sector with it, never swaps a flush with another write, and never exceeds anyone's
    patience. Within those limits, urgent commands go as early as they can, in the queue's order.
    The commands that one must wait for move up with it, in the queue's order too.
11. A suggestion's chances are those that ranking its order gives. It never costs more than the
    plain order or either simple one. With over 5 commands, of the orders tried that cost the same,
    it's the one that should finish soonest.
12. Once a bucket has 16 completions, a single stall among them, however long, doesn't make its
    commands look hopeless when an order is chosen.

## Other rules
- A command that finishes exactly at its deadline has met it.
- Sizes up to 512 bytes share a bucket, and so do those over 8 MiB. A seek of 0 has its own, and
  seeks of 2^38 sectors or more share one.
- The nearest bucket to borrow from is found by counting doublings of size and of distance alike. A
  tie goes to the larger size, and then the longer seek.
- README.md's bound of 1000 for evenly spread times is for those that are spread over 100 ns or
  more, between 2 µs and 60 s. Times that only rise, or only fall, aren't evenly spread, since by
  weight they're bunched at the newest end.
- A spread fades as the weights do: an old completion adds to the variance only what it still
  weighs. So once a time stops varying, it takes a few thousand completions to be exact again.
- Times under 1088 ns share one bin, and those over about 67 s are kept as just their mean.
- A last line with no newline still fails the load if no good line could begin that way. Zero bytes
  anywhere but at the very end of the file make a bad line, outside a comment.
- A line of over 1 MiB is a bad line, even if it's a comment.
- A missing file is an error of its own, and an empty one gives a predictor with no history.
- A long load yields to the caller's other futures about once a millisecond, but each read of the
  file blocks the thread that polls it.
- Orders for over 5 commands are steered by each bucket's typical time. That's its mean without its
  fastest and slowest 32nd, or without the newest completion's share at each end if that's more.
  How soon an order should finish is the sum of those times.
- For each overdue command in a queue of over 5, an order that takes an eighth longer than the
  quickest one tried is treated as if it had one more miss. That only steers the choice, and is
  never part of a cost.
