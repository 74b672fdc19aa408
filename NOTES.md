# Notes

## Open questions
- **What is "the same queue position"?** A position is an index in the queue that the scheduler
  passes, so two commands can't share one. Rule 4 is read as being about putting one command in the
  other's place, with the rest of the queue unchanged.
- **Should reads and writes be estimated apart?** A history line doesn't say which it was, so they
  share their estimates, and a queued command doesn't say either.
- **What makes a completion old?** A history line has no timestamp, so age is counted in newer
  completions of the same bucket. A bucket that's seldom used keeps what it knows, and is slow to
  notice that the drive has changed.

## Rules that must always hold
1. A chance is a whole number from 0 to 10000.
2. A larger size or a longer seek never lands in a lower bucket.
3. A decay step never raises a stored weight.
4. Of two commands in the same bucket at the same queue position, the one with the later deadline
   never ranks as riskier.
5. A ranking has every queued command exactly once, riskiest first.
6. A command whose deadline has already passed is never called safe: its chance is 10000.
7. Feeding in a completion never allocates, frees or panics, whatever its numbers.
