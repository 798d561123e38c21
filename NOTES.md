# Notes

## Open questions
- **When required readings don't fit, does the allowance give way, or the deadlines?** The spec
  calls the allowance fixed, so the deadlines do. Required readings may borrow ten rounds of
  allowance. Past that they wait, and their values are shown as not fresh.
- **Does the allowance cover only the reads?** It's taken to cover all the processor time that the
  sampler uses, including reading its config, waking, finding processes and writing the
  history.

## Rules that must always hold
1. Monitoring doesn't take more of the processor than I spared, apart from a bounded overdraft.
2. After overspending, nothing optional is read until the whole debt is repaid.
3. Required readings go first, and while they fit the allowance they meet their deadlines.
4. If the deadlines don't fit, I'm told.
5. Every value carries its age, and an old value is never called fresh.
6. Measurements from the same file cost one read.
7. Another process's numbers are never shown as my service's.

## Other rules
- Unused allowance is saved only up to what a round of all the required work, the most expensive
  file and two more rounds would take.
- Optional reads leave enough in hand for one round of all the required work, so under a tight
  allowance they start some rounds after the debt is gone.
- Optional reads start only in the first half of an interval.
- A required measurement with no trigger is also read early, as an optional one, if there's
  allowance to spare.
- After triggered reads have gone ahead of other optional ones, they can't again until the others
  have spent as much or have all been read.
- A round that the overdraft can't pay for is skipped, and writes no line.
- Looking for services that are down comes before a round's reads, and takes at most a tenth of the
  allowance over time. It isn't counted in `required_percent`.
- A service's exit is noticed at its next read. When it's found again, its old values are dropped.
- `schedule` is about when reads are tried. A service that's down or a file that's denied shows in
  the value's `problem`, and leaves the schedule on time.
- Only the one process is measured, without its children. Only the first 15 bytes of its name are
  compared, and a pid file is believed only if that name matches.
- Two services that name the same process are read separately.
- Trouble with deadlines is logged when it starts or gets worse, and recovery after ten rounds on
  time. It doesn't change the exit code.
- `--for` ends after the last round that's due to start within that time.
