# Notes

## Open questions
- **When required readings don't fit, does the allowance give way, or the deadlines?** The spec
  calls the allowance fixed, so the deadlines do. Required readings may borrow ten rounds of
  allowance. Past that they wait, and their values are shown as not fresh.
- **Does the allowance cover only the reads?** It's taken to cover all the processor time that the
  sampler uses, including starting, waking, finding processes and writing the history.

## Rules that must always hold
1. Monitoring doesn't take more of the processor than I spared, apart from a bounded overdraft.
2. After overspending, nothing optional is read until the whole debt is repaid.
3. Required readings go first, and while they fit the allowance they meet their deadlines.
4. If the deadlines don't fit, I'm told.
5. Every value carries its age, and an old value is never called fresh.
6. Measurements from the same file cost one read.
7. Another process's numbers are never shown as my service's.
