# Notes

## Open questions
None.

## Rules that must always hold
1. Monitoring doesn't take more of the processor than I spared, apart from a bounded overdraft.
   That covers all that the sampler does, and deadlines give way to it.
2. After overspending, nothing optional is read until the whole debt is repaid.
3. Required readings go first, and while they fit the allowance they meet their deadlines.
4. If the deadlines don't fit, I'm told.
5. Every value carries its age, and an old value is never called fresh.
6. Measurements from the same file cost one read.
7. Another process's numbers are never shown as my service's. The one exception is that `read_bytes`
   and `written_bytes` are Linux's counts, which take in those of the children it has waited for.
8. Once my service has been running for longer than a deadline, I have that reading or its read's
   problem, or I'm told that the schedule isn't being kept.
9. Looking for a service never takes monitoring past its allowance and overdraft.
10. Once my pid file has named my service's new process for longer than its shortest deadline, I'm
    not shown the old one, or I'm told that the schedule isn't being kept.
11. An optional read that costs what it's known to cost never makes a required one late, apart from
    the rare try of one that no round has time for.
12. A required reading that's denied, unreadable or not reported is never left out of the warnings.
13. The history never takes more space than I gave it, however many samplers I start.
14. Every row that I get back is one that was written. Between the oldest and the newest that are
    kept, none is missing without a warning, apart from any that someone removed from the newest end
    while no sampler was running.
15. Looking back never calls an old value fresh.
16. Every rate comes from two readings that are in the history.
17. Without `--rates`, no answer has a rate. With it, nothing else in an answer changes.
18. A running sampler never goes on writing rows that I can't get back from its folder.

## Other rules
These use README.md's words, and leave out what it says.

### Spending
- **Savings.** Unused allowance is saved only up to what a round of all the required work, the most
  expensive look and file, a read that's waiting for time, and two more rounds would take. Optional
  reads leave in hand that round, one look, and what was saved for the waiting read. A file that
  hasn't been timed is saved up for at the most it has cost in any process.
- **Early work.** It may borrow, but not what the other deadlines will need.
  - A required first read of `fd` or `smaps_rollup` also leaves half of the overdraft, unless it's
    due. While a nearly full load starts up, reads can make looks at running services' pid
    files `late` for some minutes.
  - If a round's due reads, and then those looks, would take over nine tenths of the interval, some
    go in an earlier round. Slow reads that nearly fill the allowance can still give `late` rows.
  - A required measurement with no trigger is also read as an optional one, from what's spare.
- **Skipped rounds.** A round that the overdraft can't pay for is skipped, and writes no row. If
  rounds and reads leave under a tenth of the allowance, those with nothing due are also skipped to
  pay for a required look. If rounds and reads don't fit at all, such looks keep the tenth, longest
  waiting first, and any round may be skipped for them. If the rounds alone don't fit, a service
  with no deadline is never read.
- **Time for what can wait.** Optional reads, and first reads and running services' looks that
  aren't due, start only in the first half of an interval. An optional read has time if it and a
  round's overhead would end before the next round in which work is due, or has to be taken early.
  No round has time for it if none has had in the last 300 to 600 intervals. Its rare try then goes
  ahead of other optional reads. If that, or a new process's first read, turns out to fit, the
  file's earlier timings are forgotten.
- **Triggers.** After triggered reads have gone ahead of other optional ones, they can't again until
  the others have spent as much or have all been read.

### Looks
- **The tenth** is shared equally between the scan and each pid file. It also pays to look early for
  a missing required service, and for a late look at a running one's pid file. Its looks may borrow
  as early work does. If the deadlines leave under a fifth of the allowance, a running service with
  no deadline is read between any two looks at its pid file. If reads and pid files leave a required
  scan under a fifth, a pid file that isn't due is looked at only once between two scans. If they
  leave nothing, there's no scan.
- **Long scans.** A scan pauses before a round in which a read, a look or the scan itself is due,
  and leaves up to nine tenths of its time to early reads. It counts from when it began. A required
  one starts early enough to end when it's due, and allows for twice its peak cost if that's at most
  an eighth of its deadline sooner, but is never half a deadline early. A running required service
  with no pid file is then read a round before that start, so that its exit is noticed in time. If
  that read would be over half a deadline early, or wouldn't leave a scan's cost in hand, it isn't
  taken, and the first scan after an exit may be `late`.
- **Following a process.** One that has been found is followed until a read notices its exit or its
  pid file names another, even if it changes its name. Two services that name the same process are
  read separately. A pid file is `unreadable` unless it's an ordinary file of at most 4,096 bytes.

### The schedule
- **When deadlines start.** The first counts from the sampler's start. After an exit, the first look
  is due a deadline after the service was last seen alive, or its pid file was last looked at if
  that's earlier. After a move to another process, each read is due at most a deadline after the
  previous look at the pid file. Either may be at once.
- **What rows report.** `schedule` and `checked_age_ms` go by when reads and looks were tried, even
  if they were denied. `cost_us` and `required_percent` use average costs. The latter leaves out a
  file until its first read. If anything else has a deadline, it counts a long scan as often as its
  early start makes it, with no margin.
- **The log.** The schedule's recovery is logged after ten rounds on time. Trouble with it doesn't
  change the exit code.

### The history
- **Files.** Rows are dropped a file at a time, and damage loses the rest of its file. A file takes
  at most a 64th of `max_kb`, or 8 KB, or one row at its largest, whichever is most. `max_kb` has to
  hold one file and ten such rows.
- **A new run** adds to the newest file if that's whole, has room, is at most 512 KB and was begun
  under the same `max_kb`. Otherwise it starts another. It first makes room for a row at its
  largest. Whenever making room takes over half of the overdraft, it pauses between two files to
  repay it, and the next row may be `late`.
- **Changes during a run.** The sampler counts the files again whenever someone else adds, removes
  or renames anything in the folder.
  - A change to earlier files alone gets no warning from it, though one that's cut or missing from
    the middle is damage to `show` and `at`.
  - A newest file whose date has changed is read through, and damage to it gets the same warning as
    a cut. One that's over 512 KB is left for a new file instead, with no warning.
  - After another history in its folder's place, it leaves a gap, which is damage. It leaves none if
    that one's newest file can be added to, and by its dates was begun since the sampler's last row.
  - The folder may be a symbolic link, but if its target is removed, the sampler exits with 3.
- **Rates.** A new process's first reading has none even if its pid is the same. A reading with no
  rate is still what the next is compared with. A read that worked just before an exit was noticed
  is a reading, though its row says `not_running`, unless it gave the same number within a
  millisecond or two of the one before. A value that was shown before lost rows keeps its rate after
  them, unless the dates say that a run may have begun in between. Rates make no other use of dates.

### The command line
- **Times.** `--for` ends after the last round that's due to start within that time. A TIME is in
  UTC and ends in `Z`, and its fraction may have any number of digits.
- **The config's place.** It can't be inside the history's folder, and a `pid_file` can't name it or
  a folder above it. The program could then edit its own config, so that's refused with exit code 2.
