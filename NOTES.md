# Notes

## Open questions
None.

## Rules that must always hold
1. Monitoring doesn't take more of the processor than I spared, apart from a bounded overdraft.
   That covers all that the sampler does, and deadlines give way to it.
2. After overspending, nothing optional is read until the whole debt is repaid.
3. Required readings go first, and while they fit the allowance they meet their deadlines.
4. If the deadlines don't fit, I'm told.
5. Every value carries its age, and an old value is never called fresh.
6. Measurements from the same file cost one read.
7. Another process's numbers are never shown as my service's. The one exception is that `read_bytes`
   and `written_bytes` are Linux's counts, which take in those of the children it has waited for.
8. Once my service has been running for longer than a deadline, I have that reading or its read's
   problem, or I'm told that the schedule isn't being kept.
9. Looking for a service never takes monitoring past its allowance and overdraft.
10. Once my pid file has named my service's new process for longer than its shortest deadline, I'm
    not shown the old one, or I'm told that the schedule isn't being kept.
11. An optional read that costs what it's known to cost never makes a required one late, apart from
    the rare try of one that no round has time for.
12. A required reading that's denied, unreadable or not reported is never left out of the warnings.
13. The history never takes more space than I gave it, however many samplers I start.
14. Every row that I get back is one that was written. Between the oldest and the newest that are
    kept, none is missing without a warning, apart from any that someone removed from the newest end
    while no sampler was running.
15. Looking back never calls an old value fresh.
16. Every rate comes from two readings that are in the history.
17. Without `--rates`, no answer has a rate. With it, nothing else in an answer changes.
18. A running sampler never goes on writing rows that I can't get back from its folder.

## Other rules
- Unused allowance is saved only up to what a round of all the required work, the most expensive
  look and file, a read that's waiting for time, and two more rounds would take.
- A read is saved up for at its recent peak cost, which rises at once and falls slowly. Before a
  file is timed, that's the most it has cost in any process. `cost_us`, `required_percent` and the
  ranking use the average.
- Optional reads leave enough in hand for one round of all the required work and one look, so under
  a tight allowance they start some rounds after the debt is gone.
- A required file's first read is taken before it's due only if it leaves what the other deadlines
  will need, and the looks at running services' pid files. One of `fd` or `smaps_rollup` leaves half
  of the overdraft too. Until that read, `required_percent` leaves the file out.
- If the reads that are due in a round would take over nine tenths of the interval, some are taken
  in an earlier round. They may borrow, but not what the other deadlines will need. Looks at running
  services' pid files are taken early too, if they'd take a round past that. It's a rule of thumb,
  so slow reads that nearly fill the allowance can still give some `late` rows.
- While a nearly full load starts up, a running service's pid file may not be looked at on time for
  some minutes. Those rows say `late`, and no reading is missed.
- Optional reads, and first reads and running services' looks that aren't due, start only in the
  first half of an interval.
- While the deadlines leave under a fifth of the allowance, a running service with no deadline has
  to be read between two looks at its pid file, so that the looks don't take all that's left.
- While reads and pid files leave a required scan under a fifth of the allowance, a pid file that
  isn't due is looked at only once between two such scans.
- An optional read has time if its peak cost, and a round's overhead, would end before the next
  round in which a read or a look is due. While some have to be taken early, that's the very next
  round.
- No round has time for a read if none has had in the last 300 to 600 intervals. Its rare try goes
  ahead of other optional reads, and is saved up for like any of them. If that try, or a new
  process's first read, turns out to fit, the file's earlier timings are forgotten.
- While a read waits for a round that has time for it, other optional reads don't spend what was
  saved up for it.
- A required measurement with no trigger is also read early, as an optional one, if there's
  allowance to spare.
- After triggered reads have gone ahead of other optional ones, they can't again until the others
  have spent as much or have all been read.
- A round that the overdraft can't pay for is skipped, and writes no line. If rounds and reads
  leave under a tenth of the allowance, rounds with nothing due are also skipped to pay for a
  required look.
- The tenth for looks is shared equally between the scan and each pid file. It also pays to look for
  a missing required service ahead of its deadline. These looks may borrow, but not what required
  work will need. A running required service's pid file is looked at when it's due, and takes from
  the tenth only if it's late.
- If the running services' deadlines don't fit by themselves, a required look keeps its tenth of the
  allowance, and rounds are skipped to save up for it. The one that has waited longest goes first.
- While the required looks by pid file take all that's left, there's no scan. The schedule says
  `over_budget` if one is required.
- If the rounds alone cost more than the allowance, a service with no deadline is never read, and
  the schedule says `over_budget`.
- A service's exit is noticed at its next read. The first look is then due a deadline after it was
  last seen alive, or its pid file was last looked at if that's earlier, which may be at once. When
  it's found again, its old values are dropped.
- When a service moves to another process, each read is due at most a deadline after the previous
  look at its pid file, which may be at once.
- `checked_age_ms` also starts again at the read that notices an exit, and at a look that's denied.
- A scan also pauses before a round in which a read, a look at a pid file or the scan itself is due,
  and leaves up to nine tenths of its time to reads that have to be taken early. One that has paused
  counts from when it began, both for its deadline and for `checked_age_ms`.
- A required scan begins early enough to end in the round when it's due, at its peak cost and in the
  time that other required work leaves. It allows for twice that cost, if that's at most an eighth
  of its deadline sooner. It's never half a deadline early, so one that takes longer than that gives
  `late` rows if it has to pause.
- If a scan needs such an early start, a running required service with no pid file is read a round
  before that, unless that's over half a deadline early, so that its exit is noticed in time. That
  read has to leave a scan's cost in hand. Without it, the first scan after an exit may be `late`.
- If anything else has a deadline, `required_percent` counts the scan as often as that early start
  makes it, by its average cost and with no margin.
- For a service that was running already, the first deadline counts from the sampler's start.
- A read or a look that begins after its deadline's interval is `late`, even if its round began in
  time.
- `schedule` is about when reads and looks are tried. A file that's denied, or a missing service's
  pid file, shows in the value's `problem`, and leaves the schedule on time.
- Only the one process is measured, without its children, except in `read_bytes` and `written_bytes`
  (rule 7). A pid file is believed only if the first 15 bytes of the process's name match.
- A pid file is `unreadable` unless it's an ordinary file of at most 4,096 bytes.
- A process that has been found is followed until it exits or its pid file names another, even if it
  changes its name.
- A process whose main thread has ended is followed through another thread. When the followed thread
  ends, the process counts as having exited until the next look finds it again.
- Two services that name the same process are read separately.
- Trouble with deadlines is logged when it starts or gets worse, and recovery after ten rounds on
  time. It doesn't change the exit code.
- `--for` ends after the last round that's due to start within that time.
- Rows are dropped a file at a time. A file takes at most a 64th of `max_kb`, or 8 KB, or one row at
  its largest, whichever is most. Damage loses the rest of its file.
- `max_kb` has to hold ten rows and one file, with every number in those rows at its longest.
- A new run adds to the newest file if that's whole, has room, is at most 512 KB and was begun under
  the same `max_kb`. Otherwise it starts another.
- Before its first round, a run makes room for a row at its largest. If making room ever takes over
  half of the overdraft, it pauses between two files to repay it, and the next row may be `late`.
  Dropping one file can't be interrupted.
- A newest file whose date has changed is read through, and damage to it gets the same warning as a
  cut. One that's over 512 KB is left for a new file instead, with no warning.
- Removing or changing only earlier files gets no warning from the sampler. It counts the files
  again whenever someone else adds, removes or renames anything in the folder.
- If a running sampler finds another history in its folder's place, it leaves a gap after it, which
  is damage. It leaves none if that history's newest file can be added to, and by its dates was
  begun since the sampler's last row.
- Rows that are dropped before `show` or `at` reaches them get a warning, but aren't damage, so they
  don't change the exit code. A file that's missing from the middle, or has been cut, is damage.
- `show` and `at` read every file, so they report damage outside the times that were asked for.
- A TIME is in UTC and ends in `Z`. Its fraction may have any number of digits.
- The config can't be inside the history's folder, and a `pid_file` can't name the config or a
  folder above it. The program could then edit its own config, so that's refused with exit code 2.
- A rate never reaches across a restart or a reload. A process's first reading has none, even if it
  has the pid of the one before. Nor has a reading that's lower than the one before. The next is
  compared with it as usual.
- A read that worked just before an exit was noticed is a reading, though its row says
  `not_running`. If it gave the same number within a millisecond or two of the reading before, it
  can't be told from a read that failed, and counts as one.
- Rows that were damaged or dropped may have held other readings, processes or runs. So a reading
  that first appears straight after them has no rate. One that was shown before them keeps its rate,
  unless the dates say that a run may have begun in between. Rates make no other use of dates.
