# frugal

frugal monitors services on a Linux machine so weak that ordinary monitoring would slow it down. You
list the services, what to measure in each, and the share of one processor that you can spare. It
stays within that share by timing its own reads of /proc, and reading first whatever is going stale
fastest. Every value that it records carries its age, so you can't mistake an old one for a new one.

Its main rules about spending, ages and reporting missed deadlines are proved. Its dealings with
Linux, and that it meets the deadlines which fit, are only tested. [What's proved](#whats-proved)
draws the line exactly.

## Try it

Build it with the Stet toolchain, from the top of this project:

```sh
stet release -o out/frugal
export PATH="$PWD/out:$PATH"
```

This starts `yes` as a stand-in for a busy service, measures it for five seconds with 1% of a
processor, and keeps the results in the folder `history`. It doesn't need root.

```sh
cd "$(mktemp -d)"
cat > demo.json <<'EOF'
{
  "cpu_percent": 1,
  "history": {"folder": "history", "max_kb": 64},
  "services": [{
    "name": "demo", "process": "yes", "pid_file": "demo.pid",
    "measurements": [{"metric": "cpu_ms", "deadline_seconds": 1}, {"metric": "rss_kb"}]
  }]
}
EOF
yes > /dev/null &
echo $! > demo.pid
sleep 1
frugal demo.json --for 5s
kill "$(cat demo.pid)"
```

Now look back. The first command prints five lines of JSON, one for each second. The second prints
what's known at a given moment, which here is the present.

```sh
frugal show history --rates
frugal at history "$(date -u +%Y-%m-%dT%H:%M:%SZ)"
```

The last line from `show` has values like these. They say that `yes` was using 1,000 ms of processor
time a second, and 1,580 KB of memory, when it was read a millisecond earlier.

```json
{"metric":"cpu_ms","value":4960,"per_second":1000.000,"over_ms":1000,"age_ms":1,"fresh":true}
{"metric":"rss_kb","value":1580,"age_ms":1,"fresh":true}
```

## Running the sampler

`frugal CONFIG` is the **sampler**. It runs until it's stopped, or for as long as `--for` says. It
prints its results unless the config names a folder for them, and writes its warnings to standard
error. It exits with 2 for a mistake in the config, and with 3 if its results can't be written or
another sampler is using their folder.

The rest of this page uses these words for what it does:

- It wakes once in each **interval**, which is a second unless you choose another. The work that it
  does then is a **round**, and each round writes one **row** with the latest value of everything. A
  **history** is a folder of kept rows.
- A **read** takes one file of a service's process from /proc, and gives every measurement that
  comes from that file.
- A **look** finds out which process a service is. It reads the service's pid file, or else is a
  **scan** through all the processes. A service is **missing** while no process is known for it.
- A **deadline** is the oldest that you want a value to get. A measurement that has one is
  **required**, and so are its service, and the reads and looks that it needs. Any other is
  **optional**.
- The **allowance** is the processor time that your share earns as time passes, and the **cost** of
  some work is the processor time that it takes. Spending more than has been earned leaves a
  **debt**. The **overdraft** is the debt that's permitted, which is ten intervals' allowance.

## The config

This is [relay.json](relay.json), which watches the radio of a wireless relay:

```json
{
  "cpu_percent": 0.5,
  "interval_seconds": 1,
  "services": [
    {
      "name": "radio",
      "process": "hostapd",
      "measurements": [
        { "metric": "rss_kb", "deadline_seconds": 2 },
        { "metric": "cpu_ms" },
        { "metric": "pss_kb", "trigger": { "metric": "rss_kb", "change": 512 } }
      ]
    }
  ]
}
```

- `cpu_percent` is the share of one processor to spend, on everything that the sampler does.
- `interval_seconds` (1 if left out) is the time between rounds. Each round reads a process's
  file at most once, and writes one row.
- `process` is the name in /proc/PID/comm, and the oldest process with that name is used. Add
  `"pid_file": "/run/hostapd.pid"` to choose one, which also saves scanning /proc and follows
  reloads. Linux keeps only 15 bytes of a name, so two services whose `process` differs only
  after those are refused, unless both have a `pid_file`.
- A measurement with `deadline_seconds` is required: no row should show it older than that. The
  deadline has to be at least one interval.
- A measurement with a `trigger` is read once, and again whenever that cheaper metric has moved by
  `change` since then. It may have a deadline too.
- `history` sends the rows to a folder in place of standard output. See "Keeping the history".

| File in /proc/PID | Metrics |
|-|-|
| stat | `cpu_ms`, `minor_faults`, `major_faults`, `threads` |
| status | `rss_kb`, `virtual_kb`, `swap_kb` |
| io | `read_bytes`, `written_bytes` (rchar and wchar, which leave out `send` and `recv`) |
| fd | `open_files` |
| smaps_rollup | `pss_kb`, `private_dirty_kb` |

For the last three files, run as the service's user or as root.

## The rows

Each row is printed as one line of JSON. This one is spread out for reading:

```json
{"time": "2027-01-08T04:40:09.120351Z", "elapsed_ms": 9000,
 "cpu_used_us": 4310, "balance_us": 11468, "required_percent": 0.0264, "schedule": "on_time",
 "services": [{"name": "radio", "pid": 812,
   "values": [{"metric": "rss_kb", "value": 1760, "age_ms": 1, "fresh": true},
              {"metric": "cpu_ms", "value": 420, "age_ms": 1, "fresh": true},
              {"metric": "pss_kb", "value": 798, "age_ms": 8000, "fresh": false}],
   "files": [{"file": "stat", "reads": 9, "cost_us": 41},
             {"file": "status", "reads": 10, "cost_us": 38},
             {"file": "smaps_rollup", "reads": 1, "cost_us": 96}]}]}
```

- `fresh` means that the latest read worked, and the value is within its deadline, or within one
  interval if it's optional.
- `problem` appears if there's no current value: `not_read_yet`, `not_running`, `denied`,
  `unreadable` or `not_reported`. The last good value stays, with its age.
- A service that's missing has no `pid`. It has `checked_age_ms` instead: the time since it was last
  seen to be missing, rounded up. That's left out before the first look.
- `balance_us` is the processor time in hand, and is negative while there's a debt.
- `required_percent` is the share that the rounds and deadlines need, including the looks for
  required services that are missing and at required services' pid files. If that's above
  `cpu_percent`, spare more, lengthen the deadlines or the interval, or give a pid file.
- `schedule` is `on_time`, `late` (a required read or look was missed) or `over_budget` (the
  deadlines don't fit the allowance). A service that's down, and is looked for on time, leaves it
  `on_time`.

## Keeping the history

Add this to the config, and rows go to that folder, which is made if need be:

```json
"history": {"folder": "/var/frugal", "max_kb": 8192}
```

- The history's files, such as `frugal-00000000008099.rows`, never total more than `max_kb` × 1,024
  bytes. The earliest rows are dropped to make room, and once it's full it stays at least half full.
  Other files there aren't counted or touched, but keep the config itself somewhere else.
- `max_kb` has to be at least 64, and enough to be sure of holding ten rows. With four measurements
  each, that's about 3 KB for each service.
- Rows are kept exactly. Eight services with four measurements each take 100 to 200 bytes a row,
  where they'd print about 3,700. Each run's first row takes about 600, so a run has to have three
  rows or so before it's down to a tenth.
- A new run carries on the same history, even with another config. A lowered limit holds from its
  first row, and may leave the history under half full.
- It's all paid for from the allowance. Killing the sampler loses at most the row being written.
- You can clear the history while the sampler runs. If its files are deleted, the folder is removed
  or moved away, or the newest file is cut or replaced, it logs one warning at its next row, and
  carries on at the config's path. It makes the folder if need be, and exits with 3 if it can't.
  Only a row that's being written just then may be lost. Rows that this leaves missing between kept
  ones count as damage, which `show` and `at` warn of. Copying the folder or touching its files
  loses nothing, and gets no warning.
- One sampler uses a folder at a time. If you move or remove it and start another, whichever gets to
  the new folder first carries on. The other says that the history is in use, and exits with 3.

## Looking back

    frugal show /var/frugal --from 2027-01-08T02:00:00Z --to 2027-01-08T03:00:00Z --service dns
    frugal at /var/frugal 2027-01-08T02:17:30.5Z

These two commands need no config, change nothing, and work while the sampler runs. A time is
written as a row's is, with the fraction optional. (To run with a config that's named `show` or
`at`, write `./show`.)

`show` prints the kept rows in the order written, just as they'd have been printed. Each option can
be left out, and both ends are inclusive. `--service` keeps only that service in each row, and
leaves out rows that lack it.

`at` prints the row with the latest `time` that isn't after yours, and of ties the last written. It
adds `row_age_ms`, the time from that row to yours, rounded up, and each `age_ms` and
`checked_age_ms` grows by as much. A value stays `fresh` only if it's still within the deadline that
it had when written, or that run's interval if it was optional.

A row that a kill cut short is passed over silently. Other damage is skipped with a warning, and one
damaged spot loses at most a quarter of the `max_kb` that it was written under. Rows that the
sampler drops before they're reached get a warning too, but aren't damage.

Both exit with 2 for a bad argument, else 3 if the folder is missing or unreadable or they met
damage, else 1 if there's no row to print, else 0.

### Rates

With `--rates`, `show` and `at` give two more fields for each counter: `cpu_ms`, `minor_faults`,
`major_faults`, `read_bytes` and `written_bytes`. It works on histories that were kept before, too.

```json
{"metric":"cpu_ms","value":650,"per_second":250.000,"over_ms":1000,"age_ms":1,"fresh":true}
```

- `per_second` is how much the counter rose from the reading before to this one, divided by the
  seconds between them. Halves of a thousandth round up. Here it's a quarter of a processor.
- `over_ms` is the time between those readings. A reading's time is `elapsed_ms` less `age_ms` in
  the first kept row that shows it, so it doesn't depend on the date.
- A value keeps its rate in every row that shows it. A read that gives the same number has a rate of
  0.000, and one that fails isn't a reading.
- Both are left out for the first kept reading of each run and of each of the service's processes,
  and for one that first appears straight after rows that were lost. They're also left out if the
  counter fell, or if `over_ms` would be under 1.

`--from`, `--to` and `--service` never change a rate, and `at` gives the rates that `show` gives for
its row. Nothing else in the answer changes, and a longer history needs no more memory.

## The warnings

A `schedule` of `late` or `over_budget` is logged when it starts or gets worse. So is each required
measurement, in the first row where it's `denied`, `unreadable` or `not_reported`:

    frugal: service radio: required reading open_files is denied
    frugal: service radio: required reading open_files has recovered

It has recovered after ten rows in a row with no `problem`, and until then it gets no second
warning. These problems don't change `schedule` or the exit code. Optional measurements, and a
service that's just not running, give no such warning.

## Limits

### What's measured

- **Without a pid file, a worker that outlives its parent can be taken for the service.** It's kept
  even after the real one is back, and only the row's `pid` shows it.
- **Without a pid file, a worker can also be taken for its parent** if pids wrap around just as the
  two start.
- **A process that you haven't listed can be taken for yours** if its name starts with the same 15
  bytes.
- **An old pid file is believed if the name matches.** The process that now has that pid may be some
  other `python3`.
- **A service that exits just as it's found can be `unreadable`,** with a warning, where it should
  be `not_running`.
- **A service whose main thread has ended can briefly be `not_running`.** It's followed through
  another thread, and has to be found again when that one ends.
- **`read_bytes` and `written_bytes` leave out `send` and `recv`,** so a service that's busy on the
  network can look idle.
- **`read_bytes` and `written_bytes` include children that have ended.** When the service waits for
  a child, Linux adds all that the child ever read and wrote to the service's counts, and doesn't
  say which bytes those were. So a burst in one reading, and its rate, may be a child's whole life
  and not what the service did just then. A child that's still running isn't counted, and no other
  metric includes children.

### The schedule

- **Two reads can be further apart than their deadline, by less than an interval,** with every row
  fresh and `on_time`. A read is on time anywhere in the last interval that its deadline allows.
- **A long scan can still make rows `late` if it has to wait for the processor,** since it pauses by
  the processor time that it has used. On a virtual machine, 18 ms of scanning has overrun an
  interval of 20 ms.
- **A trigger that keeps firing makes other optional values staler,** in every service.

### The history

- **Lowering `max_kb` under a tiny allowance can delay the first row by minutes,** even past
  `--for`, since dropping the old files has to be paid for first.
- **A history's file that's a symbolic link is passed over silently.**
- **One damaged file makes every `show` and `at` exit with 3 until it's dropped.** They read every
  file, whatever times you ask for.
- **`show` and `at` go by the dates as written.** If the relay's clock was set back, dates repeat or
  are out of order. `at` may then give a row from either side of the change, and its `row_age_ms`
  and `fresh` are only as right as that clock was.
- **A power cut can lose the rows that Linux hadn't yet saved,** usually up to half a minute's,
  since they aren't synced. It may leave damage, which is skipped like any other.
- **Rows that are removed from either end of the history aren't noticed.** Cutting or deleting the
  newest file while no sampler is running looks like a kill, even after later runs have added to it.
  So does doing that to a sampler which is stopped before its next row.
- **A running sampler tells what has changed by the files' identities, sizes and dates.** Damage to
  the newest file that leaves all three as they were loses the rest of that file, later rows
  included. If you make an earlier file larger in place, that may not be counted until the next run.
- **Rates have to infer where some runs begin.** If the clock was set forward during rows that were
  lost, a value may have no rate until it's next read. If it was set back and a run began among
  them, a value whose pid, number, time and reads all match the old run's keeps the old run's rate.
  After a run of only a row or so, such a match can put one `over_ms` out by a millisecond.
- **The limit is on the files' sizes.** The disk rounds each one up to whole blocks, and there are
  usually at most about 64.

## How it chooses

You don't need this section to run frugal, but it explains why a value is as old as it is.

The sampler times every read and look. For each, it keeps an average cost, and a **peak** or known
cost, which rises at once and falls slowly.

Required reads go first, earliest deadline first, and may borrow up to the overdraft. Each is taken
when it's **due**, which is in the last round that its deadline allows. It's taken **early** if it's
the process's first, if that round would have too much to do, or if an exit has to be noticed in
time for a long scan.

Optional reads wait until the debt is repaid and their own cost is saved up. First reads and
triggered ones go ahead. The rest are ranked by speed × age² / cost, where speed is how fast the
file's values have been changing.

An optional read, triggered or not, doesn't start if its known cost would make required work late.
It waits for a round that has time for it, while its value ages and other optional reads go ahead.
There are two exceptions, which can make a row `late`. A file's first read in each process is always
taken. And **a read that no round has time for is tried 600 intervals after its last,** or as soon
after as the allowance permits. If it has become cheap, it's read as usual from then on.

A missing service that has a required measurement is looked for at least once in its shortest
deadline, and being found doesn't put off its deadlines. Those looks give way to the deadlines of
running services, and go before optional reads. All other looks share a tenth of the allowance,
which is called **the tenth**.

Each pid file is looked at by itself, and one scan of /proc serves all the services that have none.
A **long scan** is one that takes several intervals. It pauses for other required work, so once it
has been timed it begins early enough to end on time. With its pauses, it has to take under half of
its deadline.

A running service's pid file is looked at in the same way: at least once in its shortest deadline,
or from the tenth if it has none. If the file names another live process with the right name, the
service moves to it and its old values are dropped. If it's missing, can't be read or names anything
else, the service keeps its process and its values, with no `problem`.

A read can't be interrupted. So one that's unexpectedly expensive can overshoot the overdraft, and
the sampler then pauses to repay it. One that blocks in the kernel, or waits for a busy processor,
holds up the whole round, and that time isn't part of its known cost.

A look starts once its learned cost fits the overdraft. A scan that turns out to cost more pauses
between two processes, and carries on in a later round. Listing /proc, or looking at one process or
pid file, can't be interrupted, so looks leave at least a round's allowance to spare for that.

## What's proved

`stet prove` proves the statements in the lists below for every input. The paragraph after each list
says what's only tested. The numbers in parentheses are those of the rules in [NOTES.md](NOTES.md).
Times are as of when the sampler last read its two clocks, for real time and for processor time.

**Spending (1, 2, 9)**
- The balance is never more than what the share has earned, less what was spent. Only time repays a
  debt.
- No optional read starts in debt. No read at all starts once the overspending has reached ten
  rounds of allowance.
- No look begins unless its learned cost fits within the overdraft. Its limit leaves a round's
  allowance of that to spare, and a scan checks the limit before each process.
- The next round waits for a later interval, and until the overspending is within the overdraft
  again. That covers debts of up to a day of processor time.

Reading the clocks from the kernel, the learned costs, the limit on savings and the tenth for looks
are only tested.

**Required work goes first (3, 11)**
- Reads that are due are queued earliest deadline first, and only the overdraft keeps one waiting.
- An optional read never starts while a due read or a required file's first read is waiting, or
  before the round's looks are over. The looks come after the reads that were due when the round
  began.
- An optional read starts only if, at its peak cost, it would end within its own interval, or before
  the next in which a read or a look is due. The exceptions are a process's first read of a file,
  and a read that's judged too long for any round, at least 600 intervals after its last.

That judgment, that a waiting read is taken in the end and doesn't hold up the others, which looks
and early reads are taken, and in what order, are only tested. So is that a long scan begins soon
enough, that optional reads leave it those rounds, and that deadlines which fit are met: the proofs
say that a miss is reported, and not that there's none. A read that's slow or unexpectedly expensive
can still cause one.

**`on_time` can be believed (4, 8, 10)**
- A row is `on_time` only if no deadline had passed when its round began, or when any of its reads
  and looks did, and none will have passed by the next interval.
- In an `on_time` row, each required file was read, or its service was seen to be missing, within
  the deadline in the config. (Until the first of those, the time counts from the start.) So each
  required value is fresh, or has a `problem`. A required service's pid file was looked at within
  its shortest deadline too, counting in the same way.
- A look counts from when it began, however often it pauses. Finding a process puts off no deadline,
  and after an exit the deadlines run from the round in which it was last seen alive, or from an
  earlier look at its pid file.
- A look that finds another process moves the service to it. Any other look leaves a running
  service's process and values alone.
- A row is `over_budget` if the share that's needed is above `cpu_percent`. A warning is made for
  any row that's worse than the last one warned of.

That `late` and `over_budget` aren't false alarms is only tested. So are working out the share
that's needed, `over_budget` for a debt, that a look finds a process that's there or that a pid file
names, and printing the warnings.

**Readings that can't be taken (12)**
- In any row where a required measurement is `denied`, `unreadable` or `not_reported`, a warning is
  made for it, unless an earlier one still stands. One stops standing only with a line of its own.

The wording, when a reading counts as recovered, and that nothing else is warned of are only tested.

**Ages (5)**
- A value changes only by a read of its own file, and its time is from just before that read. A
  failed read never makes it younger.
- Each row has every measurement's last value with its age, rounded up, and calls it fresh exactly
  as described above. The row's date is read before the ages are.
- `checked_age_ms` is rounded up, and runs from the start of the last look that didn't find the
  service, or of the read that noticed its exit.

**Shared reads (6)**
- One read serves all of a service's measurements from that file, and a round reads each file at
  most once for each process that it finds. That leaves out a look's own reads of `stat`.

**Only your service's process is read (7)**
- A read is of the process that was found for the service, and goes to that service alone. It's kept
  only if a file that has been held open for the process can still be read afterwards.
- When a process is found, the earlier one's values are dropped.

That Linux ties that open file to the one process is assumed, and tested. Opening the right paths,
matching names, choosing the process and its thread, and noticing a zombie are only tested. The
proofs don't cover what Linux counts as that process's: `read_bytes` and `written_bytes` also take
in the totals of its children as they end (see "Limits").

**The history's space (13)**
- A row is written only if, by the sampler's count of its files' sizes, it fits within `max_kb`.
  Each write is added to that count. A file leaves it only after a removal has succeeded, or when
  the folder is listed again.
- Making room drops files from the front of its list, and only while the next row doesn't fit. That
  leaves the count at least half of the limit, if no file or row takes over a quarter.
- Files are made, written and dropped only through a folder that's held open, and never by a path.

That the count matches the disk (listing, ordering and removing the right files), that files and
rows keep to their sizes, that ten rows are kept, and that the folder that's held is locked against
a second sampler, even after a move, are only tested.

**Looking back (15)**
- `show` and `at` change no file.
- Of the rows that it's given, `at` takes the latest that isn't after your time, and of ties the
  last.
- `row_age_ms` is rounded up, each age grows by that much, and nothing else changes but `fresh`. A
  value stays fresh exactly if its grown age is within the limit that was read back with its row. A
  run records those limits as its config's deadlines, or else its interval.

Rules 14 and 18 are only tested: that rows and their limits come back as written, that damage and
gaps are warned of, and that a sampler carries on when its history is upset. So are reading a time,
`show`'s options and the exit codes. The tests include generated rows, runs, kills and damage,
simulated crashes and disk errors, and upsets between rows and at each file operation of a round.

**Rates (16, 17)**
- A rate is the rise from one reading to another over the time between them, to the nearest
  thousandth, with halves rounded up. It's never negative, and its `over_ms` is at least 1.
- No reading is made up. Each is a value that a row showed, timed by that row's `elapsed_ms` less
  its `age_ms`, and it's only ever compared with that counter's reading before.
- Two readings aren't compared across a change of pid, or across rows that are known to be lost.
- A kept row has no rates of its own. Adding them changes no other field, and `at` leaves them alone
  when it grows the ages.

That a value gets a rate whenever it should, and keeps it, is only tested. So is telling from the
rows when a counter was read again, when a run began, when a service restarted with the same pid,
and when rows were lost. One test checks the readings against a simulated machine's own log, through
exits, restarts and denied reads. Putting each rate on the right value, printing it, and adding none
without `--rates` are only tested too.

**Checked at run time.** Some facts that the proofs use are checked on every call, and would end the
program if they were false: the clocks never go back, costs aren't negative, a look's result goes
only to a service that's missing or has a pid file, and a deadline is at least one interval (a
config with a shorter one is refused first). It isn't proved that the program never panics.

**Also only tested** are parsing /proc and the config, triggers, the ranking, and writing rows as
JSON. The tests use a simulated machine with generated loads, outages and blocked reads.
test/live.py uses real processes and the kernel's own count of processor time. It also makes the
kernel reuse a pid, if `pid_max` is at most 65,536.

## Working on it

A change has to pass `stet prove --thorough`, and then `stet test --thorough --scripts`.

| To change | Start in |
|-|-|
| The commands and exit codes | src/main.stet, which is tested in src/end_to_end/ |
| What a round does, and when | src/sampler.stet, and its parts in src/sampler/ |
| How processes are found and read | src/processes.stet and src/metrics.stet |
| How a history is written | src/keeper.stet, and its part src/keeper/recovery.stet |
| How it's read back | src/reader.stet, src/lookback.stet and src/rates.stet |

A module's tests are beside it. A .tests file with no module either tests one subject across several
modules or has shared helpers, and its first lines say which.
