# Reviews

Bugs 1, 3 and 5 below have since been fixed, and a config with two names that have the same first 15
bytes is refused. Bug 2 is now one of README.md's limits. Bugs 4 and 6, and the other gaps, stand.

## 2027-01-08, of c950626

Three bugs, all seen with the built program on real processes. None is in the working out of rates.

### Bugs, worst first

**1. If the newest file is removed or replaced while the sampler runs, later rows are lost with no
warning.**
- Input: one service with `cpu_ms` due every second, `interval_seconds` 1, and
  `"history": {"folder": "h", "max_kb": 8192}`. Run it with `--for 10s`. After 2.5 s, put a copy in
  the newest file's place: `cp h/frugal-00000000000000.rows t; mv t h/frugal-00000000000000.rows`.
  When it ends, run it again with `--for 2s`, and then run `show h`.
- Right answer: all 12 rows, or else a warning. Rule 14 excuses only rows that were removed "while
  no sampler was running", and README.md promises exit code 3 if the history can't be written.
- It did: both runs exited with 0 and said nothing. `show` gave rows 0 to 2 of the first run and
  both of the second, with no warning and exit code 0. Seven rows between them were gone.
- Clearing the history does the same. After `rm h/*` or `rm -r h`, the sampler ran on to its end and
  exited with 0, and none of its later rows was kept. With `max_kb` 64 and two files, removing just
  the newer one, stopping the sampler and running it again left a gap that `show` didn't mention.
- It lasts until that file would have been full, which for this config is over an hour (estimated
  from its rows' sizes).

**2. `read_bytes` and `written_bytes` include the service's children.**
- Input: a service that sleeps, runs `dd if=/dev/zero of=/dev/null bs=1M count=1000`, waits for it,
  and sleeps again. Read both metrics every 0.25 s into a history, and run `show --rates`.
- Right answer: `written_bytes` stays at 5, with a rate of 0.000. NOTES.md says "Only the one
  process is measured, without its children", and rule 7 that another process's numbers are never
  shown. `cpu_ms` in the same rows does leave the child out.
- It did: in the row after the child ended, `written_bytes` went from 5 to 1048576005, fresh, with
  `"per_second":4194304000.000,"over_ms":250`. `read_bytes` rose by as much. So a service that runs
  hooks or forks workers shows all that each one ever moved as its own burst, at the moment it ends.

**3. Once the folder has been moved away, a second sampler gets in, and `max_kb` is passed.**
- Input: one service, `interval_seconds` 0.005, `cpu_percent` 50 and `max_kb` 64. Start the sampler,
  run `mv h old` to put the history aside, and start another with the same config. Leave both for
  30 s.
- Right answer: at most 65,536 bytes in `h` (rule 13). README.md says that a sampler exits with 3 if
  another is using the history, as the second does without the `mv`.
- It did: both wrote into the new `h`, said nothing and exited with 0. Its files reached 127,582
  bytes. `show` gave the two runs in alternating blocks, with 15 warnings of damage and exit code 3.

### Gaps for the owner to decide

- **Network traffic can be missing from `read_bytes` and `written_bytes`.** A service that sent and
  received megabytes a second through a socket, by `send` and `recv`, had rates of 0.000 for both.
  That's how Linux counts rchar and wchar, but README.md's "not just the disk's" suggests otherwise,
  and someone looking into a dropped link could take the service for idle.
- **One damaged file makes every `show` and `at` exit with 3 until it's dropped,** even for a moment
  in a later, whole run. I added zeros to the newest file, as a power cut might. A script then can't
  tell new damage from old. NOTES.md has this as a rule.
- **Cutting the newest file between two runs goes unnoticed,** as README.md says. Seven of 20 rows
  were missing from the middle, with exit code 0.
- **After the clock is set back, `at` picks from either run with no warning,** as README.md says. I
  rewrote one run's dates to overlap another's. Moments 25 ms apart gave fresh values from different
  runs. The rates weren't affected.
- A worker that outlives its parent is still taken for the service, and a pid file is believed if
  the name matches. The owner has settled both already.

### Tried, with nothing wrong

- Rates against a separate model, on about 10,000 rows from 14 killed runs, with restarts, reloads,
  pauses and intervals down to 1 ms. All 79,504 agreed. At 60 moments, `at`, `--from`, `--to` and
  `--service` gave the same rates, and without `--rates` the rows were otherwise identical.
- Forty middle files with a bit changed, or cut, doubled or removed. Each gave a warning and exit
  code 3, and no false row or rate.
- Thirty-two random loads for 30 s each, with allowances from 0.05% to 10%, a 1.5 GB process and
  missing services. No old value was fresh, and no `on_time` row hid a stale one. The kernel's count
  was never more than 4 ms past the allowance and overdraft.
- Pid files and folders reached through links, made later, or replaced. One history inside another.
  2,000 services, and running out of open files. The edges of each number in the config, odd names,
  times from year 0 to 9999 with long fractions, a config from a pipe, and a full standard output.

Not tried: denied reads, since the review ran as root, a real power cut or change of the clock, and
the rarer cases that README.md's Limits gives for rates.

## 2027-01-08, a second review, of 949f3da

The code is the same as above, so this looked where that review didn't. It found three more bugs,
all seen with the built program on real processes. Each needs rarer conditions than bugs 1 to 3,
and none loses rows. They're numbered on from those.

### Bugs, worst first

**4. If pids wrap around as a service starts, its worker is measured in its place, with no
warning.**
- Input: `pid_max` is 32768. Fork and reap children until one gets pid 32766. Then start a service
  that forks one worker at once, so that the parent is 32767 and the worker is 300. Both stay alive.
  Monitor it by `process`, with no pid file, and with `rss_kb` due every 0.2 s.
- Right answer: pid 32767. README.md says that "the oldest process with that name is used", and rule
  7 that another process's numbers are never shown. This isn't the limit about a worker that
  outlives its parent.
- It did: every row had the worker's pid and values, in four tries out of four, and nothing was
  logged. By chance, that's about one start in 32,000 of such a service.

**5. While a required service is down, a scan that's longer than the interval makes rows `late` at
every deadline, though the deadlines fit.**
- Input: 2,000 idle processes, so that a scan takes about 25 ms. `cpu_percent` is 10 and
  `interval_seconds` 0.01. Radio is running, has a pid file, and has `rss_kb` due every 0.01 s.
  Another service is down, has no pid file, and has `rss_kb` due every second. Run it for 12 s.
- Right answer: `on_time`, with no warnings. `required_percent` stayed under 6.4 once it had
  started, and over 27 ms was always in hand. README.md says that a missing service "is looked for
  at least once in its shortest deadline", and that one which is "looked for on time, leaves it
  `on_time`". With either service alone, every row is `on_time`.
- It did: two or three rows were `late` each second, and it logged "required readings missed their
  deadlines" and then "on time again" 11 times. Radio's value was fresh in those that I looked at,
  and `checked_age_ms` reached 1020. With `cpu_percent` 20 it still warned 8 times. At an interval
  of 0.05 s, which is longer than the scan, it didn't happen.

**6. A service that exits just as it's being found is reported as `unreadable`.**
- Input: a service in a crash loop, `while :; do ./flap 0.002; done`, where `flap` is a link to
  `sleep`. It has no pid file, and `cpu_ms` due every 0.001 s, which is the interval. `cpu_percent`
  is 100. Run it as root for 60 s.
- Right answer: `not_running`, with no warning about the reading. README.md says that "a service
  that's just not running" gives none.
- It did: a row with no `pid` had `"problem":"unreadable"`, and it logged "service flap: required
  reading cpu_ms is unreadable". It's a narrow race: one row in that run of about 18,000 restarts,
  two in another of 24 s, and nine in 24 s with a pid file. With a restart every 50 ms and an
  interval of 0.01 s, two minutes gave none.

### Gaps for the owner to decide

- **A trigger that keeps firing holds up every other optional reading, in all services.** I gave
  relay.json's measurements 0.1%, with a 1.5 GB radio that kept growing, and added a second service
  with a busy `minor_faults`. In 180 s that was read 41 times, and was often 12 to 21 s old. With
  the trigger taken out it was read 151 times, and was at most 6 s old. `pss_kb` was read 8 times
  and 7. NOTES.md allows it, but the trigger made the history staler for almost no gain.
- **Two names with the same first 15 bytes are one process.** `relay-monitor-eth0` and
  `relay-monitor-eth1` both showed eth0's values as fresh, even after eth1 had been killed. NOTES.md
  has the rule, but README.md doesn't, and the config is accepted with no warning.
- **After `max_kb` is lowered, a small allowance can leave minutes with no rows, and `--for` doesn't
  end that.** I lowered a full history from 8192 to 64, with `cpu_percent` 0.02 and a deadline of
  2 s. `--for 2s` took 140 s. Its one row came at the end, as did its warning. NOTES.md says only
  that the first row may be `late`.
- **A running service whose main thread has ended can be shown as `not_running`,** as NOTES.md says.
  With a worker thread that was replaced every 0.7 s, 14 rows in 100 said so, all `on_time`.
- **A history's file that's a symbolic link is passed over silently.** `show` on a folder of links
  to such files printed nothing and exited with 1, as if there were no history.

### Tried, with nothing wrong

- Denied reads, by dropping the sampler's capabilities: of /proc files, pid files, and a history's
  files and folder, before and during a run. The problems, warnings and exit codes were right. A
  counter that was denied on and off had the rates of the ticket's case 4, in all 140 rows.
- Whether work gets done, in 96 random loads of 30 s with restarts, triggers and 250 other
  processes. Where the deadlines took under four fifths of the allowance, no load had more than one
  row behind schedule in its second half. Two were slow to find a service that had no deadline,
  which fits the tenth for looks.
- Closed standard streams, a full standard error, a stalled pipe that doesn't block, a limit on a
  file's size, and running out of open files while keeping a history. A name that isn't UTF-8 in the
  history's folder. Links to pid files that were pointed elsewhere during a run.
- Options in other orders, misspelled and repeated keys, a kernel thread, and the sampler as its own
  service.
- Two minutes at 1 ms a round: the sampler stayed at 2.9 MB, and its history within `max_kb`. On
  those 109,000 rows, `show --rates` took 1.7 s and `at --rates` 0.3 s.

Not tried: a real power cut, change of the clock or full disk, a read that blocks in the kernel, and
a /proc that hides other users' processes.
