# Reviews

## 2027-01-08, of c950626

Three bugs, all seen with the built program on real processes. None is in the working out of rates.

### Bugs, worst first

**1. If the newest file is removed or replaced while the sampler runs, later rows are lost with no
warning.**
- Input: one service with `cpu_ms` due every second, `interval_seconds` 1, and
  `"history": {"folder": "h", "max_kb": 8192}`. Run it with `--for 10s`. After 2.5 s, put a copy in
  the newest file's place: `cp h/frugal-00000000000000.rows t; mv t h/frugal-00000000000000.rows`.
  When it ends, run it again with `--for 2s`, and then run `show h`.
- Right answer: all 12 rows, or else a warning. Rule 14 excuses only rows that were removed "while
  no sampler was running", and README.md promises exit code 3 if the history can't be written.
- It did: both runs exited with 0 and said nothing. `show` gave rows 0 to 2 of the first run and
  both of the second, with no warning and exit code 0. Seven rows between them were gone.
- Clearing the history does the same. After `rm h/*` or `rm -r h`, the sampler ran on to its end and
  exited with 0, and none of its later rows was kept. With `max_kb` 64 and two files, removing just
  the newer one, stopping the sampler and running it again left a gap that `show` didn't mention.
- It lasts until that file would have been full, which for this config is over an hour (estimated
  from its rows' sizes).

**2. `read_bytes` and `written_bytes` include the service's children.**
- Input: a service that sleeps, runs `dd if=/dev/zero of=/dev/null bs=1M count=1000`, waits for it,
  and sleeps again. Read both metrics every 0.25 s into a history, and run `show --rates`.
- Right answer: `written_bytes` stays at 5, with a rate of 0.000. NOTES.md says "Only the one
  process is measured, without its children", and rule 7 that another process's numbers are never
  shown. `cpu_ms` in the same rows does leave the child out.
- It did: in the row after the child ended, `written_bytes` went from 5 to 1048576005, fresh, with
  `"per_second":4194304000.000,"over_ms":250`. `read_bytes` rose by as much. So a service that runs
  hooks or forks workers shows all that each one ever moved as its own burst, at the moment it ends.

**3. Once the folder has been moved away, a second sampler gets in, and `max_kb` is passed.**
- Input: one service, `interval_seconds` 0.005, `cpu_percent` 50 and `max_kb` 64. Start the sampler,
  run `mv h old` to put the history aside, and start another with the same config. Leave both for
  30 s.
- Right answer: at most 65,536 bytes in `h` (rule 13). README.md says that a sampler exits with 3 if
  another is using the history, as the second does without the `mv`.
- It did: both wrote into the new `h`, said nothing and exited with 0. Its files reached 127,582
  bytes. `show` gave the two runs in alternating blocks, with 15 warnings of damage and exit code 3.

### Gaps for the owner to decide

- **Network traffic can be missing from `read_bytes` and `written_bytes`.** A service that sent and
  received megabytes a second through a socket, by `send` and `recv`, had rates of 0.000 for both.
  That's how Linux counts rchar and wchar, but README.md's "not just the disk's" suggests otherwise,
  and someone looking into a dropped link could take the service for idle.
- **One damaged file makes every `show` and `at` exit with 3 until it's dropped,** even for a moment
  in a later, whole run. I added zeros to the newest file, as a power cut might. A script then can't
  tell new damage from old. NOTES.md has this as a rule.
- **Cutting the newest file between two runs goes unnoticed,** as README.md says. Seven of 20 rows
  were missing from the middle, with exit code 0.
- **After the clock is set back, `at` picks from either run with no warning,** as README.md says. I
  rewrote one run's dates to overlap another's. Moments 25 ms apart gave fresh values from different
  runs. The rates weren't affected.
- A worker that outlives its parent is still taken for the service, and a pid file is believed if
  the name matches. The owner has settled both already.

### Tried, with nothing wrong

- Rates against a separate model, on about 10,000 rows from 14 killed runs, with restarts, reloads,
  pauses and intervals down to 1 ms. All 79,504 agreed. At 60 moments, `at`, `--from`, `--to` and
  `--service` gave the same rates, and without `--rates` the rows were otherwise identical.
- Forty middle files with a bit changed, or cut, doubled or removed. Each gave a warning and exit
  code 3, and no false row or rate.
- Thirty-two random loads for 30 s each, with allowances from 0.05% to 10%, a 1.5 GB process and
  missing services. No old value was fresh, and no `on_time` row hid a stale one. The kernel's count
  was never more than 4 ms past the allowance and overdraft.
- Pid files and folders reached through links, made later, or replaced. One history inside another.
  2,000 services, and running out of open files. The edges of each number in the config, odd names,
  times from year 0 to 9999 with long fractions, a config from a pipe, and a full standard output.

Not tried: denied reads, since the review ran as root, a real power cut or change of the clock, and
the rarer cases that README.md's Limits gives for rates.
