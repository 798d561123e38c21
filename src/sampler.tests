// These run the sampler on a simulated relay. The share is 1% and the interval is a second, so each
// round earns 10ms, and the overdraft is 100ms.
import ./config { Percent, ServiceConfig, Trigger, Wanted }
import ./fake_relay { FakeProcess, FakeRelay, LoggedRead }
import ./metrics { Metric, ProcFile }
import ./rows { FileRow }
import ./runs { Run, start, stop, watch }

with Meter, Processes = FakeRelay {}

fn required(metric: Metric, deadline: Duration) -> Wanted {
  Wanted { metric, deadline_seconds: deadline }
}

fn optional(metric: Metric) -> Wanted { Wanted { metric } }

const triggered_pss = Wanted { metric: :pss_kb, trigger: Trigger { metric: :rss_kb, change: 100 } }

// The second in which each read of a file began.
fn read_times(service: Str, file: ProcFile) -> List<Int> {
  Processes.log
    .filter(entry => entry.service == service and entry.file == file)
    .map(entry => entry.at.seconds())
}

test "measurements from one file share one read" {
  var run = Run(1, [
    watch("radio", [required(:rss_kb, 1s), required(:swap_kb, 1s), required(:virtual_kb, 2s)]),
  ])
  rows = run.rows_until(3s)
  expect Processes.log.size == 3
  expect rows.all(row => row.services[0].values.count(entry => entry.fresh) == 3)
  expect rows[2].services[0].files == [FileRow { file: :status, reads: 3, cost_us: 100 }]
}

test "required readings that nearly fill the allowance borrow, and meet every deadline" {
  Processes.costs = Map.of_pairs([(ProcFile.status, 3ms), (ProcFile.smaps_rollup, 33ms)])
  var run = Run(1, [watch("radio", [required(:rss_kb, 1s), required(:pss_kb, 5s)])])
  rows = run.rows_until(100s)
  expect rows.size == 100 and rows[0].balance_us < 0
  expect rows.all(row => row.services[0].values.all(entry => entry.fresh))
  expect read_times("radio", :smaps_rollup).size == 20
}

test "first reads that could wait don't cost another service its deadline" {
  Processes.costs[:smaps_rollup] = each(30ms, 80ms)
  distant = List.filled_by(10, i => watch("s{i}", [required(:pss_kb, 2m)]))
  var run = Run(1, [watch("radio", [required(:rss_kb, 1s)])] + distant)
  rows = run.rows_until(300s)
  expect rows.size == 300 and rows.all(row => row.schedule == :on_time)
  for service in distant { expect read_times(service.name, :smaps_rollup)[0] < 120 }
}

test "services that all restart together don't cost another its deadline" {
  Processes.costs[:smaps_rollup] = 30ms
  distant = List.filled_by(10, i => watch("s{i}", [required(:pss_kb, 2m), required(:rss_kb, 5s)]))
  var run = Run(1, [watch("radio", [required(:rss_kb, 1s)])] + distant)
  for pid in 8..12 {
    expect run.rows_until(Meter.time + each(7s, 100s)).all(row => row.schedule == :on_time)
    for service in distant { start(service.name, pid) }
  }
}

test "required readings that don't fit take turns, and stay within the allowance" {
  Processes.costs[:status] = 20ms
  names = ["a", "b", "c"]
  var run = Run(1, names.map(name => watch(name, [required(:rss_kb, 1s)])))
  rows = run.rows_until(600s)
  expect Meter.used <= 6s + 100ms + 21ms
  for name in names { expect 100 <= read_times(name, :status).size <= 102 }
  expect rows.last_items(100).all(row => row.services.count(shown => shown.values[0].fresh) == 1)
}

test "if waking up costs more than a round earns, rounds are skipped and reading goes on" {
  var run = Run(1, [watch("radio", [required(:rss_kb, 1s)])])
  run.overhead = 50ms
  rows = run.rows_until(600s)
  expect 115 <= rows.size <= 122 and Meter.used <= 6s + 100ms
  expect rows.all(row => row.services[0].values[0].fresh)
}

test "a service that restarts is found again" {
  var run = Run(1, [watch("radio", [required(:rss_kb, 1s)])])
  run.until(2s)
  stop("radio")
  for row in run.rows_until(5s) {
    entry = row.services[0].values[0]
    expect row.services[0].pid is none and entry.problem == :not_running and not entry.fresh
  }

  Processes.running["radio"] = FakeProcess { pid: 8, level: 5 }
  radio = run.rows_until(6s)[0].services[0]
  expect radio.pid == 8 and radio.values[0].value == 5 and radio.values[0].fresh
}

test "once a service is seen to have exited, its other queued reads are dropped" {
  deadline: Duration? = each(none, some(1s))
  var run = Run(1, [
    watch("radio", [
      Wanted { metric: :rss_kb, deadline_seconds: deadline },
      Wanted { metric: :threads, deadline_seconds: deadline },
    ]),
  ])
  run.until(2s)
  Processes.log.clear()
  stop("radio")
  run.until(4s)
  expect Processes.log.size == 1
}

test "looking for an optional service that's down takes a tenth of the allowance" {
  Processes.scan_cost = 30ms
  Processes.running["down"] = FakeProcess { is_running: false }
  var run = Run(1, [watch("down", [optional(:rss_kb)]), watch("up", [required(:rss_kb, 1s)])])
  run.until(300s)
  expect Processes.looks.size == 10 and read_times("up", :status).size == 300
}

test "with allowance to spare, every file is read once each round" {
  var run = Run(1, [watch("radio", [required(:rss_kb, 10s), optional(:pss_kb)])])
  run.until(5s)
  expect read_times("radio", :status) == [0, 1, 2, 3, 4]
  expect read_times("radio", :smaps_rollup) == [1, 2, 3, 4]  // Nothing has been earned at 0.
}

test "an overspend is repaid before optional reads resume, while required ones go on" {
  var run = Run(1, [watch("radio", [required(:rss_kb, 1s), optional(:pss_kb)])])
  Processes.costs[:smaps_rollup] = 60ms
  rows = run.rows_until(20s)
  expect rows[6].balance_us < 0 and rows[7].balance_us > 0
  expect read_times("radio", :smaps_rollup) == [1, 13, 19]  // The second is saved up for first.
  expect read_times("radio", :status).size == 20
}

test "a file that has grown expensive overshoots once, and is saved up for after that" {
  pss = each(optional(:pss_kb), Wanted { ..triggered_pss, deadline_seconds: 100s })
  var run = Run(1, [watch("radio", [required(:rss_kb, 1s), pss])])
  run.until(10s)
  Processes.costs[:smaps_rollup] = 300ms
  rows = run.rows_until(600s)
  expect rows.count(row => row.balance_us < -100_000) == 1
  expect rows.count(row => row.schedule == :late) == 1
  expect read_times("radio", :smaps_rollup).count(at => at >= 10) >= 5
}

test "optional reads leave enough in hand for a round of the required ones" {
  Processes.costs = Map.of_pairs([(ProcFile.status, 30ms), (ProcFile.fd, 10ms)])
  Processes.running["busy"] = FakeProcess { growth: 1000 }
  var run =
    Run(1, [watch("radio", [required(:rss_kb, 10s)]), watch("busy", [optional(:open_files)])])
  rows = run.rows_until(100s)
  expect read_times("busy", :fd).size >= 50
  expect rows[10..].all(row => row.balance_us >= 0)
}

test "a value that moves 16 times as fast is read about 4 times as often" {
  Processes.costs[:status] = 40ms
  Processes.running["fast"] = FakeProcess { growth: 1600 }
  Processes.running["slow"] = FakeProcess { growth: 100 }
  var run = Run(1, ["slow", "fast"].map(name => watch(name, [optional(:rss_kb)])))
  run.until(1000s)
  slow_reads = read_times("slow", :status).size
  expect slow_reads * 3 <= read_times("fast", :status).size <= slow_reads * 5
  expect 9.9s <= Meter.used <= 10s
}

// Taking turns would read each file every 17s, so their average ages would add up to 17s. The best
// possible is every 5s and every 20s, which makes 12.5s.
test "a cheap file is read more often than an expensive one, which keeps ages low" {
  Processes.costs = Map.of_pairs([(ProcFile.status, 10ms), (ProcFile.smaps_rollup, 160ms)])
  Processes.running["radio"] = FakeProcess { growth: 1000 }
  var run = Run(1, [watch("radio", [optional(:rss_kb), optional(:pss_kb)])])
  rows = run.rows_until(1000s)
  expect read_times("radio", :smaps_rollup).size * 3 <= read_times("radio", :status).size
  ages =
    rows.last_items(900).flat_map(row => row.services[0].values.filter_map(entry => entry.age_ms))
  expect ages.size == 1800 and ages.sum() / 900 <= 14_500
}

test "a quiet value that starts to move is noticed, and takes over the allowance" {
  Processes.costs[:status] = 10ms
  Processes.running["first"] = FakeProcess { growth: 1_000_000 }
  var run = Run(1, ["first", "second"].map(name => watch(name, [optional(:rss_kb)])))
  run.until(300s)
  expect read_times("second", :status).size <= 30

  Processes.running["first"] = FakeProcess { level: 300_000_000 }
  Processes.running["second"] = FakeProcess { growth: 1_000_000 }
  run.until(330s)
  Processes.log.clear()
  run.until(430s)
  expect read_times("second", :status).size >= 70
}

test "optional reads leave time for the next round, even with a whole processor" {
  Processes.costs[:smaps_rollup] = 100ms
  services = List.filled_by(30, i => watch("s{i}", [required(:rss_kb, 1s), optional(:pss_kb)]))
  var run = Run(100, services)
  rows = run.rows_until(20s)
  expect rows.size == 20
  expect rows.all(row => row.services.all(shown => shown.values[0].fresh))
}

test "reads that come due together are spread out, if they'd hold up the next round" {
  pss = Wanted { ..triggered_pss, deadline_seconds: 30s }
  crowd = List.filled_by(40, i => watch("s{i}", [optional(:rss_kb), pss]))
  var run = Run(20, crowd + [watch("radio", [required(:threads, 1s)])])

  run.until(5s)
  Processes.costs[:smaps_rollup] = 60ms
  run.until(40s)  // It learns the new cost when they first come due.
  rows = run.rows_until(200s)
  expect rows.size == 160 and rows.all(row => row.schedule == :on_time)
}

test "an expensive file is read in the round when its trigger has moved enough, up or down" {
  cheap = each(required(:rss_kb, 1s), optional(:rss_kb))
  var run = Run(1, [watch("radio", [cheap, triggered_pss])])
  for step, level in [1000, 1060, 1099, 1100, 1100, 1000] {
    Processes.running["radio"] = FakeProcess { level }
    run.until((step + 1) * 10s)
  }

  expect read_times("radio", :smaps_rollup) == [1, 30, 50]
}

test "a deadline still holds when the trigger never fires" {
  pss = Wanted { ..triggered_pss, deadline_seconds: 10s }
  var run = Run(1, [watch("radio", [required(:rss_kb, 1s), pss])])
  run.until(30s)
  expect read_times("radio", :smaps_rollup) == [0, 10, 20]
}

test "a triggered read that fails is tried again" {
  var run = Run(1, [watch("radio", [required(:rss_kb, 1s), triggered_pss])])
  Processes.denied = [:smaps_rollup]
  expect run.rows_until(3s)[2].services[0].values[1].problem == :denied
  Processes.denied = []
  run.until(10s)
  expect read_times("radio", :smaps_rollup) == [1, 2, 3]
}

// The optional reads of "busy" could use the whole allowance by themselves.
fn run_with_busy_neighbor() -> Run {
  Processes.costs = Map.of_pairs([(ProcFile.fd, 10ms), (ProcFile.smaps_rollup, 30ms)])
  Processes.running["busy"] = FakeProcess { growth: 1000 }
  Run(1, [
    watch("radio", [required(:rss_kb, 1s), triggered_pss]),
    watch("busy", [optional(:open_files)]),
  ])
}

test "a triggered read goes ahead of other optional ones, once it's paid for" {
  var run = run_with_busy_neighbor()
  run.until(10s)
  Processes.log.clear()
  Processes.running["radio"] = FakeProcess { level: 100 }
  run.until(14s)
  expect read_times("radio", :smaps_rollup).size == 1
  expect Processes.log.first_where(entry => entry.file != :status)?.file == :smaps_rollup
}

test "a trigger that always fires leaves half of what's spare to the others" {
  var run = run_with_busy_neighbor()
  Processes.running["radio"] = FakeProcess { growth: 100 }
  run.until(600s)
  expect 90 <= read_times("radio", :smaps_rollup).size <= 100
  expect 280 <= read_times("busy", :fd).size <= 300
}

test "deadlines that don't fit are reported before the first is missed, until they fit again" {
  Processes.costs[:status] = 30ms
  var run = Run(1, [watch("radio", [required(:rss_kb, 2s)])])
  rows = run.rows_until(60s)
  expect rows.all(row => row.schedule == :over_budget)
  expect rows[1].required_percent == 1.52 and rows[1].services[0].values[0].fresh

  Processes.costs[:status] = 1ms
  expect run.rows_until(120s).last()?.schedule == :on_time
}

test "a debt that will break a deadline is reported before the pause" {
  Processes.costs[:smaps_rollup] = 300ms
  var run = Run(1, [watch("radio", [required(:rss_kb, 5s), optional(:pss_kb)])])
  rows = run.rows_until(23s)
  expect rows.map(row => row.elapsed_ms / 1000) == [0, 1, 21, 22]
  expect rows.map(row => row.schedule) == [:on_time, :over_budget, :late, :on_time]
}

test "a start that uses up the overdraft is reported" {
  Meter.work(200ms)
  var run = Run(1, [watch("radio", [required(:rss_kb, 5s)])])
  row = run.sampler.run_round()
  expect row.schedule == :over_budget and row.services[0].values[0].problem == :not_read_yet
}

test "work before the first round goes on only while half of the overdraft is left" {
  var run = Run(0.5, [watch("radio", [optional(:rss_kb)])])
  Meter.work(20ms)
  expect run.sampler.time_to_carry_on() == Meter.time
  for _ in 0..100 {
    Meter.work(10ms)
    Meter.time = run.sampler.time_to_carry_on()
    expect Meter.used - Meter.time / 200 == 25ms
  }
}

test "after the machine is suspended, the missed deadlines are reported" {
  var run = Run(1, [watch("radio", [required(:rss_kb, 1s), triggered_pss])])
  run.until(3s)
  Meter.time += 1h
  row = run.sampler.run_round()
  expect row.schedule == :late and row.balance_us < 30_000
  expect row.services[0].values[1].age_ms == 3_602_000 and not row.services[0].values[1].fresh
}

test "a read that's held up past its deadline, within a round, is reported" {
  var run = Run(1, [watch("radio", [required(:threads, 10s), required(:pss_kb, 10s)])])
  run.until(1s)
  Meter.time = 10s
  Processes.stalls[:stat] = 3s
  rows = run.rows_until(15s)
  expect read_times("radio", :smaps_rollup)[..2] == [0, 13]
  expect rows.map(row => row.schedule) == [:late, :on_time]
}

test "a round that ends after the next one's deadline is late itself" {
  var run = Run(1, [watch("radio", [required(:rss_kb, 1s)])])
  run.until(3s)
  Processes.stalls[:status] = 1s
  row = run.sampler.run_round()
  expect row.schedule == :late and not row.services[0].values[0].fresh
}

// The tests below generate the load, and judge the sampler by the relay's own log of reads.

type Tenths = Int where 10 <= it <= 80
type CostIn100us = Int where 1 <= it <= 80

// The two services of a generated run both have all of these.
data Load { metric: Metric, deadline: Tenths?, cost: CostIn100us }

type Event = pass | reprice(ProcFile, u8) | set_level(u8) | deny(ProcFile) | suspend(Tenths)

const both = ["a", "b"]

fn run_under(loads: [Load]) -> Run {
  var measurements: List<Wanted> = [optional(:rss_kb), triggered_pss]
  for load in loads {
    if measurements.any(wanted => wanted.metric == load.metric) { continue }
    measurements.push(Wanted {
      metric: load.metric,
      deadline_seconds: load.deadline.map(tenths => tenths * 100ms),
    })

    Processes.costs[load.metric.file] = load.cost * 100us
  }

  Processes.running["b"] = FakeProcess { growth: 40 }
  Run(1, both.map(name => watch(name, measurements)))
}

// Whether some value from this file would pass its deadline if the read waited another second.
fn was_required(entry: LoggedRead, earlier: [LoggedRead], measurements: [Wanted]) -> Bool {
  previous =
    earlier.last_where(other => other.service == entry.service and other.file == entry.file)
  measurements.any(wanted => {
    deadline = wanted.deadline_seconds else return false
    if wanted.metric.file != entry.file { return false }
    last = previous else return true
    (entry.at.seconds() + 1 - last.at.seconds()) * 1s > deadline
  })
}

fn check_reads(log: [LoggedRead], round_start: Size, measurements: [Wanted]) {
  var has_read_optional = false
  for position in round_start..log.size {
    entry = log[position]
    expect not log[round_start..position].any(
      other => other.service == entry.service and other.file == entry.file
    )
    if was_required(entry, log[..position], measurements) {
      expect not has_read_optional and entry.cpu_used < entry.at / 100 + 100ms
    } else {
      expect entry.cpu_used <= entry.at / 100
      has_read_optional = true
    }
  }
}

fn check_row(row: Row, log: [LoggedRead], measurements: [Wanted]) {
  for shown in row.services {
    for index, entry in shown.values {
      last = log.last_where(
        other => other.service == shown.name and other.file == entry.metric.file and other.succeeded
      ) else {
        expect entry.value is none and not entry.fresh
        continue
      }

      age = Meter.time - last.at
      expect entry.age_ms == age.round_up(1ms).ms()
      expect entry.value == if entry.metric is :cpu_ms { last.value * 10 } else { last.value }
      deadline = measurements[index].deadline_seconds
      if age > (deadline else 1s) {
        expect not entry.fresh
        expect deadline is none or entry.problem is not none or row.schedule != :on_time
      }
    }
  }
}

test "the rules hold under any load, whatever happens" (loads: [Load; 6], events: [Event; 12]) {
  var run = run_under(loads)
  measurements = run.sampler.services[0].config.measurements
  for event in events {
    match event {
      :pass => {}
      :reprice(file, cost) => Processes.costs[file] = Int(cost) * 300us
      :set_level(level) => Processes.running["a"] = FakeProcess { level }
      :deny(file) => Processes.denied = [file]
      :suspend(tenths) => Meter.time += tenths / 10 * 1s
    }

    for _ in 0..3 {
      round_start = Processes.log.size
      row = run.sampler.run_round()
      log = Processes.log
      check_reads(log, round_start, measurements)
      check_row(row, log, measurements)
      Meter.work(200us)
      Meter.time = run.sampler.next_start()
    }
  }
}

test "required readings that fit meet every deadline, whatever else is wanted" (loads: [Load; 4]) {
  var run = run_under(loads)
  measurements = run.sampler.services[0].config.measurements
  var each_second = 200us
  for file in ProcFile.all {
    sharing = measurements.filter(wanted => wanted.metric.file == file)
    deadline = sharing.filter_map(wanted => wanted.deadline_seconds).min() else continue
    each_second += (Processes.costs.get(file) else 100us) * both.size / deadline.seconds() + 1us
  }

  rows = run.rows_until(60s)
  if each_second <= 10ms {
    for row in rows {
      expect row.schedule == :on_time
      for index, wanted in measurements {
        deadline = wanted.deadline_seconds else continue
        can_wait = row.elapsed_ms / 1000 + 1 < deadline.seconds()
        for shown in row.services {
          entry = shown.values[index]
          expect entry.fresh or can_wait and entry.problem == :not_read_yet
        }
      }
    }
  } else if each_second > 10ms + 5us {  // Each of the five files was rounded up.
    timed = rows.find_where(row => has_read_all_required(row, measurements)) else rows.size
    longest = measurements.filter_map(wanted => wanted.deadline_seconds).max() else 1s
    expect rows[timed.clamp(1, longest.seconds())..].all(row => row.schedule == :over_budget)
  }
}

fn has_read_all_required(row: Row, measurements: [Wanted]) -> Bool {
  every index, wanted in measurements {
    wanted.deadline_seconds is none
      or row.services.all(shown => shown.values[index].value is not none)
  }
}

type GroupSize = Int where 1 <= it <= 8
type Seconds = Int where 1 <= it <= 60
type Millis = Int where 1 <= it <= 40  // A first read can't be foreseen, so it's within 4 rounds.

// Services that are alike. Their pss is never triggered, so it's read just for its deadline.
data Group { size: GroupSize, has_pss: Bool, deadline: Seconds, has_pid_file: Bool }

// Takes as many of the services as need at most `spare` in each second.
fn services_that_fit(groups: [Group], spare: Duration) -> List<ServiceConfig> {
  var services = List<ServiceConfig>(), left = spare
  for group in groups {
    deadline = group.deadline * 1s
    file: ProcFile = if group.has_pss { :smaps_rollup } else { :fd }
    look = if group.has_pid_file { 100us } else { 0s }
    need =
      ((Processes.costs.get(file) else panic("the test sets it")) + look) / group.deadline + 1us
    for _ in 0..min(group.size, left / need) {
      var service = watch("s{services.size}", [required(:open_files, deadline)])
      if group.has_pss {
        service.measurements = [
          Wanted { ..triggered_pss, deadline_seconds: deadline },
          optional(:rss_kb),
        ]
      }

      if group.has_pid_file { service.pid_file = "/run/{service.name}.pid" }
      services.push(service)
      left -= need
    }
  }

  services
}

// Whether this second lies between a missed look at the pid file and the look that made up for it.
fn is_recheck_overdue(service: ServiceConfig, second: Int) -> Bool {
  if service.pid_file is none { return false }
  deadline = service.measurements[0].deadline_seconds else panic("it's required")
  looks = Processes.looks.filter(look => look.services.has(service.name))
  seconds = looks.map(look => look.at.seconds()) + [Int.max_value()]
  any i in 1..seconds.size {
    due = seconds[i - 1] + deadline.seconds()
    due < seconds[i] and due <= second <= seconds[i]
  }
}

// Runs beside a service that has to be read each second. Every round has to take place, and show
// each required value fresh once it has had a deadline's time.
fn check_deadlines_are_met(
  cpu_percent: Percent,
  services: [ServiceConfig],
  may_miss_rechecks: Bool = false,
) {
  all = services + [watch("radio", [required(:threads, 1s)])]
  var run = Run(cpu_percent, all)
  rows = run.rows_until(130s)
  expect rows.size == 130
  for second, row in rows {
    expect row.schedule == :on_time
      or may_miss_rechecks
        and row.schedule == :late
        and services.any(service => is_recheck_overdue(service, second))
  }

  for index, service in all {
    deadline = service.measurements[0].deadline_seconds else panic("it's required")
    expect rows[deadline.seconds() - 1..].all(row => row.services[index].values[0].fresh)
  }
}

test "deadlines that fit are met from the start, however many first reads there are" (
  groups: [Group; 4],
  pss_cost: Millis,
  fd_cost: Millis,
) {
  Processes.costs[:smaps_rollup] = pss_cost * 1ms
  Processes.costs[:fd] = fd_cost * 1ms

  // While a nearly full load starts up, rechecks may have to give way to the reads.
  (spare, may_miss_rechecks) = each((9.6ms, true), (7ms, false))
  check_deadlines_are_met(1, services_that_fit(groups, spare), may_miss_rechecks)
}

test "rechecks give way to first reads that turn out to need the whole overdraft" {
  Processes.costs = Map.of_pairs([(ProcFile.fd, 22ms), (ProcFile.smaps_rollup, 12ms)])
  groups = [
    Group { size: 8, has_pss: false, deadline: 28, has_pid_file: true },
    Group { size: 7, has_pss: true, deadline: 30, has_pid_file: false },
    Group { size: 1, has_pss: true, deadline: 28, has_pid_file: false },
  ]
  check_deadlines_are_met(1, services_that_fit(groups, spare: 9.6ms), may_miss_rechecks: true)
}

test "early first reads leave room for rechecks, under a load that only just fits" {
  Processes.costs[:fd] = 25ms
  groups = [
    Group { size: 8, has_pss: false, deadline: 27, has_pid_file: true },
    Group { size: 1, has_pss: false, deadline: 12, has_pid_file: false },
  ]
  check_deadlines_are_met(1, services_that_fit(groups, spare: 9.6ms))
}

type ShortDeadline = Int where 2 <= it <= 20
type CostIn10ms = Int where 10 <= it <= 40

// Here it's time that runs short, since the reads add up to several intervals. Moving a read costs
// extra, so they need at most half of the allowance.
test "deadlines that fit are met, however they fall together" (
  crowds: [(GroupSize, ShortDeadline); 4],
  cost: CostIn10ms,
) {
  Processes.costs[:smaps_rollup] = cost * 10ms
  groups =
    crowds.map(((size, deadline)) => Group { size, deadline, has_pss: true, has_pid_file: false })
  check_deadlines_are_met(40, services_that_fit(groups, spare: 200ms))
}

type Copies = Int where 1 <= it <= 3
type HighCostIn10ms = Int where 0 <= it <= 40  // up to four overdrafts

// The cost is no surprise if the service's last read of that file cost as much. For its first, any
// other service's will do.
fn was_foreseeable(entry: LoggedRead, earlier: [LoggedRead]) -> Bool {
  match earlier.last_where(other => other.service == entry.service) {
    some(previous) => entry.cost <= previous.cost
    none => earlier.any(other => entry.cost <= other.cost)
  }
}

test "only a surprise takes an optional read past the share" (
  copies: Copies,
  costs: [HighCostIn10ms; 4],
) {
  services = List.filled_by(copies, i => watch("s{i}", [optional(:pss_kb)]))
  var run = Run(1, services + [watch("radio", [required(:rss_kb, 1s)])])
  for step, cost in costs {
    Processes.costs[:smaps_rollup] = cost * 10ms + 100us
    run.until((step + 1) * 100s)
  }

  log = Processes.log.filter(entry => entry.file == :smaps_rollup)
  expect log.any(entry => entry.at >= 300s)
  for position, entry in log {
    if entry.cpu_used + entry.cost > entry.at / 100 {
      expect not was_foreseeable(entry, log[..position])
    }
  }
}

// The read of `file` blocks for a while, in a round that starts late by `skipped`.
data Stall { skipped: Tenths, file: ProcFile, length: Tenths }

// Whether a file with a deadline has gone unread for longer than that, counting in whole seconds.
fn has_gap(service: ServiceConfig, file: ProcFile, since: Duration) -> Bool {
  sharing = service.measurements.filter(wanted => wanted.metric.file == file)
  deadline = sharing.filter_map(wanted => wanted.deadline_seconds).min() else return false
  seconds = read_times(service.name, file) + [Meter.time.seconds() + 1]
  any i in 1..seconds.size {
    seconds[i] >= since.seconds() and (seconds[i] - seconds[i - 1]) * 1s > deadline
  }
}

test "a row is on time only if no read has been missed since the last one" (
  loads: [Load; 4],
  stalls: [Stall; 8],
) {
  var run = run_under(loads)
  services = run.sampler.services.map(service => service.config)
  run.until(3s)
  for stall in stalls {
    Meter.time += (stall.skipped - 10) * 100ms
    Processes.stalls[stall.file] = (stall.length - 10) * 100ms
    began = Meter.time
    if run.sampler.run_round().schedule == :on_time {
      for service in services {
        for file in ProcFile.all { expect not has_gap(service, file, began) }
      }
    }

    Meter.time = run.sampler.next_start()
  }
}
