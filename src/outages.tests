// These run the sampler while services stop and start. The interval is a second. Unless a test says
// otherwise, a scan costs 4ms, a read or a look by pid file 100us, and the rest of a round 200us.
import ./config { Percent, ServiceConfig, Wanted }
import ./fake_relay { FakeProcess, FakeRelay }
import ./meter { Meter }
import ./processes { Processes }
import ./rows { ServiceRow }
import ./runs { Run, by_name, by_pid_file, is_back, look_times, start, stop }

with Meter, Processes = FakeRelay { scan_cost: 4ms }

// Radio stops at 10s, and is back at 17s with pid 8.
fn Run.restart_radio(edit self) {
  @until(10s)
  stop("radio")
  @until(17s)
  start("radio", 8)
  @until(100s)
}

test "a required service is read within a deadline of coming back" {
  var run = Run(0.5, [by_name("radio", 5s)])
  run.restart_radio()
  expect run.rows_from(22s).all(row => is_back(row.services[0]))
  expect run.rows.all(row => row.schedule == :on_time) and run.log.is_empty()
}

test "looks that don't fit are reported, and go on as the allowance permits" {
  var run = Run(0.05, [by_name("radio", 5s)])
  run.restart_radio()
  missing = run.rows.filter(row => row.services[0].pid is none)
  expect missing[0].elapsed_ms / 1000 == 10
  expect missing.all(row => row.required_percent >= 0.08 and row.schedule == :over_budget)
  expect run.rows_from(40s).all(row => is_back(row.services[0]))
  expect run.rows_from(41s).all(row => row.schedule == :on_time)
  expect run.log == [
    "deadlines don't fit the allowance: they need 0.1000% of a processor, and have 0.0500%",
    "required readings are on time again",
  ]
}

test "a service with a pid file doesn't wait for another's turn" {
  stop("vpn")
  var run = Run(0.05, [by_pid_file("radio", 5s), by_name("vpn", none)])
  run.restart_radio()
  expect run.rows_from(22s).all(row => is_back(row.services[0]))
}

test "a service that's down, and is looked for on time, leaves the schedule on time" {
  stop("vpn")
  var run = Run(0.5, [by_name("vpn", 5s)])
  run.until(60s)
  expect look_times("vpn") == List.filled_by(12, i => i * 5s)
  expect run.rows.size == 60 and run.log.is_empty()
  for row in run.rows {
    expect row.schedule == :on_time and row.services[0].values[0].problem == :not_running
    expect row.services[0].checked_age_ms is some(age) and age <= 5000
  }
}

test "looks give way to the deadlines of a service that's running" {
  stop("vpn")
  var run = Run(0.05, [by_name("dns", 5s), by_name("vpn", 5s)])
  run.until(300s)
  expect run.rows.size == 300 and run.rows.all(row => row.services[0].values[0].fresh)
  expect run.rows[1..].all(row => row.schedule == :over_budget)
  expect look_times("vpn").any(at => at >= 200s)
}

// The services that were read or looked for in one second, in order.
fn work_in(second: Int) -> List<Text> {
  reads = Processes.log.map(entry => (entry.at, "read {entry.service}"))
  looks = Processes.looks.map(look => (look.at, "look for {look.services[0]}"))
  (reads + looks).filter(work => work.0.seconds() == second).sorted().map(work => work.1)
}

test "a round takes due reads, then looks, reading what they find, and then optional reads" {
  for name in ["ntp", "radio", "vpn"] { stop(name) }
  var run = Run(50, [
    by_pid_file("web", none),
    by_name("vpn", 1s),
    by_pid_file("ntp", none),
    by_pid_file("radio", 1s),
    by_pid_file("dns", 1s),
  ])
  run.until(3s)
  start("radio", 8)
  start("vpn", 9)
  run.until(4s)
  expect work_in(3).join(", ")
    == "read dns, look for radio, look for dns, read radio, "
      + "look for web, look for ntp, look for vpn, read vpn, read web"
}

test "a slow optional read doesn't make a required look late" {
  stop("vpn")
  var run = Run(0.5, [by_pid_file("web", none), by_name("vpn", 5s)])
  run.until(5s)
  Processes.stalls[:status] = 2s
  run.until(9s)
  expect look_times("vpn") == [100us, 5s + 100us] and run.rows.all(row => row.schedule == :on_time)
}

test "looks for a service with only optional measurements keep to a tenth of the allowance" {
  stop("vpn")
  var run = Run(0.05, [by_name("vpn", none)])
  run.until(300s)
  times = look_times("vpn")
  expect times.size == 4
  for i in 1..times.size { expect times[i] - times[i - 1] >= 80s }
  expect run.rows[30].services[0].checked_age_ms == 30_000
  expect run.rows.all(row => row.schedule == :on_time)
}

test "a service that's replaced between two reads is still read within its deadline" {
  var run = Run(0.05, [by_pid_file("radio", 5s), by_name("dns", none)])
  run.until(6s)
  start("radio", 8)
  run.until(20s)
  expect run.rows_from(11s).all(row => is_back(row.services[0]))
  expect run.rows.all(row => row.schedule == :on_time)
}

test "a file is read again in a round only if it's another process's" {
  var run = Run(50, [by_pid_file("radio", 1s)])
  run.until(3s)
  start("radio", 8)
  run.until(5s)
  expect work_in(3) == ["read radio", "look for radio", "read radio"]
  expect work_in(4) == ["read radio", "look for radio"]
  expect run.rows_from(3s).all(row => is_back(row.services[0]) and row.schedule == :on_time)
}

test "the check's age runs from the exit or the latest look, rounded up" {
  var run = Run(0.05, [by_name("radio", 5s)])
  run.restart_radio()
  [_, look, ..] = look_times("radio") else panic("radio was looked for twice")
  expect run.rows[10].services[0].checked_age_ms == 1  // The read that found the exit took 100us.
  expect run.rows[11].services[0].checked_age_ms == 1000
  expect run.rows[look.seconds() + 1].services[0].checked_age_ms == 1000
}

test "there's no check's age before the first look" {
  Meter.work(200ms)
  var run = Run(0.5, [by_name("radio", 5s)])
  shown = run.sampler.run_round().services[0]
  expect shown.pid is none and shown.checked_age_ms is none
}

test "a look that's missed though it fits is late" {
  stop("vpn")
  var run = Run(0.5, [by_name("vpn", 5s)])
  run.until(3s)
  Meter.time = 7s
  run.until(9s)
  expect run.rows_from(7s).map(row => row.schedule) == [:late, :on_time]
  expect run.log == ["required readings missed their deadlines"]
}

test "a look that's held up past its deadline, within a round, is late" {
  stop("vpn")
  var run = Run(0.5, [by_name("dns", 5s), by_name("vpn", 5s)])
  run.until(1s)
  Meter.time = 5s
  Processes.stalls[:status] = 2s
  run.until(9s)
  expect look_times("vpn").map(at => at.seconds()) == [0, 7]
  expect run.rows_from(5s).map(row => row.schedule) == [:late, :on_time]
}

test "a long deadline doesn't hold up a look that the tenth can pay for" {
  var run = Run(0.5, [by_pid_file("radio", 1h)])
  run.restart_radio()
  expect run.rows_from(17s).all(row => is_back(row.services[0]))
}

test "an optional pid file doesn't wait for scans that don't fit" {
  stop("vpn")
  stop("radio")
  var run = Run(0.05, [by_name("vpn", 5s), by_pid_file("radio", none)])
  run.until(100s)
  expect look_times("radio").size >= 20 and look_times("vpn").any(at => at >= 80s)
}

// The rounds, dns and radio's deadline leave the scan under a tenth of the allowance.
test "pid files that could wait don't take all that's left for a scan that doesn't fit" {
  Processes.scan_cost = 100us
  stop("vpn")
  stop("radio")
  var dns = by_pid_file("dns", 2s)
  dns.measurements.push(Wanted { metric: :threads, deadline_seconds: 1s })
  var run = Run(0.05, [by_pid_file("radio", each(some(3s), none)), by_name("vpn", 1s), dns])
  run.until(360s)
  for name in ["vpn", "radio"] { expect look_times(name).count(at => at >= 300s) >= 5 }
}

// Each is named by its number, and is down.
fn stopped_with_pid_files(count: Size, deadline: Duration?) -> List<ServiceConfig> {
  for i in 0..count { stop("{i}") }
  List.filled_by(count, i => by_pid_file("{i}", deadline))
}

// The most rounds that a service waited for a look, from second `from` to the third minute's end.
fn longest_wait(name: Str, from: Int = 0) -> Int {
  seconds = [from] + look_times(name).map(at => at.seconds()).filter(at => at > from) + [180]
  var longest = 0
  for i in 1..seconds.size { longest = max(longest, seconds[i] - seconds[i - 1]) }
  longest
}

test "a scan leaves room for pid files that all come due at once" {
  stop("vpn")
  Processes.scan_cost = 1ms
  var run = Run(0.05, stopped_with_pid_files(20, 10s) + [by_name("vpn", 1s)])
  run.until(180s)
  for i in 0..20 { expect longest_wait("{i}") <= 10 }
  expect longest_wait("vpn") <= 60
}

test "optional looks leave room for a required scan that only just fits" {
  stop("vpn")
  var run = Run(0.05, stopped_with_pid_files(5, none) + [by_name("vpn", 14s)])
  run.until(180s)
  expect longest_wait("vpn", from: 60) <= 14
    and run.rows_from(60s).all(row => row.schedule == :on_time)
}

test "required pid files that don't fit take turns" {
  var run = Run(0.05, stopped_with_pid_files(12, 1s))
  run.until(180s)
  for i in 0..12 { expect longest_wait("{i}", from: 60) <= 5 }
  expect run.rows[1..].all(row => row.schedule == :over_budget)
}

test "an expensive read that isn't due yet doesn't hold up a look" {
  Processes.costs[:smaps_rollup] = 4.5ms
  stop("radio")
  pss = Wanted { metric: :pss_kb, deadline_seconds: 20s }
  dns = ServiceConfig { ..by_pid_file("dns", none), measurements: [pss] }
  var run = Run(0.05, [dns, by_pid_file("radio", 2s)])
  run.until(200s)
  expect run.rows_from(10s).all(row => row.schedule == :on_time and row.services[0].values[0].fresh)
}

test "first reads that could wait don't hold up a look" {
  Processes.costs[:status] = 2ms
  distant = List.filled_by(50, i => by_pid_file("{i}", 1h))
  var run = Run(0.5, distant + [by_name("radio", 2s)])
  run.until(60s)
  expect run.rows.size == 60 and run.rows.all(row => row.schedule == :on_time)
  expect run.rows.last()?.services.all(shown => shown.values[0].fresh) == true
}

test "if the rounds alone take the whole allowance, some are skipped to pay for a look" {
  var run = Run(0.05, [by_pid_file("dns", 10s), by_name("radio", 5s)])
  run.overhead = each(490us, 500us, 1ms)
  run.restart_radio()
  expect run.rows_from(60s).all(row => is_back(row.services[1]))
  times = Processes.log.filter(entry => entry.service == "dns").map(entry => entry.at.seconds())
  expect times.size >= 10

  // At 1ms, the debt skips rounds whether or not anything is due in them.
  if run.overhead < 1ms {
    for i in 1..times.size { expect times[i] - times[i - 1] <= 10 }
  }
}

test "a scan that costs more than expected stays within the overdraft, and still finishes" {
  stop("radio")
  var run = Run(0.05, [by_pid_file("dns", 5s), by_name("radio", 5s)])
  run.until(each(0s, 10s))  // The first scan hasn't been timed, and a later one has.
  Processes.scan_cost = 12ms
  start("radio", 8)
  run.until(100s)
  expect run.rows.all(row => row.cpu_used_us <= row.elapsed_ms / 2 + 5000)
  expect run.rows.size == 100 and run.rows.all(row => row.services[0].values[0].fresh)
  expect run.rows_from(5s).all(row => row.services[1].pid == 8 or row.schedule == :over_budget)
  expect run.rows_from(50s).all(row => is_back(row.services[1]))
}

test "reads that don't fit can't keep a required service from being found" {
  Processes.costs[:status] = each(1ms, 8ms)
  Processes.scan_cost = each(4ms, 12ms)
  radio = each(by_name("radio", 5s), by_pid_file("radio", 5s))
  var run = Run(0.05, [by_pid_file("a", 1s), by_pid_file("b", 1s), radio])
  run.until(400s)
  expect run.rows.last()?.services[2].pid == 7

  stop("radio")
  run.until(1000s)
  expect Processes.looks.filter(look => look.at >= 400s).sum(look => look.cost) <= 30ms + 12ms
  start("radio", 8)
  run.until(1400s)
  expect run.rows.last()?.services[2].pid == 8
  expect run.rows.all(row => row.schedule == :over_budget)
}

// The tests below generate the services and their outages, and judge the sampler by what the relay
// knows.

type Hundredths = Int where 3 <= it <= 60  // of a percent
type Tenths = Int where 10 <= it <= 150    // of a second
type ScanCostIn100us = Int where 1 <= it <= 150
type Which = Int where 0 <= it <= 2

// The two deadlines are for different files.
data Watched { has_pid_file: Bool, deadline: Tenths?, other_deadline: Tenths?, is_up: Bool }

data Relay { share: Hundredths, scan_cost: ScanCostIn100us, watched: [Watched; 3] }

// A service that's up afterwards has a new pid, even if it was up before.
data Change { after: Tenths, service: Which, is_up: Bool, scan_cost: ScanCostIn100us? }

fn Watched.period(self) -> Int? {
  [@deadline, @other_deadline].filter_map(tenths => tenths.map(each => each / 10)).min()
}

fn Watched.is_looked_for(self) -> Bool { @has_pid_file or not @is_up }

fn Relay.earned(self, time: Duration) -> Duration { time * @share / 10_000 }

// `scale` multiplies both the share and the scan's cost.
fn Relay.start(self, scale: Int = 1) -> Run {
  Processes.scan_cost = @scan_cost * 100us * scale
  var services = List<ServiceConfig>()
  for index, watched in @watched {
    name = "s{index}"
    if not watched.is_up { stop(name) }
    var service = if watched.has_pid_file { by_pid_file(name, none) } else { by_name(name, none) }
    service.measurements = [
      Wanted { metric: :rss_kb, deadline_seconds: watched.deadline.map(tenths => tenths * 100ms) },
      Wanted {
        metric: :threads,
        deadline_seconds: watched.other_deadline.map(tenths => tenths * 100ms),
      },
    ]
    services.push(service)
  }

  Run(Percent.units(@share * 100 * scale), services)
}

fn Change.apply(self, time: Duration, scale: Int = 1) {
  if @is_up { start("s{@service}", time.ms()) } else { stop("s{@service}") }
  if @scan_cost is some(cost) { Processes.scan_cost = cost * 100us * scale }
}

fn check_readings(shown: ServiceRow, watched: Watched, pid: Int, running_for: Duration) {
  for index, deadline in [watched.deadline, watched.other_deadline] {
    if deadline is some(tenths) and running_for > tenths * 100ms {
      expect shown.pid == pid and shown.values[index].fresh
    }
  }
}

test "a service that has run for a deadline is read, or the schedule says otherwise" (
  relay: Relay,
  changes: [Change; 8],
) {
  scale = each(1, 160)  // The longer scans last for several rounds, and still fit.
  var run = relay.start(scale), time = 0s, started_at = [0s; 3]
  for change in changes {
    checked = run.rows.size
    time += change.after * 100ms
    run.until(time)
    for row in run.rows[checked..].filter(row => row.schedule == :on_time) {
      for index, shown in row.services {
        process = Processes.running.get(shown.name) else FakeProcess {}
        if not process.is_running { continue }
        running_for = row.elapsed_ms * 1ms - started_at[index]
        check_readings(shown, relay.watched[index], process.pid, running_for)
      }
    }

    change.apply(time, scale)
    started_at[change.service] = time
  }
}

test "no look goes past the allowance and overdraft" (relay: Relay, changes: [Change; 8]) {
  var run = relay.start(), time = 0s
  for change in changes {
    time += change.after * 100ms
    run.until(time)
    change.apply(time)
  }

  for look in Processes.looks {
    expect look.cpu_used + look.cost <= relay.earned(look.at + look.cost) + relay.earned(10s)
  }
}

// What the rounds and the running services' deadlines need each second, in microseconds.
fn Relay.read_need(self) -> F64 {
  200.0 + @watched.filter(watched => watched.is_up).sum(watched => {
    [watched.deadline, watched.other_deadline].sum(
      deadline => deadline.map(tenths => 100.0 / F64(tenths / 10)) else 0.0
    )
  })
}

fn Relay.periods_of_looks(self, has_pid_file: Bool) -> List<Int> {
  @watched
    .filter(watched => watched.is_looked_for() and watched.has_pid_file == has_pid_file)
    .filter_map(watched => watched.period())
}

fn Relay.pid_file_need(self) -> F64 {
  @periods_of_looks(has_pid_file: true).sum(period => 100.0 / F64(period))
}

// One scan serves every service that has no pid file.
fn Relay.scan_need(self) -> F64 {
  period = @periods_of_looks(has_pid_file: false).min() else return 0.0
  F64(@scan_cost * 100) / F64(period)
}

fn check_looked_for_on_time(name: Str, watched: Watched) {
  period = watched.period() else return
  var previous = 60
  for second in look_times(name).map(at => at.seconds()).filter(at => at > 60) + [360] {
    expect second - previous <= period
    previous = second
  }
}

// Running services come first, then pid files, and then the scan. Each is on time if it fits along
// with those before it. Starting up runs up a debt, so this judges from the second minute on, and
// only where the first could pay for the first scan.
test "looks that fit are on time, and those that don't give way and are reported" (relay: Relay) {
  var run = relay.start()
  run.until(360s)
  rows = run.rows_from(60s)
  after_reads = F64(relay.share * 100) - relay.read_need()
  after_pid_files = after_reads - relay.pid_file_need()
  after_scans = after_pid_files - relay.scan_need()
  has_started = after_pid_files * 30.0 >= F64(relay.scan_cost * 100)
  if has_started and after_scans < -1.0 { expect rows.all(row => row.schedule == :over_budget) }
  if has_started and after_scans > 1.0 { expect rows.all(row => row.schedule == :on_time) }
  for index, watched in relay.watched {
    name = "s{index}"
    if watched.is_up and after_reads > 1.0 and (has_started or watched.has_pid_file) {
      for row in rows { check_readings(row.services[index], watched, 7, forever) }
    }

    if not has_started or not watched.is_looked_for() or watched.period() is none { continue }
    expect look_times(name).any(at => at >= 300s)
    if watched.has_pid_file or after_scans > 1.0 { check_looked_for_on_time(name, watched) }
  }
}

test "optional services are all looked for, within a tenth of the allowance" (relay: Relay) {
  var optional = relay
  for edit watched in optional.watched {
    watched = Watched { ..watched, deadline: none, other_deadline: none, is_up: false }
  }

  var run = optional.start()
  run.until(1200s)

  // Each look is paid for afterwards, so the last of each may still be owed.
  owed = Processes.scan_cost + 300us
  expect Processes.looks.sum(look => look.cost) <= relay.earned(1200s) / 10 + owed
  for index, watched in relay.watched {
    // Each gets at least a third of the tenth, and then waits for the next round.
    cost = if watched.has_pid_file { 100us } else { Processes.scan_cost }
    longest_wait = cost * 30 * 10_000 / relay.share + 1s
    expect look_times("s{index}").count(at => at >= 200s) >= 1000s / longest_wait
  }
}
