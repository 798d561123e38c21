// These run the sampler while services stop and start. The interval is a second. Unless a test says
// otherwise, a scan costs 4ms, a read or a look by pid file 100us, and the rest of a round 200us.
import ./config { Config, Percent, ServiceConfig, Wanted }
import ./fake_relay { FakeProcess, FakeRelay }
import ./history { Row, ServiceRow }
import ./meter { Meter }
import ./processes { Processes }
import ./sampler { Sampler }
import ./warnings { Warnings }

with Meter, Processes = FakeRelay { scan_cost: 4ms }

fn by_name(name: Str, deadline: Duration?) -> ServiceConfig {
  ServiceConfig {
    name,
    process: name,
    measurements: [Wanted { metric: :rss_kb, deadline_seconds: deadline }],
  }
}

fn by_pid_file(name: Str, deadline: Duration?) -> ServiceConfig {
  ServiceConfig { ..by_name(name, deadline), pid_file: "/run/{name}.pid" }
}

fn stop(name: Str) { Processes.running[name] = FakeProcess { is_running: false } }

fn start(name: Str, pid: Int) { Processes.running[name] = FakeProcess { pid } }

type Run {
  sampler: Sampler,
  warnings: Warnings,
  overhead: Duration = 200us,
  rows: List<Row> = [],
  log: List<Text> = [],
}

fn Run.new(cpu_percent: Percent, take services: List<ServiceConfig>) -> Run {
  Run { sampler: Sampler(Config { cpu_percent, services }), warnings: Warnings(cpu_percent) }
}

// Runs the rounds that start before `end`.
fn Run.until(edit self, end: Duration) {
  while Meter.time < end {
    row = @sampler.run_round()
    if @warnings.after(row) is some(warning) { @log.push("{warning}") }
    @rows.push(row)
    Meter.work(@overhead)
    Meter.time = max(Meter.time, @sampler.next_start())
  }
}

fn Run.rows_from(self, time: Duration) -> List<Row> {
  rows = @rows.filter(row => row.elapsed_ms >= time.ms())
  expect not rows.is_empty()
  rows
}

// Radio stops at 10s, and is back at 17s with pid 8.
fn Run.restart_radio(edit self) {
  @until(10s)
  stop("radio")
  @until(17s)
  start("radio", 8)
  @until(100s)
}

fn is_back(shown: ServiceRow) -> Bool { shown.pid == 8 and shown.values[0].fresh }

fn look_times(name: Str) -> List<Duration> {
  Processes.looks.filter(look => look.services.has(name)).map(look => look.at)
}

test "a required service is read within a deadline of coming back" {
  var run = Run(0.5, [by_name("radio", 5s)])
  run.restart_radio()
  expect run.rows_from(22s).all(row => is_back(row.services[0]))
  expect run.rows.all(row => row.schedule == :on_time) and run.log.is_empty()
}

test "looks that don't fit are reported, and go on as the allowance permits" {
  var run = Run(0.05, [by_name("radio", 5s)])
  run.restart_radio()
  missing = run.rows.filter(row => row.services[0].pid is none)
  expect missing[0].elapsed_ms / 1000 == 10
  expect missing.all(row => row.required_percent >= 0.08 and row.schedule == :over_budget)
  expect run.rows_from(40s).all(row => is_back(row.services[0]))
  expect run.rows_from(41s).all(row => row.schedule == :on_time)
  expect run.log == [
    "deadlines don't fit the allowance: they need 0.1000% of a processor, and have 0.0500%",
    "required readings are on time again",
  ]
}

test "a service with a pid file doesn't wait for another's turn" {
  stop("vpn")
  var run = Run(0.05, [by_pid_file("radio", 5s), by_name("vpn", none)])
  run.restart_radio()
  expect run.rows_from(22s).all(row => is_back(row.services[0]))
}

test "a service that's down, and is looked for on time, leaves the schedule on time" {
  stop("vpn")
  var run = Run(0.5, [by_name("vpn", 5s)])
  run.until(60s)
  expect look_times("vpn") == List.filled_by(12, i => i * 5s)
  expect run.rows.size == 60 and run.log.is_empty()
  for row in run.rows {
    expect row.schedule == :on_time and row.services[0].values[0].problem == :not_running
  }
}

test "looks give way to the deadlines of a service that's running" {
  stop("vpn")
  var run = Run(0.05, [by_name("dns", 5s), by_name("vpn", 5s)])
  run.until(300s)
  expect run.rows.size == 300 and run.rows.all(row => row.services[0].values[0].fresh)
  expect run.rows[1..].all(row => row.schedule == :over_budget)
  expect look_times("vpn").any(at => at >= 200s)
}

test "looks for a service with only optional measurements keep to a tenth of the allowance" {
  stop("vpn")
  var run = Run(0.05, [by_name("vpn", none)])
  run.until(300s)
  times = look_times("vpn")
  expect times.size == 4
  for i in 1..times.size { expect times[i] - times[i - 1] >= 80s }
  expect run.rows.all(row => row.schedule == :on_time)
}

test "a service that's replaced between two reads is still read within its deadline" {
  var run = Run(0.05, [by_pid_file("radio", 5s), by_name("dns", none)])
  run.until(6s)
  start("radio", 8)
  run.until(20s)
  expect run.rows_from(11s).all(row => is_back(row.services[0]))
  expect run.rows.all(row => row.schedule == :on_time)
}
