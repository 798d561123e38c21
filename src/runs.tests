// Runs the sampler on the simulated relay as main would, and keeps its rows and its warnings.
import ./config { Config, Interval, Percent, ServiceConfig, Trigger, Wanted }
import ./fake_relay { FakeProcess, FakeRelay }
import ./meter { Meter }
import ./processes { Processes }
import ./rows { Row, ServiceRow }
import ./sampler { Sampler }
import ./warnings { Warnings }

with Meter, Processes = FakeRelay {}

pub fn watch(name: Str, take measurements: List<Wanted>) -> ServiceConfig {
  ServiceConfig { name, process: name, measurements }
}

pub fn by_name(name: Str, deadline: Duration?) -> ServiceConfig {
  watch(name, [Wanted { metric: :rss_kb, deadline_seconds: deadline }])
}

pub fn by_pid_file(name: Str, deadline: Duration?) -> ServiceConfig {
  ServiceConfig { ..by_name(name, deadline), pid_file: "/run/{name}.pid" }
}

pub fn stop(name: Str) { Processes.running[name] = FakeProcess { is_running: false } }

pub fn start(name: Str, pid: Int) { Processes.running[name] = FakeProcess { pid } }

// The kinds of required work that may be going on beside what a test is about.
pub type Neighbor =
  | read_early
  | read_when_due  // Its trigger never fires, so its status isn't read before it's due.
  | running_with_pid_file
  | down_with_pid_file
  | down_without_pid_file

pub fn Neighbor.is_down(self) -> Bool { self is :down_with_pid_file | :down_without_pid_file }

// This stops the service too, if it's to be down.
pub fn Neighbor.config(self, name: Str, deadline: Duration) -> ServiceConfig {
  if @is_down() { stop(name) }
  match self {
    :read_early | :down_without_pid_file => by_name(name, deadline)
    :running_with_pid_file | :down_with_pid_file => by_pid_file(name, deadline)
    :read_when_due => {
      trigger = Trigger { metric: :threads, change: 1 }
      rss = Wanted { metric: :rss_kb, deadline_seconds: deadline, trigger }
      watch(name, [rss, Wanted { metric: :threads }])
    }
  }
}

pub data Run {
  sampler: Sampler,
  warnings: Warnings,
  overhead: Duration = 200us,  // what it costs to write a row and wake again
  rows: List<Row> = [],
  log: List<Text> = [],
}

pub fn Run.new(
  cpu_percent: Percent,
  take services: List<ServiceConfig>,
  interval: Interval = 1s,
) -> Run {
  config = Config { cpu_percent, interval_seconds: interval, services }
  Run { sampler: Sampler(config), warnings: Warnings(config) }
}

// Runs the rounds that start before `end`.
pub fn Run.until(edit self, end: Duration) {
  while Meter.time < end {
    row = @sampler.run_round()
    for warning in @warnings.after(row) { @log.push("{warning}") }
    @rows.push(row)
    Meter.work(@overhead)
    Meter.time = max(Meter.time, @sampler.next_start())
  }
}

// Runs them too, and returns just their rows.
pub fn Run.rows_until(edit self, end: Duration) -> List<Row> {
  first = @rows.size
  @until(end)
  copy @rows[first..]
}

pub fn Run.rows_from(self, time: Duration) -> List<Row> {
  rows = @rows.filter(row => row.elapsed_ms >= time.ms())
  expect not rows.is_empty()
  rows
}

pub fn Run.has_had_no_trouble(self) -> Bool {
  @rows.all(row => row.schedule == :on_time) and @log.is_empty()
}

pub fn look_times(name: Str) -> List<Duration> {
  Processes.looks.filter(look => look.services.has(name)).map(look => look.at)
}

// Whether a service that was started again, as pid 8, has been found and read.
pub fn is_back(shown: ServiceRow) -> Bool {
  shown.pid == 8 and shown.values[0].fresh and shown.checked_age_ms is none
}
