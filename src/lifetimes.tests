// The real sampler's rows go through a history, and their rates are checked against the simulated
// relay's own log of which reads worked, and in which process.
import system { FakeDisk }
import ./config { Config, HistoryConfig, Interval, ServiceConfig, Wanted }
import ./fake_relay { FakeProcess, FakeRelay, LoggedRead }
import ./histories { keep }
import ./lookback { Selection }
import ./meter { Meter }
import ./processes { Processes }
import ./rates { Rates }
import ./reader
import ./rows { Row }
import ./runs { Run }
import ./scripted_rows { rate_in }

with Meter, Processes = FakeRelay {}, Fs, Disk, FileInfo, FileControl = FakeDisk.new()

type Level = Int where 0 <= it <= 3
type Rounds = Int where 1 <= it <= 6
type Change = nothing | stop | restart | reload | stop_mid_round | restart_mid_round | deny | stall
data Step { change: Change, level: Level, growth: Level, rounds: Rounds }

fn Step.apply(self, pid: Int) {
  next = FakeProcess { pid, level: @level * 1000, growth: @growth * 7 }
  stopped = FakeProcess { is_running: false }
  match @change {
    :nothing => {}
    :stop => Processes.running["radio"] = stopped
    :restart => Processes.running["radio"] = next
    :reload => Processes.reload("radio", next)
    :stop_mid_round => Processes.upcoming["radio"] = stopped
    :restart_mid_round => Processes.upcoming["radio"] = next
    :deny => Processes.denied = if Processes.denied.is_empty() { [:io] } else { [] }
    :stall => Processes.stalls[:stat] = 333_333us * (1 + @level)
  }
}

fn radio(interval: Interval, has_pid_file: Bool, io_cost: Duration) -> Config {
  Processes.costs[:io] = io_cost
  service = ServiceConfig {
    name: "radio",
    process: "radio",
    pid_file: if has_pid_file { "/run/radio.pid" } else { none },
    measurements: [
      Wanted { metric: :minor_faults, deadline_seconds: interval * 2 },
      Wanted { metric: :rss_kb, deadline_seconds: interval },
      Wanted { metric: :read_bytes },
    ],
  }

  Config {
    cpu_percent: 0.5,
    interval_seconds: interval,
    services: [service],
    history: HistoryConfig { folder: "h", max_kb: 64 },
  }
}

fn rated_rows() -> List<Row> {
  var rates = Rates(), rows = List<Row>()
  all = Selection { from: none, to: none, service: none }
  reader.each_row(
    "h",
    loss => panic("{loss.warning()}"),
    (packed, follows_loss) => {
      rates.follow(packed, follows_loss)
      rows.push(all.apply(packed, rates) else panic("every row is chosen"))
    },
  )

  rows
}

// `log` has each read, and the position of its round's row.
fn expected_rate(rows: [Row], log: [(LoggedRead, Int)], at: Size, index: Size) -> Text {
  entry = rows[at].services[0].values[index]
  if entry.value is none or entry.metric is :rss_kb { return "none" }
  readings = log.filter(((read, row)) => {
    row <= at and read.succeeded and read.file == entry.metric.file
  })

  [earlier, later] = readings.last_items(2) else return "none"
  if earlier.0.pid != later.0.pid { return "none" }
  times = [earlier.1, later.1].map(row => {
    rows[row].elapsed_ms - (rows[row].services[0].values[index].age_ms else panic("it was read"))
  })

  over_ms = times[1] - times[0]
  rate = Decimal3.from_ratio((later.0.value - earlier.0.value) * 1000, over_ms, :half_up)
  "{rate else panic("reads are well apart")} over {over_ms}"
}

type Decimal3 = Decimal(3)

fn check_rates(config: Config, steps: [Step]) {
  Processes.running["radio"] = FakeProcess { level: 1000, growth: 7 }
  var run = Run(config.cpu_percent, config.services, config.interval_seconds)
  var log = List<(LoggedRead, Int)>()
  for i, step in steps {
    step.apply(pid: 100 + i)
    for _ in 0..step.rounds {
      run.until(Meter.time + 1us)
      for read in Processes.log[log.size..] { log.push((read, run.rows.size - 1)) }
    }
  }

  keep(config, run.rows)
  rows = rated_rows()
  expect rows.size == run.rows.size
  for at, row in rows {
    for index, entry in row.services[0].values {
      expect rate_in(entry) == expected_rate(run.rows, log, at, index)
    }
  }
}

test "rates are those of the reads that worked, within one process" (
  steps: [Step; 12],
  has_pid_file: Bool,
  is_io_slow: Bool,
  is_interval_odd: Bool,
) {
  interval = if is_interval_odd { 700_333us } else { 1s }
  check_rates(radio(interval, has_pid_file, if is_io_slow { 9100us } else { 430us }), steps)
}

test "any change, in any round, leaves the rates right" {
  steady = Step { change: :nothing, level: 0, growth: 0, rounds: each(1..=4) }
  change = Step { change: each(Change.all), level: each(0, 1, 3), growth: 1, rounds: 6 }
  check_rates(radio(1s, has_pid_file: each(true, false), 430us), [steady, change])
}
