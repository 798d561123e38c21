// Makes up a run's rows for one service, whose measurements all come from reads that a test takes.
import ./config { Config, HistoryConfig, ServiceConfig, Wanted }
import ./measurement { Entry }
import ./metrics { Metric, Value }
import ./packing { Heading }
import ./processes { Problem }
import ./rows { FileRow, Row, ServiceRow }

pub data Script {
  config: Config,
  started: Moment = Moment.from_seconds(1_800_000_000),
  service: ServiceRow,  // as the next row will have it, but for its ages
  read_at_ms: Int = 0,
  rows: List<Row> = [],
}

pub fn Script.new(name: Str, metrics: [Metric]) -> Script {
  measurements = metrics.map(metric => Wanted { metric })
  config = Config {
    cpu_percent: 0.5,
    services: [ServiceConfig { name, process: name, measurements }],
    history: HistoryConfig { folder: "h", max_kb: 64 },
  }

  values = metrics.map(metric => {
    Entry { metric, value: none, age_ms: none, fresh: false, problem: :not_read_yet }
  })

  files = Heading(config, 64).services[0].files.map(file => FileRow { file, reads: 0, cost_us: 40 })
  Script { config, service: ServiceRow { name, pid: 7, checked_age_ms: none, values, files } }
}

// Adds a row in which every measurement has just been read as `value`.
pub fn Script.read(edit self, elapsed_ms: Int, value: Value, age_ms: Int = 1) {
  for edit entry in @service.values { (entry.value, entry.problem) = (value, none) }
  for edit file in @service.files { file.reads += 1 }
  @read_at_ms = elapsed_ms - age_ms
  @wait(elapsed_ms)
}

pub fn Script.fail_to_read(edit self, elapsed_ms: Int, problem: Problem) {
  for edit entry in @service.values { entry.problem = problem }
  for edit file in @service.files { file.reads += 1 }
  @wait(elapsed_ms)
}

// Adds a row in which nothing was read.
pub fn Script.wait(edit self, elapsed_ms: Int, rounding_ms: Int = 0) {
  age_ms = elapsed_ms - @read_at_ms + rounding_ms
  for edit entry in @service.values {
    (entry.age_ms, entry.fresh) = (age_ms, entry.problem is none and age_ms <= 1000)
  }

  @rows.push(Row {
    time: @started + elapsed_ms * 1ms,
    elapsed_ms,
    cpu_used_us: 100 + elapsed_ms,
    balance_us: 0,
    required_percent: 0.1,
    schedule: :on_time,
    services: [@service],
  })
}

pub fn rate_in(entry: Entry) -> Text {
  match (entry.per_second, entry.over_ms) {
    (some(per_second), some(over_ms)) => "{per_second.json()} over {over_ms}"
    (none, none) => "none"
    else => panic("a rate has both fields")
  }
}

// The rate of each row's first value.
pub fn rates_in(rows: [Row]) -> List<Text> { rows.map(row => rate_in(row.services[0].values[0])) }
