// An hour of the real sampler's rows, from the simulated relay, goes through a history and back.
import system { FakeDisk }
import ./config { Config, Wanted }
import ./fake_relay { FakeProcess, FakeRelay }
import ./histories { add_row, history_files, keep, numbered, open_keeper, total_bytes }
import ./lookback { Latest, Time }
import ./meter { Meter }
import ./metrics { Metric }
import ./processes { Processes }
import ./reader
import ./rows { Row }
import ./runs { Run }

with Meter, Processes = FakeRelay {}, Fs, Disk, FileInfo, FileControl = FakeDisk.new()

// Every value moves, one service restarts, and one file is denied for a while.
fn sample(config: Config, length: Duration) -> List<Row> {
  for i, service in config.services {
    Processes.running[service.name] = FakeProcess {
      pid: 800 + i,
      level: 5000,
      growth: 37 * (i + 1),
    }
  }

  var run = Run(config.cpu_percent, config.services)
  run.until(length / 4)
  runs.stop("s3")
  run.until(length / 4 + 10s)
  Processes.running["s3"] = FakeProcess { pid: 4000, growth: 11 }
  Processes.denied = [:fd]
  run.until(length / 2)
  Processes.denied = []
  run.until(length)
  run.rows
}

fn kept_rows() -> List<Row> {
  var rows = List<Row>()
  reader.each_row("h", loss => panic("{loss.warning()}"), (packed, _) => rows.push(packed.row()))
  rows
}

fn printed_bytes(rows: [Row]) -> Int { rows.sum(row => row.line().size) }

test "an hour of eight services is kept exactly, in a tenth of the bytes" {
  set_time_limit(120s)
  config = numbered(8, max_kb: 8192)
  rows = sample(config, 1h)
  keep(config, rows)
  expect rows.size == 3600 and kept_rows() == rows
  expect total_bytes(history_files()) * 10 <= printed_bytes(rows)
}

test "an hour in 64 KB keeps the latest rows, and leaves other files alone" {
  set_time_limit(120s)
  notes = List.filled(1 << 20, u8('n'))
  Fs.files["h/notes.txt"] = notes
  config = numbered(8, max_kb: 64)
  rows = sample(config, 1h)
  var keeper = open_keeper(config)
  first_file = history_files()[0].path
  for row in rows {
    add_row(edit keeper, row)
    expect total_bytes(history_files()) <= 65_536
    expect total_bytes(history_files()) >= 32_768 or Fs.files.has(first_file)
  }

  kept = kept_rows()
  expect 10 <= kept.size < 3600 and kept == rows.last_items(kept.size)
  expect Fs.files["h/notes.txt"] == notes
}

// Measurements from one file print the fewest bytes, and the smallest files have the most headings.
test "a tenth is enough for four measurements of one file, in the smallest history" {
  var config = numbered(8, max_kb: 64)
  for edit service in config.services {
    metrics = Metric.all.filter(metric => metric.file is :stat)
    service.measurements = metrics.map(metric => Wanted { metric })
  }

  keep(config, sample(config, 10m))
  expect total_bytes(history_files()) * 10 <= printed_bytes(kept_rows())
}

// This goes by when the relay was really read, and not by the ages in the rows.
test "looking back never calls a value fresh that was read too long before" {
  config = numbered(4, max_kb: 64)
  start = Moment.from_seconds(1_800_000_000)
  Processes.costs[:status] = 1000us  // Some optional values then have to wait.
  Processes.costs[:smaps_rollup] = 3000us
  keep(config, sample(config, 60s).map(row => Row { ..row, time: start + row.elapsed_ms * 1ms }))
  var fresh_count = 0
  for asked in List.filled_by(100, i => 100ms + 700ms * i) {
    var latest = Latest(Time { floor: start + asked, ceiling: start + asked })
    reader.each_row("h", _ => {}, (packed, _) => latest.consider(packed, none))
    row = latest.known() else panic("there's an earlier row")
    for service in row.services {
      for entry in service.values.filter(entry => entry.fresh) {
        fresh_count += 1
        max_age = if entry.metric is :rss_kb { 5s } else { 1s }
        expect Processes.log.any(logged => {
          (logged.service, logged.file, logged.succeeded) == (service.name, entry.metric.file, true)
            and asked - max_age <= logged.at <= asked
        })
      }
    }
  }

  expect fresh_count > 400
}
