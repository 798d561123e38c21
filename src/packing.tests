import codec
import json
import ./config { ServiceConfig, Wanted }

const relay = Config {
  cpu_percent: 0.5,
  services: [
    ServiceConfig {
      name: "radio",
      process: "hostapd",
      measurements: [Wanted { metric: :rss_kb, deadline_seconds: 5s }, Wanted { metric: :cpu_ms }],
    },
    ServiceConfig { name: "vpn \"é\"", process: "wg", measurements: [Wanted { metric: :pss_kb }] },
  ],
}

fn heading() -> Frozen<Heading> { Frozen.of(Heading(relay, max_kb: 64)) }

// All that can differ between that config's rows.
data AnyEntry { value: Value?, age_ms: Size?, fresh: Bool, problem: Problem?, file: (Int, Int) }

data AnyRow {
  time: Moment,
  totals: [Int; 4],
  schedule: Schedule,
  processes: [(Size?, Size?); 2],
  entries: [AnyEntry; 3],
}

fn AnyEntry.entry(self, metric: Metric) -> Entry {
  Entry { metric, value: @value, age_ms: @age_ms, fresh: @fresh, problem: @problem }
}

fn AnyEntry.file_row(self, file: ProcFile) -> FileRow {
  FileRow { file, reads: @file.0, cost_us: @file.1 }
}

fn AnyRow.row(self) -> Row {
  [rss, cpu, pss] = @entries
  Row {
    time: @time,
    elapsed_ms: @totals[0],
    cpu_used_us: @totals[1],
    balance_us: @totals[2],
    required_percent: Demand.units(@totals[3]),
    schedule: @schedule,
    services: [
      ServiceRow {
        name: "radio",
        pid: @processes[0].0,
        checked_age_ms: @processes[0].1,
        values: [rss.entry(:rss_kb), cpu.entry(:cpu_ms)],
        files: [cpu.file_row(:stat), rss.file_row(:status)],
      },
      ServiceRow {
        name: relay.services[1].name,
        pid: @processes[1].0,
        checked_age_ms: @processes[1].1,
        values: [pss.entry(:pss_kb)],
        files: [pss.file_row(:smaps_rollup)],
      },
    ],
  }
}

test "any rows come back exactly, and none is larger than was allowed for" (
  rows: List<(AnyRow, Bool)>,
) {
  var written: Packed? = none, read_back: Packed? = none
  for (made, is_new_run) in rows {
    if is_new_run { written = none }
    packed = Packed(heading(), made.row())
    saved = packed.pack(written)
    expect saved.size <= heading().largest_row()
    read_back = unpack(saved, read_back)
    expect read_back is some(kept) and kept.row() == made.row() and kept.heading == heading()
    written = packed
  }
}

test "the heading has each value's deadline, or else the interval" {
  expect heading().services.flat_map(service => service.values.map(value => value.max_age))
    == [5s, 1s, 1s]
}

const sample = `{"time":"2027-01-08T10:00:00.000001Z","elapsed_ms":9000,"cpu_used_us":4310,`
  + `"balance_us":-7,"required_percent":0.0264,"schedule":"late","services":[`
  + `{"name":"radio","pid":812,"values":[`
  + `{"metric":"rss_kb","value":1760,"age_ms":2000,"fresh":true},`
  + `{"metric":"cpu_ms","value":0,"age_ms":1,"fresh":false,"problem":"denied"}],"files":[`
  + `{"file":"stat","reads":9,"cost_us":41},{"file":"status","reads":10,"cost_us":38}]},`
  + `{"name":"vpn \"é\"","checked_age_ms":0,"values":[`
  + `{"metric":"pss_kb","fresh":false,"problem":"not_running"}],"files":[`
  + `{"file":"smaps_rollup","reads":0,"cost_us":0}]}]}`

const saved_sample =
  "4a825f479c9fa203df307c78777e45726164696fa2022222ae8a1a404b4cc0cdbf1a40420fc034"
    + "1d62c0ace1c0a4cd4876706e2022c3a922a1022222ae8a1a40420fc0038661c03cb41840ff82a0"
    + "e1cd80a3b206d08c01ac430d900402d80c01ef02c01ba01f0c9d1f125277144c0108010300"

test "a row that an earlier version saved still reads the same" {
  saved = codec.from_hex(saved_sample) else panic("it's hex")
  expect unpack(saved, none) is some(kept) and json.encode(kept.row()) == sample
  expect Schedule.all.map(schedule => schedule.name).join(" ") == "on_time late over_budget"
  expect Problem.all
    .map(problem => problem.name)
    .join(" ")
    .starts_with("not_read_yet not_running denied unreadable not_reported")
}

test "part of a row, or one that has nothing to follow, is refused" {
  packed = Packed(heading(), json.decode<Row>(sample))
  saved = packed.pack(none)
  for size in 0..saved.size { expect unpack(saved[..size], none) is none }
  expect unpack(saved + [0], none) is none
  expect unpack(packed.pack(packed), none) is none
}
