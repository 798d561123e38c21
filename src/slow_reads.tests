// These run the sampler with optional reads that take a good part of an interval, or several.
// Unless a test says otherwise, the interval is a second, any other read or look costs 100us, and
// the rest of a round 200us.
import ./config { ServiceConfig, Trigger, Wanted }
import ./fake_relay { FakeProcess, FakeRelay }
import ./history { Row }
import ./meter { Meter }
import ./metrics { ProcFile }
import ./processes { Processes }
import ./runs { Run, by_name }

with Meter, Processes = FakeRelay { costs: Map.of_pairs([(ProcFile.smaps_rollup, 1.5s)]) }

fn watch(name: Str, take measurements: List<Wanted>) -> ServiceConfig {
  ServiceConfig { ..by_name(name, none), measurements }
}

fn radio(deadline: Duration) -> ServiceConfig {
  watch("radio", [Wanted { metric: :threads, deadline_seconds: deadline }])
}

fn cache() -> ServiceConfig {
  watch("cache", [Wanted { metric: :open_files }, Wanted { metric: :pss_kb }])
}

fn pss_seconds() -> List<Int> {
  Processes.log.filter(entry => entry.file == :smaps_rollup).map(entry => entry.at.seconds())
}

fn is_on_time(rows: [Row]) -> Bool { rows.all(row => row.schedule == :on_time) }

test "a read that no round has time for waits 600 intervals, and holds nothing up" {
  var run = Run(50, [radio(1s), cache()])
  run.until(100s)
  Processes.costs[:smaps_rollup] = 1ms
  run.until(591s)
  waiting = run.rows_from(10s)
  expect waiting.size == 581 and is_on_time(waiting) and pss_seconds() == [1]
  for row in waiting {
    [open_files, pss] = row.services[1].values else panic("it has two")
    expect open_files.fresh and not pss.fresh
    expect pss.age_ms is some(age) and age >= row.elapsed_ms - 1001
  }

  run.until(800s)
  expect pss_seconds()[..3] == [1, 601, 602]
  later = run.rows_from(601s)
  expect is_on_time(later) and later.all(row => row.services[1].values[1].fresh)
}

test "a slow read is taken in the rounds that have time for it" {
  var run = Run(50, [radio(5s), cache()])
  run.until(301s)
  expect is_on_time(run.rows_from(10s))
  for from in 10..=270 {
    expect pss_seconds().any(second => from <= second < from + 30)
  }
}

test "a read as long as a short interval is tried only now and then" {
  Processes.costs[:smaps_rollup] = 20ms
  var run = Run(10, [radio(20ms), cache()], interval: 20ms)
  run.until(20s)
  expect pss_seconds() == [0, 12] and run.rows.size == 998
  expect run.rows.count(row => row.schedule != :on_time) == 4
}
