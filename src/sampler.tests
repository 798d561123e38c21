// These run the sampler on a simulated relay. The share is 1% and the interval is a second, so each
// round earns 10ms, and the overdraft is 100ms.
import ./config { ServiceConfig, Wanted }
import ./fake_relay { FakeProcess, FakeRelay }
import ./metrics { Metric, ProcFile }
import ./processes { Processes }

with Meter, Processes = FakeRelay {}

fn required(metric: Metric, deadline: Duration) -> Wanted {
  Wanted { metric, deadline_seconds: deadline }
}

fn watch(name: Str, take measurements: List<Wanted>) -> ServiceConfig {
  ServiceConfig { name, process: name, measurements }
}

fn sampler_for(take services: List<ServiceConfig>) -> Sampler {
  Sampler(Config { cpu_percent: 1, services })
}

// `overhead` is what it costs to write a row and wake again.
fn Sampler.run_until(edit self, end: Duration, overhead: Duration = 200us) -> List<Row> {
  var rows = List<Row>()
  while Meter.time < end {
    rows.push(@run_round())
    Meter.work(overhead)
    Meter.time = max(Meter.time, @next_start())
  }

  rows
}

// The second in which each read of a file began.
fn read_times(service: Str, file: ProcFile) -> List<Int> {
  Processes.log
    .filter(entry => entry.service == service and entry.file == file)
    .map(entry => entry.at.seconds())
}

test "measurements from one file share one read" {
  var sampler = sampler_for([
    watch("radio", [required(:rss_kb, 1s), required(:swap_kb, 1s), required(:virtual_kb, 2s)]),
  ])
  rows = sampler.run_until(3s)
  expect Processes.log.size == 3
  expect rows.all(row => row.services[0].values.count(entry => entry.fresh) == 3)
  expect rows[2].services[0].files == [history.FileRow { file: :status, reads: 3, cost_us: 100 }]
}

test "required readings that nearly fill the allowance borrow, and meet every deadline" {
  Processes.costs = Map.of_pairs([(ProcFile.status, 3ms), (ProcFile.smaps_rollup, 33ms)])
  var sampler = sampler_for([watch("radio", [required(:rss_kb, 1s), required(:pss_kb, 5s)])])
  rows = sampler.run_until(100s)
  expect rows.size == 100 and rows[0].balance_us < 0
  expect rows.all(row => row.services[0].values.all(entry => entry.fresh))
  expect read_times("radio", :smaps_rollup).size == 20
}

test "required readings that don't fit take turns, and stay within the allowance" {
  Processes.costs[:status] = 20ms
  names = ["a", "b", "c"]
  var sampler = sampler_for(names.map(name => watch(name, [required(:rss_kb, 1s)])))
  rows = sampler.run_until(600s)
  expect Meter.used <= 6s + 100ms + 21ms
  for name in names { expect 100 <= read_times(name, :status).size <= 102 }
  expect rows.last_items(100).all(row => row.services.count(shown => shown.values[0].fresh) == 1)
}

test "if waking up costs more than a round earns, rounds are skipped and reading goes on" {
  var sampler = sampler_for([watch("radio", [required(:rss_kb, 1s)])])
  rows = sampler.run_until(600s, overhead: 50ms)
  expect 115 <= rows.size <= 122 and Meter.used <= 6s + 100ms
  expect rows.all(row => row.services[0].values[0].fresh)
}

test "a service that restarts is found again" {
  var sampler = sampler_for([watch("radio", [required(:rss_kb, 1s)])])
  _ = sampler.run_until(2s)
  Processes.running["radio"] = FakeProcess { is_running: false }
  for row in sampler.run_until(5s) {
    entry = row.services[0].values[0]
    expect row.services[0].pid is none and entry.problem == :not_running and not entry.fresh
  }

  Processes.running["radio"] = FakeProcess { pid: 8, level: 5 }
  radio = sampler.run_until(6s)[0].services[0]
  expect radio.pid == 8 and radio.values[0].value == 5 and radio.values[0].fresh
}

test "looking for a service that's down takes a tenth of the allowance" {
  Processes.search_cost = 30ms
  Processes.running["down"] = FakeProcess { is_running: false }
  var sampler = sampler_for(["down", "up"].map(name => watch(name, [required(:rss_kb, 1s)])))
  _ = sampler.run_until(300s)
  expect Processes.searches == 10 and read_times("up", :status).size == 300
}
