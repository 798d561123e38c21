// These run the sampler while a service's pid file changes. The interval is a second. A read or a
// look by pid file costs 100us, and the rest of a round 200us.
import ./config { ServiceConfig, Wanted }
import ./fake_relay { FakeProcess, FakeRelay }
import ./history { Row }
import ./meter { Meter }
import ./processes { Problem, Processes }
import ./runs { Run, by_name, by_pid_file, look_times, stop }

with Meter, Processes = FakeRelay {}

fn proxy() -> ServiceConfig {
  var config = by_pid_file("proxy", 5s)
  config.measurements.push(Wanted { metric: :cpu_ms })
  config
}

// At 10.5s the pid file names pid 8, whose values are 53. Pid 7 lives on, and its values are 0.
fn Run.reload_proxy(edit self) {
  @until(10.5s)
  Processes.reload("proxy", FakeProcess { pid: 8, level: 53 })
  @until(60s)
}

fn shows_fresh(row: Row, pid: Int) -> Bool {
  shown = row.services[0]
  shown.pid == pid and shown.values[0].fresh and shown.checked_age_ms is none
}

fn Run.has_had_no_trouble(self) -> Bool {
  @rows.all(row => row.schedule == :on_time) and @log.is_empty()
}

test "a service moves to the process that its pid file names, within its deadline" {
  var run = Run(0.5, [proxy()])
  run.reload_proxy()
  expect run.rows_from(16s).all(row => shows_fresh(row, 8))
  for row in run.rows.filter(row => row.services[0].pid == 8) {
    expect row.services[0].values.all(entry => entry.value != 0)
  }

  expect run.has_had_no_trouble()
}

test "a service keeps its live process while its pid file is no good" {
  var run = Run(0.5, [proxy()])

  // The file is removed, empty, a pipe, names a stranger, and then is denied.
  problems: List<Problem> = [:not_running, :not_running, :unreadable, :not_running, :denied]
  for step, problem in problems {
    run.until(step * 10s + 10.5s)
    Processes.bad_pid_files["proxy"] = problem
  }

  run.until(61s)
  expect run.rows.size == 61 and run.rows.all(row => shows_fresh(row, 7))
  expect run.rows[1..].all(row => row.services[0].values.all(entry => entry.problem is none))
  expect run.has_had_no_trouble()
}

test "looking at a running service's pid file counts in the share that's needed" {
  var run = Run(0.5, [by_pid_file("proxy", 1s)])
  run.until(20s)
  expect run.rows_from(2s).all(row => row.required_percent == 0.04) and run.has_had_no_trouble()
}

test "if a running service's pid file doesn't fit the allowance, that's reported" {
  var run = Run(0.035, [by_pid_file("proxy", 1s)])
  run.until(100s)
  expect run.rows_from(10s).all(row => row.schedule == :over_budget and shows_fresh(row, 7))
  expect run.log
    == ["deadlines don't fit the allowance: they need 0.0400% of a processor, and have 0.0350%"]
}

test "a service with no deadline follows its pid file too" {
  var run = Run(0.5, [by_pid_file("proxy", none)])
  run.reload_proxy()
  expect run.rows_from(20s).all(row => shows_fresh(row, 8)) and run.has_had_no_trouble()
}
