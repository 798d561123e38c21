// These run the sampler while a service's pid file changes. The interval is a second. A read or a
// look by pid file costs 100us, and the rest of a round 200us.
import ./config { Percent, ServiceConfig, Wanted }
import ./fake_relay { FakeProcess, FakeRelay }
import ./meter { Meter }
import ./processes { Problem, Processes }
import ./rows { Row }
import ./runs { Run, by_name, by_pid_file, look_times, stop }

with Meter, Processes = FakeRelay {}

fn proxy() -> ServiceConfig {
  var config = by_pid_file("proxy", 5s)
  config.measurements.push(Wanted { metric: :cpu_ms })
  config
}

// At 10.5s the pid file names pid 8, whose values are 53. Pid 7 lives on, and its values are 0.
fn Run.reload_proxy(edit self) {
  @until(10.5s)
  Processes.reload("proxy", FakeProcess { pid: 8, level: 53 })
  @until(60s)
}

fn shows_fresh(row: Row, pid: Int) -> Bool {
  shown = row.services[0]
  shown.pid == pid and shown.values[0].fresh and shown.checked_age_ms is none
}

test "a service moves to the process that its pid file names, within its deadline" {
  var run = Run(0.5, [proxy()])
  run.reload_proxy()
  expect run.rows_from(16s).all(row => shows_fresh(row, 8))
  for row in run.rows.filter(row => row.services[0].pid == 8) {
    expect row.services[0].values.all(entry => entry.value != 0)
  }

  expect run.has_had_no_trouble()
}

test "a service keeps its live process while its pid file is no good" {
  var run = Run(0.5, [proxy()])

  // The file is removed, empty, a pipe, names a stranger, and then is denied.
  problems: List<Problem> = [:not_running, :not_running, :unreadable, :not_running, :denied]
  for step, problem in problems {
    run.until(step * 10s + 10.5s)
    Processes.bad_pid_files["proxy"] = problem
  }

  run.until(61s)
  expect run.rows.size == 61 and run.rows.all(row => shows_fresh(row, 7))
  expect run.rows[1..].all(row => row.services[0].values.all(entry => entry.problem is none))
  expect run.has_had_no_trouble()
}

test "looking at a running service's pid file counts in the share that's needed" {
  var run = Run(0.5, [by_pid_file("proxy", 1s)])
  run.until(20s)
  expect run.rows_from(2s).all(row => row.required_percent == 0.04) and run.has_had_no_trouble()
}

test "if a running service's pid file doesn't fit the allowance, that's reported" {
  var run = Run(0.035, [by_pid_file("proxy", 1s)])
  run.until(100s)
  expect run.rows_from(10s).all(row => row.schedule == :over_budget and shows_fresh(row, 7))
  expect run.log
    == ["deadlines don't fit the allowance: they need 0.0400% of a processor, and have 0.0350%"]
}

test "a service with no deadline follows its pid file too" {
  var run = Run(0.5, [by_pid_file("proxy", none)])
  run.reload_proxy()
  expect run.rows_from(20s).all(row => shows_fresh(row, 8)) and run.has_had_no_trouble()
}

test "the old process's exit doesn't put off the look at a pid file that has moved on" {
  for i in 0..50 { stop("{i}") }  // These use up the tenth, which would pay for an early look.
  var run =
    Run(0.1, [by_pid_file("proxy", 10s)] + List.filled_by(50, i => by_pid_file("{i}", none)))
  run.until(100.5s)
  Processes.reload("proxy", FakeProcess { pid: 8 })
  run.until(100s + each(2..10) * 1s)
  Processes.lingering.clear()
  run.until(130s)
  expect run.rows_from(110s).all(row => shows_fresh(row, 8)) and run.has_had_no_trouble()
}

test "a look at a running service's pid file that's missed is late" {
  var run = Run(0.5, [proxy()])
  run.until(5s)  // Its file was read at 4s, so only the look is due.
  Meter.time = 6s
  run.until(8s)
  expect run.rows_from(6s).map(row => row.schedule) == [:late, :on_time]
}

test "required pid files of running services leave the tenth to a service that's missing" {
  Processes.scan_cost = 4ms
  stop("vpn")
  var run = Run(0.5, List.filled_by(20, i => by_pid_file("{i}", 2s)) + [by_name("vpn", none)])
  run.until(200s)
  expect look_times("vpn").count(at => at >= 100s) >= 11 and run.has_had_no_trouble()
}

test "pid files that come due together don't hold up the next round" {
  deadline: Duration? = each(none, some(2s))
  crowd = List.filled_by(300, i => by_pid_file("{i}", deadline))
  var run = Run(50, [by_name("radio", 20ms)] + crowd, interval: 20ms)
  run.until(10s)
  expect run.rows_from(3s).size == 350 and run.rows_from(3s).all(row => row.schedule == :on_time)
  expect look_times("299").any(at => at >= 8s)
}

test "pid files of services with no deadline don't take all that the deadlines leave" {
  Processes.costs[:stat] = 4.5ms
  radio = ServiceConfig {
    ..by_name("radio", none),
    measurements: [Wanted { metric: :threads, deadline_seconds: 1s }],
  }

  var run = Run(0.5, [radio] + List.filled_by(10, i => by_pid_file("{i}", none)))
  run.until(600s)
  expect Processes.log.count(entry => entry.service == "9" and entry.at >= 300s) >= 10
  expect look_times("9").count(at => at >= 300s) >= 10
}

// The tests below generate the services and what happens to them, and judge the sampler by what the
// relay knows.

type Hundredths = Int where 3 <= it <= 30  // of a percent
type Tenths = Int where 10 <= it <= 120    // of a second
type Which = Int where 0 <= it <= 2

// They're for different files.
type Deadlines = [Tenths?; 2]

type Event = reload | end_old_processes | stop | spoil_pid_file | stall(Tenths)

data Step { after: Tenths, service: Which, event: Event }

fn service_with(index: Which, deadlines: Deadlines) -> ServiceConfig {
  [first, second] =
    deadlines.map(deadline => deadline.map(tenths => tenths * 100ms)) else panic("there are two")
  var config = by_pid_file("s{index}", first)
  config.measurements.push(Wanted { metric: :threads, deadline_seconds: second })
  config
}

// Each process's values are its pid, which is the time at which it was first named.
fn Step.apply(self, time: Duration) {
  name = "s{@service}"
  match @event {
    :reload => {
      Processes.reload(name, FakeProcess { pid: time.ms(), level: time.ms() })
      _ = Processes.bad_pid_files.swap_remove(name)
    }
    :end_old_processes => Processes.lingering.retain((key, _) => key.0 != name)
    :stop => stop(name)
    :spoil_pid_file => Processes.bad_pid_files[name] = :unreadable
    :stall(tenths) => Processes.stalls[:status] = tenths * 20ms
  }
}

fn check_named_process_is_shown(row: Row, index: Which, deadlines: Deadlines) {
  shown = row.services[index]
  if shown.pid is some(pid) {
    expect shown.values.all(entry => entry.value is none or entry.value == pid)
  }

  named = Processes.running.get(shown.name) else panic("the test starts it")
  is_named = named.is_running and not Processes.bad_pid_files.has(shown.name)
  if not is_named or row.schedule != :on_time { return }
  for position, deadline in deadlines {
    if deadline is some(tenths) and row.elapsed_ms - named.pid > tenths * 100 {
      expect shown.pid == named.pid and shown.values[position].fresh
    }
  }
}

fn run_through(steps: [Step], share: Hundredths, services: [Deadlines; 3]) -> Run {
  for index in 0..3 { Processes.running["s{index}"] = FakeProcess { pid: 0 } }
  var run = Run(Percent.units(share * 100), List.filled_by(3, i => service_with(i, services[i])))
  var time = 0s
  for step in steps {
    checked = run.rows.size
    time += step.after * 100ms
    run.until(time)
    for row in run.rows[checked..] {
      for index in 0..3 { check_named_process_is_shown(row, index, services[index]) }
    }

    step.apply(time)
  }

  run
}

test "a process that has been named for a deadline is shown, or the schedule says otherwise" (
  share: Hundredths,
  services: [Deadlines; 3],
  steps: [Step; 12],
) {
  _ = run_through(steps, share, services)
}

// Each second, the round, six reads and three looks need at most 0.11%.
test "reloads that fit the allowance leave the schedule on time" (
  services: [Deadlines; 3],
  steps: [Step; 12],
) {
  run = run_through(steps.filter(step => step.event is not :stall(_)), 15, services)
  expect run.rows.all(row => row.schedule == :on_time)
}

test "pid files of running services with no deadline keep to a tenth of the allowance" (
  share: Hundredths,
) {
  var run = Run(Percent.units(share * 100), List.filled_by(5, i => by_pid_file("{i}", none)))
  run.until(200s)
  tenth = 200s * share / 100_000
  expect tenth / 2 <= Processes.looks.sum(look => look.cost) <= tenth + 500us
}
