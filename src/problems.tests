// These run the sampler while readings can't be taken, and check its warnings. The interval is a
// second. A read or a look costs 100us, and the rest of a round 200us.
import ./config { ServiceConfig, Wanted }
import ./fake_relay { FakeRelay }
import ./meter { Meter }
import ./metrics { Metric, ProcFile }
import ./processes { Problem, Processes }
import ./runs { Run, by_name, by_pid_file, start, stop }

with Meter, Processes = FakeRelay {}

const open_files = Wanted { metric: :open_files, deadline_seconds: 2s }

test "a required reading that's denied is logged once, and so is its recovery" {
  measurements: List<Wanted> = [open_files, Wanted { metric: :read_bytes }]
  var run = Run(0.5, [ServiceConfig { ..by_name("radio", none), measurements }])
  run.until(10.5s)
  Processes.denied = [:fd, :io]
  run.until(12s)
  expect run.log == ["service radio: required reading open_files is denied"]

  run.until(30.5s)
  Processes.denied = []
  run.until(40s)
  expect run.log.size == 1

  run.until(41s)
  expect run.log[1] == "service radio: required reading open_files has recovered"

  run.until(100s)
  expect run.log.size == 2 and run.rows.all(row => row.schedule == :on_time)
}

test "a problem that comes and goes is logged once, and a service that's down isn't" {
  Processes.bad_pid_files["dns"] = :unreadable
  stop("vpn")
  services = [by_name("radio", none), by_pid_file("dns", none), by_name("vpn", none)]
  var run =
    Run(0.5, services.map(service => ServiceConfig { ..service, measurements: [open_files] }))
  for turn in 0..40 {
    Processes.denied = if turn % 2 == 0 { [:fd] } else { [] }
    run.until((turn + 1) * 3s)
  }

  expect run.log == [
    "service radio: required reading open_files is denied",
    "service dns: required reading open_files is unreadable",
  ]
}

// The test below generates what happens to two services, and judges the log by the rows.

type Seconds = Int where 1 <= it <= 14
type Which = Int where 0 <= it <= 1

type Event = deny(ProcFile) | allow_all | spoil_pid_file(Which, Bool) | stop(Which) | start(Which)

const watched = [Metric.rss_kb, :swap_kb, :open_files]

fn Event.apply(self) {
  match self {
    :deny(file) => Processes.denied.push(file)
    :allow_all => Processes.denied.clear()
    :spoil_pid_file(which, is_denied) => Processes.bad_pid_files["s{which}"] = if is_denied {
      :denied
    } else {
      :unreadable
    }
    :stop(which) => stop("s{which}")
    :start(which) => {
      start("s{which}", Meter.time.ms())
      _ = Processes.bad_pid_files.swap_remove("s{which}")
    }
  }
}

// `problems` has what each row so far has shown of one reading, and `earlier` and `added` what was
// logged of it before the last row and with it.
fn check_log(problems: [Problem?], earlier: [Text], added: [Text]) {
  is_warned_of = earlier.last() is some(line) and not line.ends_with("has recovered")
  if not is_warned_of and problems[problems.size - 1] is some(problem) {
    if problem is :denied | :unreadable | :not_reported {
      expect added is [line] and line.ends_with(problem.name)
      return
    }
  }

  if is_warned_of and problems.last_items(10).all(problem => problem is none) {
    expect added is [line] and line.ends_with("has recovered")
  } else {
    expect added.is_empty()
  }
}

test "a required reading's trouble is always logged, once until it recovers" (
  deadlines: [[Seconds?; 3]; 2],
  events: [(Event, Seconds); 10],
) {
  services = List.filled_by(2, which => {
    measurements = List.filled_by(3, i => {
      Wanted { metric: watched[i], deadline_seconds: deadlines[which][i].map(each => each * 1s) }
    })

    ServiceConfig { ..by_pid_file("s{which}", none), measurements }
  })

  var run = Run(0.5, services)
  for (event, seconds) in events {
    event.apply()
    for _ in 0..seconds {
      logged = run.log.size
      run.until(Meter.time + 1s)
      for which in 0..2 {
        for i, metric in watched {
          subject = "service s{which}: required reading {metric.name} "
          earlier = run.log[..logged].filter(line => line.starts_with(subject))
          added = run.log[logged..].filter(line => line.starts_with(subject))
          if deadlines[which][i] is none {
            expect added.is_empty()
          } else {
            check_log(run.rows.map(row => row.services[which].values[i].problem), earlier, added)
          }
        }
      }
    }
  }

  expect run.rows.all(row => row.schedule == :on_time)
}
