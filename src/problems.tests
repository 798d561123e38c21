// These run the sampler while readings can't be taken, and check its warnings. The interval is a
// second. A read or a look costs 100us, and the rest of a round 200us.
import ./config { ServiceConfig, Wanted }
import ./fake_relay { FakeRelay }
import ./meter { Meter }
import ./processes { Processes }
import ./runs { Run, by_name, by_pid_file, stop }

with Meter, Processes = FakeRelay {}

const open_files = Wanted { metric: :open_files, deadline_seconds: 2s }

test "a required reading that's denied is logged once, and so is its recovery" {
  measurements: List<Wanted> = [open_files, Wanted { metric: :read_bytes }]
  var run = Run(0.5, [ServiceConfig { ..by_name("radio", none), measurements }])
  run.until(10.5s)
  Processes.denied = [:fd, :io]
  run.until(12s)
  expect run.log == ["service radio: required reading open_files is denied"]

  run.until(30.5s)
  Processes.denied = []
  run.until(40s)
  expect run.log.size == 1

  run.until(41s)
  expect run.log[1] == "service radio: required reading open_files has recovered"

  run.until(100s)
  expect run.log.size == 2 and run.rows.all(row => row.schedule == :on_time)
}

test "a problem that comes and goes is logged once, and a service that's down isn't" {
  Processes.bad_pid_files["dns"] = :unreadable
  stop("vpn")
  services = [by_name("radio", none), by_pid_file("dns", none), by_name("vpn", none)]
  var run =
    Run(0.5, services.map(service => ServiceConfig { ..service, measurements: [open_files] }))
  for turn in 0..40 {
    Processes.denied = if turn % 2 == 0 { [:fd] } else { [] }
    run.until((turn + 1) * 3s)
  }

  expect run.log == [
    "service radio: required reading open_files is denied",
    "service dns: required reading open_files is unreadable",
  ]
}
