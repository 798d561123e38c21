import ./config

fn running(take measurements: List<Wanted>) -> Service {
  var service = Service(ServiceConfig { name: "radio", process: "radio", measurements }, 1s)
  service.record_look(:found(7), 0s, 0)
  service
}

fn reading_of(text: Str, round: Round) -> Reading {
  Reading { outcome: :ok(:bytes(copy text.bytes)), at: round * 1s, round, cost: 10us }
}

test "measurements from one file share a source, which has their shortest deadline" {
  var service = running([
    Wanted { metric: :rss_kb, deadline_seconds: 10s },
    Wanted { metric: :swap_kb, deadline_seconds: 3.9s },
    Wanted { metric: :virtual_kb },
  ])
  expect service.sources.size == 1 and service.sources[0].needs_read_in(0)

  service.record(0, reading_of("VmSize: 3\nVmRSS: 1\nVmSwap: 2\n", 1))
  expect service.measurements.filter_map(each => each.last?.value) == [1, 2, 3]
  expect not service.sources[0].needs_read_in(3) and service.sources[0].needs_read_in(4)
}

test "a trigger isn't compared with the last process's value" {
  trigger = config.Trigger { metric: :rss_kb, change: 100 }
  var service = running([Wanted { metric: :rss_kb }, Wanted { metric: :pss_kb, trigger }])
  service.record(0, reading_of("VmRSS: 1\n", 0))
  service.record(1, reading_of("Pss: 1\n", 0))
  expect not service.is_triggered(:smaps_rollup)

  service.record(0, Reading { ..reading_of("", 1), outcome: :failed(:not_running) })
  service.record_look(:found(8), 2s, 2)
  service.record(1, reading_of("Pss: 1\n", 2))
  service.record(0, reading_of("VmRSS: 1\n", 3))
  expect service.is_triggered(:smaps_rollup)
}

test "an exit marks every value, and the next process inherits none" {
  var service =
    running([Wanted { metric: :rss_kb, deadline_seconds: 1h }, Wanted { metric: :pss_kb }])
  service.record(0, reading_of("VmRSS: 1\n", 0))
  service.record(1, Reading { ..reading_of("", 1), outcome: :failed(:not_running) })
  expect service.pid is none and service.due() == 3600
  expect service.measurements.all(each => each.problem == :not_running)
  expect service.measurements[0].last?.value == 1

  service.record_look(:found(8), 2s, 2)
  expect service.measurements.all(each => each.last is none)
  expect service.sources[0].needs_read_in(2)
}
