// These run the sampler with scans that take several intervals. Unless a test says otherwise, the
// interval is a second, a read or a look by pid file costs 100us, and the rest of a round 200us.
import ./config { Percent, ServiceConfig, Wanted }
import ./fake_relay { FakeRelay }
import ./meter { Meter }
import ./processes { Processes }
import ./runs { Neighbor, Run, by_name, by_pid_file, is_back, look_times, start, stop }

with Meter, Processes = FakeRelay {}

test "a scan that's longer than an interval pauses for the reads that are due" {
  Processes.scan_cost = 2.5s
  stop("vpn")
  var run = Run(100, [by_pid_file("dns", 1s), by_name("vpn", none)])
  run.until(60s)
  expect run.rows.size == 60 and run.rows.all(row => row.schedule == :on_time)
  expect run.rows[2].services[1].checked_age_ms is some(age) and age >= 2500
}

test "a long scan pauses for a running service's pid file" {
  Processes.scan_cost = 7.3s
  stop("vpn")
  var proxy = by_pid_file("proxy", 5s)
  proxy.measurements.push(Wanted { metric: :cpu_ms })
  var run = Run(100, [proxy, by_name("vpn", none)])
  run.until(600s)
  expect run.has_had_no_trouble()
}

test "a paused scan's deadline counts from when it began, since it misses what starts later" {
  Processes.scan_cost = 2.5s
  stop("radio")
  deadline = each(5s, 4s)  // Two scans fit in the first, but not in the second.
  var run = Run(100, [by_pid_file("dns", 1s), by_name("radio", deadline)])
  run.until(1s)
  start("radio", 8)
  run.until(20s)
  expect look_times("radio").map(at => at.seconds()) == [0, 1, 2, 3, 4, 5]
  expect run.rows[4].services[1].checked_age_ms == 4900
  late = run.rows
    .filter(row => row.schedule != :on_time)
    .map(row => (row.elapsed_ms / 1000, row.schedule))
  expect late == if deadline == 5s { [] } else { [(4, :late), (5, :late)] }
  expect run.rows_from(5s).all(row => is_back(row.services[1]))
}

test "a scan that takes several intervals ends by its deadline, if that fits" {
  Processes.scan_cost = 25ms
  stop("dns")
  (percent, interval, deadline) = each((10, 10ms, 1s), (5, 20ms, 5s))
  var run =
    Run(Percent(percent), [by_pid_file("radio", interval), by_name("dns", deadline)], interval)
  run.until(2s)
  run.log.clear()
  run.until(30s)
  rows = run.rows_from(2s)
  expect rows.size == 28s / interval and run.log.is_empty()
  expect rows.all(row => row.schedule == :on_time and row.services[0].values[0].fresh)
}

test "a scan that takes several intervals is over budget if it doesn't fit" {
  Processes.scan_cost = 25ms
  stop("dns")
  var run = Run(2, [by_pid_file("radio", 10ms), by_name("dns", 1s)], interval: 10ms)
  run.overhead = each(0us, 200us)
  run.until(30s)
  expect run.rows_from(5s).all(row => row.schedule == :over_budget)
}

test "a long scan leaves time for the reads that have to be moved out of a crowded round" {
  Processes.scan_cost = 4s
  Processes.costs[:status] = 350ms
  stop("vpn")
  crowd = [3s, 3s, 4s, 4s, 5s]
  neighbors = List.filled_by(crowd.size, i => Neighbor.read_when_due.config("{i}", crowd[i]))
  var run = Run(70, neighbors + [by_name("vpn", 60s)])
  run.until(1000s)
  expect run.rows_from(150s).all(row => row.schedule == :on_time)
}

// The test below generates the scan, and the work that it has to pause for.

type ScanCostIn100ms = Int where 1 <= it <= 60
type CostIn10ms = Int where 0 <= it <= 30
type CostIn100ms = Int where 0 <= it <= 30
type Seconds = Int where 1 <= it <= 12
type LongDeadline = Int where 50 <= it <= 70

// One that had to be scanned for too would shorten the scan's deadline.
type NeighborOfScan = Neighbor where it is not :down_without_pid_file

data Crowd {
  scan: ScanCostIn100ms,
  deadline: LongDeadline,
  neighbors: [(NeighborOfScan, Seconds); 2],
  required_read: CostIn10ms,
  optional_read: CostIn100ms,
  is_tight: Bool,
}

// A tight share has a fifth more than the reads need, and half as much again as one scan in each
// deadline does. Starting up runs up a debt, and so may the optional file's first read, which is
// taken whatever it costs. Each gets 150s to be repaid.
test "however long a scan is, and whatever it pauses for, deadlines that fit are met" (
  crowd: Crowd,
) {
  Processes.scan_cost = crowd.scan * 100ms
  Processes.costs[:status] = crowd.required_read * 10ms + 100us
  Processes.costs[:smaps_rollup] = crowd.optional_read * 100ms + 100us
  stop("vpn")
  cache = ServiceConfig { ..by_name("cache", none), measurements: [Wanted { metric: :pss_kb }] }
  var services: List<ServiceConfig> = [
    Neighbor.read_when_due.config("vpn", crowd.deadline * 1s),
    cache,
  ]
  var each_second =
    1ms + (Processes.scan_cost + crowd.required_read * 10ms) * 3 / 2 / crowd.deadline
  for i, (neighbor, seconds) in crowd.neighbors {
    services.push(neighbor.config("{i}", seconds * 1s))
    each_second += (crowd.required_read * 12ms + 300us) / seconds
  }

  share = if crowd.is_tight { max(each_second.micros(), 50_000) } else { 1_000_000 }
  var run = Run(Percent.units(share), services)
  run.until(300s)
  start("vpn", 8)
  run.until(450s)

  // An early read has to end within nine tenths of a round, after both neighbors' reads.
  if Processes.costs[:status] * 3 < 900ms { stop("vpn") }
  run.until(550s)
  first_read = Processes.log.first_where(entry => entry.service == "cache")?.at else forever
  for row in run.rows_from(150s) {
    time = row.elapsed_ms * 1ms
    if first_read <= time < first_read + 150s { continue }
    expect row.schedule == :on_time
    if 300s + crowd.deadline * 1s <= time < 450s { expect is_back(row.services[0]) }
  }
}
