// These run the sampler with optional reads that take a good part of an interval, or several.
// Unless a test says otherwise, the interval is a second, any other read or look costs 100us, and
// the rest of a round 200us.
import ./config { Percent, ServiceConfig, Trigger, Wanted }
import ./fake_relay { FakeProcess, FakeRelay, LoggedRead }
import ./meter { Meter }
import ./metrics { ProcFile }
import ./processes { Processes }
import ./rows { Row }
import ./runs { Neighbor, Run, start, watch }

with Meter, Processes = FakeRelay { costs: Map.of_pairs([(ProcFile.smaps_rollup, 1.5s)]) }

fn radio(deadline: Duration) -> ServiceConfig {
  watch("radio", [Wanted { metric: :threads, deadline_seconds: deadline }])
}

fn cache() -> ServiceConfig {
  watch("cache", [Wanted { metric: :open_files }, Wanted { metric: :pss_kb }])
}

fn pss_seconds() -> List<Int> {
  Processes.log.filter(entry => entry.file == :smaps_rollup).map(entry => entry.at.seconds())
}

fn is_on_time(rows: [Row]) -> Bool { rows.all(row => row.schedule == :on_time) }

test "a read that no round has time for waits 600 intervals, and holds nothing up" {
  var run = Run(50, [radio(1s), cache()])
  run.until(100s)
  Processes.costs[:smaps_rollup] = 1ms
  run.until(591s)
  waiting = run.rows_from(10s)
  expect waiting.size == 581 and is_on_time(waiting) and pss_seconds() == [1]
  for row in waiting {
    [open_files, pss] = row.services[1].values else panic("it has two")
    expect open_files.fresh and not pss.fresh
    expect pss.age_ms is some(age) and age >= row.elapsed_ms - 1001
  }

  run.until(800s)
  expect pss_seconds()[..3] == [1, 601, 602]
  later = run.rows_from(601s)
  expect is_on_time(later) and later.all(row => row.services[1].values[1].fresh)
}

test "a slow read is taken in the rounds that have time for it" {
  var run = Run(50, [radio(5s), cache()])
  run.until(301s)
  expect is_on_time(run.rows_from(10s))
  for from in 10..=270 {
    expect pss_seconds().any(second => from <= second < from + 30)
  }
}

test "a read as long as a short interval is tried only now and then" {
  Processes.costs[:smaps_rollup] = 20ms
  var run = Run(10, [radio(20ms), cache()], interval: 20ms)
  run.until(20s)
  expect pss_seconds() == [0, 12] and run.rows.size == 998
  expect run.rows.count(row => row.schedule != :on_time) == 4
}

test "a rare try that's still slow waits as long again, even if others want the whole allowance" {
  Processes.costs[:fd] = 100ms
  Processes.running["cache"] = FakeProcess { growth: 1000 }
  var run = Run(10, [radio(1s), cache()])
  run.until(1300s)
  [first, second, third] = pss_seconds() else panic("it's read three times")

  // Saving up for it takes 15s.
  expect 600 <= second - first <= 617 and 600 <= third - second <= 617
  expect Processes.log.count(entry => entry.file == :fd and 100s <= entry.at < 600s) >= 495
}

test "a rare try goes ahead of reads that are more urgent" {
  Processes.costs[:fd] = 200us
  busy = List.filled_by(30, i => watch("{i}", [Wanted { metric: :open_files }]))
  for service in busy {
    Processes.running[service.name] = FakeProcess { growth: 1000 }
  }

  var run = Run(0.5, [radio(1s), cache()] + busy)
  run.until(1000s)

  // Saving up for it takes 320s.
  expect pss_seconds() is [first, second] and 600 <= second - first <= 925
}

test "a new process's first read is taken, and its cost isn't judged by the old one's" {
  var run = Run(50, [radio(1s), cache()])
  run.until(50s)
  start("cache", 8)
  is_cheap = each(true, false)
  if is_cheap { Processes.costs[:smaps_rollup] = 1ms }
  run.until(100s)

  // It's found at 51s, and the read is then saved up for at the old cost.
  expect pss_seconds() == [1] + List.filled_by(if is_cheap { 47 } else { 1 }, i => 53 + i)
}

test "a trigger that fires after a long quiet still waits for a round that has time" {
  var config = cache()
  config.measurements[1].trigger = Trigger { metric: :open_files, change: 1 }
  var run = Run(50, [Neighbor.read_when_due.config("radio", 5s), config])
  fires_at = each(700..705)
  run.until(fires_at * 1s)
  Processes.running["cache"] = FakeProcess { level: 1 }
  run.until(710s)
  expect is_on_time(run.rows_from(10s))
  expect pss_seconds() is [_, second] and second <= fires_at + 1
}

test "what's saved up for a slow read isn't spent by others while it waits for a round" {
  Processes.costs[:fd] = 400ms
  Processes.running["cache"] = FakeProcess { growth: 1000 }
  var run = Run(20, [Neighbor.read_when_due.config("radio", 2s), cache()])
  run.until(500s)
  expect is_on_time(run.rows_from(20s)) and pss_seconds().size >= 5
  expect Processes.log.count(entry => entry.file == :fd) >= 100
}

test "a slow read doesn't take the rounds that a crowded one's reads are moved to" {
  Processes.costs = Map.of_pairs([(ProcFile.status, 480ms), (ProcFile.smaps_rollup, 1.2s)])
  crowd = List.filled_by(6, i => Neighbor.read_when_due.config("{i}", 5s + i / 2 * 1s))
  var run = Run(100, crowd + [cache()])
  run.until(500s)
  expect is_on_time(run.rows_from(60s))
  run.until(650s)
  expect pss_seconds().size >= 2
}

// The test below generates the load, and judges the sampler by the relay's own log of reads.

type Percentage = Int where 10 <= it <= 100
type Seconds = Int where 1 <= it <= 6
type CostIn50ms = Int where 1 <= it <= 70

data Required { kind: Neighbor, deadline: Seconds, restarts_at: Seconds }
data Load { share: Percentage, pss_cost: CostIn50ms, io_cost: CostIn50ms, is_triggered: Bool }

fn Required.config(self, name: Str) -> ServiceConfig { @kind.config(name, @deadline * 1s) }

// Its values keep growing, so its trigger always fires.
fn Load.config(self) -> ServiceConfig {
  Processes.costs[:smaps_rollup] = @pss_cost * 50ms
  Processes.costs[:io] = @io_cost * 50ms
  Processes.running["cache"] = FakeProcess { growth: 1000 }
  var config = cache()
  if @is_triggered {
    config.measurements[1].trigger = Trigger { metric: :open_files, change: 1 }
  }

  config.measurements.push(Wanted { metric: :read_bytes })
  config
}

// The reads of a file that are its first, or 600 intervals after the one before.
fn rare_tries(file: ProcFile) -> List<LoggedRead> {
  var tries = List<LoggedRead>(), previous = -600
  for entry in Processes.log.filter(entry => entry.file == file) {
    if entry.at.seconds() - previous >= 600 { tries.push(entry) }
    previous = entry.at.seconds()
  }

  tries
}

test "only a first read or a rare try makes required work late, and no read waits for good" (
  load: Load,
  required: [Required; 2],
) {
  var run =
    Run(Percent(load.share), [required[0].config("0"), required[1].config("1"), load.config()])

  // Restarts put the two services' deadlines out of step.
  for second in 0..=6 {
    for index, service in required {
      if not service.kind.is_down() and service.restarts_at == second { start("{index}", 8) }
    }

    run.until((second + 1) * 1s)
  }

  run.until(800s)
  tries = rare_tries(:smaps_rollup) + rare_tries(:io)
  for position, row in run.rows {
    if row.schedule == :on_time { continue }
    previous = if position == 0 { 0s } else { run.rows[position - 1].elapsed_ms * 1ms }

    // It's the row of the try or the next one. A first read isn't paid for beforehand, so it can
    // cause a pause too.
    expect tries.any(entry => {
      pause = if entry.at < 600s { entry.cost * 100 / load.share } else { 0s }
      entry.at <= row.elapsed_ms * 1ms and previous <= entry.at + entry.cost + pause
    })
  }

  for file in [ProcFile.smaps_rollup, :io, :fd] {
    expect Processes.log.any(entry => entry.file == file and entry.at >= 150s)
  }
}
