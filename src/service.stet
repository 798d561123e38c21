// All that's known about one service. Measurements are what the operator sees, and sources are what
// gets scheduled: there's one for each file, however many measurements come from it.
import ./budget { Span }
import ./config { Interval, ServiceConfig, Wanted }
import ./estimates { Cost }
import ./measurement { Measurement }
import ./metrics { Metric, ProcFile, Value }
import ./processes { Outcome, LookOutcome }

// Time is divided into intervals, which are numbered from 0. Each has at most one round of
// readings.
pub type Round = Int where it >= 0

// The config's check sees to it that a deadline is at least one interval.
type Period = Int where it >= 1

pub data Source {
  file: ProcFile,
  // the most rounds from one read to the next, if any of its measurements is required
  period: Period?,
  // The last round in which the next read is on time. While the service is missing, a look that
  // doesn't find it counts as the read.
  due: Round?,
  cost: Cost = Cost(),
  reads: Int = 0,  // since the process was found
  read_at: Span = 0s,
  read_in: Round = 0,
} where period is not none or due is none

pub fn Source.deadline_round(self) -> Round { @due else panic("a required source has a deadline") }

// Its deadline, or a period after that round if that's earlier.
fn Source.due_by(self, since: Round) -> Round? { min(try @due, since + try @period) }

pub fn Source.is_due_in(self, round: Round) -> Bool { @due is some(due) and due <= round }

// Whether this goes before any optional read. A first read is taken as soon as there's room for it,
// and later ones as late as possible.
pub fn Source.needs_read_in(self, round: Round) -> Bool {
  @is_due_in(round) or @due is not none and @reads == 0
}

// How much of `cost` should have been saved up for the next read by this round.
pub fn Source.accrued(self, cost: Duration, round: Round) -> Span {
  (some(period), some(due)) = (@period, @due) else return 0s
  rounds_left = max(due - round, 0)
  cost - cost * rounds_left / period
}

pub fn Source.was_read_in(self, round: Round) -> Bool { @reads > 0 and @read_in == round }

// One read of one file.
pub data Reading {
  outcome: Outcome,
  at: Span,
  round: Round,
  cost: Span,
  replaces_cost: Bool = false,  // whether the file's earlier timings are to be forgotten
}

pub type Service {
  pub readonly config: ServiceConfig,
  pub readonly interval: ProofOnly<Interval>,
  pub readonly pid: Int? = none,

  // When it was last seen to be missing, or its pid file not to name the process that it has now.
  pub readonly missing_at: Span? = none,
  pub readonly measurements: List<Measurement>,
  pub readonly sources: List<Source>,
  pub readonly alive_in: Round = 0,   // when its process was last seen to be alive
  pub readonly looked_at: Span = 0s,  // when the latest look for it began
  pub readonly looked_in: Round = 0,

  // For each metric that has a trigger, the trigger's value when that metric's file was last read.
  baselines: Map<Metric, Value> = Map(),
}
  claim @measurements.size == @config.measurements.size
    and every i, measurement in @measurements { measurement.wanted == @config.measurements[i] }

  // Every measurement has a source, whose period is within its deadline.
  claim every wanted in @config.measurements {
    any source in @sources { source.serves(wanted, @interval) }
  }

  // No file has two sources.
  claim every i in 0..@sources.size {
    every j in 0..i { @sources[i].file != @sources[j].file }
  }

  // A source is never due more than a period after it was last tried.
  claim every source in @sources {
    source.reads >= 0
      and if source.period is some(period) {
        source.due is some(due)
          and (due - period) * @interval.micros() <= @tried_at(source).micros()
      }
  }

  claim @looked_in * @interval.micros() <= @looked_at.micros()

  // A file that has been read isn't due again in the same round.
  claim every source in @sources {
    if @pid is not none and source.reads > 0 and source.due is some(due) { due > source.read_in }
  }

  // A value that has no problem is from the latest read of its file, in the current process.
  claim every measurement in @measurements {
    every source in @sources {
      if measurement.problem is none and measurement.wanted.metric.file == source.file {
        @pid is not none and source.reads > 0 and measurement.last?.at == source.read_at
      }
    }
  }

spec fn Source.serves(self, wanted: Wanted, interval: Interval) -> Bool {
  @file == wanted.metric.file
    and if wanted.deadline_seconds is some(deadline) {
      @period is some(period) and period * interval.micros() <= deadline.micros()
    }
}

// When this file was last read, or else when the service was last seen to be missing.
spec fn Service.tried_at(self, source: Source) -> Span {
  if @pid is not none and source.reads > 0 { source.read_at } else { @missing_at else 0s }
}

pub fn Service.new(config: ServiceConfig, interval: Interval) -> Service {
  claim identical(result.config, config) and result.interval == interval and result.alive_in == 0

  var sources = List<Source>()
  for file in ProcFile.all {
    sharing = config.measurements.filter(wanted => wanted.metric.file == file)
    if sharing.is_empty() { continue }
    deadline = sharing.filter_map(wanted => wanted.deadline_seconds).min()
    period = deadline.map(shortest => Period(shortest / interval))
    sources.push(Source { file, period, due: period.map(rounds => rounds - 1) })
  }

  Service {
    config,
    interval: proof_only(interval),
    measurements: config.measurements.map(wanted => Measurement(wanted)),
    sources,
  }
}

// The shortest of its deadlines, in rounds.
pub fn Service.period(self) -> Int? { @sources.filter_map(source => source.period).min() }

pub fn Service.due(self) -> Round? { @sources.filter_map(source => source.due).min() }

// A pid file is looked at even while the service runs, since a reload leaves the old process alive.
pub fn Service.is_looked_for(self) -> Bool { @pid is none or @config.pid_file is not none }

// The last round in which the next look for it is on time.
pub fn Service.look_due(self) -> Round? {
  if @pid is none { return @due() }
  if @config.pid_file is none { return none }
  @looked_in + try @period()
}

// The earliest round in which a read or a look is due.
pub fn Service.next_deadline(self) -> Round? {
  claim every round: Int {
    if result is none or result is some(due) and round <= due { @is_on_time_in(round) }
  }

  due = try @due()
  if @config.pid_file is none { due } else { min(due, @looked_in + try @period()) }
}

// Whether a read or a look that began in this round would be in time for each of its deadlines.
pub spec fn Service.is_on_time_in(self, round: Int) -> Bool {
  every source in @sources {
    (if source.due is some(due) { round <= due })
      and if @config.pid_file is not none and source.period is some(period) {
        round <= @looked_in + period
      }
  }
}

pub fn Service.has_deadline_before(self, round: Int) -> Bool {
  claim result == not @is_on_time_in(round)

  @sources.any(source => {
    source.due is some(due) and due < round
      or @config.pid_file is not none
        and source.period is some(period)
        and @looked_in + period < round
  })
}

// Each required file was tried within its deadline: it was read, or the service was seen to be
// missing. So a required value that has no problem is within its deadline. Any pid file was looked
// at within each deadline too.
pub spec fn Service.is_within_deadlines(self, now: Span) -> Bool {
  every measurement in @measurements {
    if measurement.wanted.deadline_seconds is some(deadline) {
      (any source in @sources {
        source.file == measurement.wanted.metric.file
          and now.micros() - @tried_at(source).micros() < deadline.micros()
      })
        and if measurement.problem is none {
          measurement.last is some(sample) and now.micros() - sample.at.micros() < deadline.micros()
        }
        and if @config.pid_file is not none {
          now.micros() - @looked_at.micros() < deadline.micros()
        }
    }
  }
}

pub proof fn on_time_is_within_deadlines(service: Service, now: Span) {
  require service.is_on_time_in(now.micros() / service.interval.micros() + 1)
  claim service.is_within_deadlines(now)
}

// As with reads, the first look is taken as soon as possible, and later ones as late as possible.
pub fn Service.needs_look_in(self, round: Round) -> Bool {
  @look_due() is some(due) and (due <= round or @pid is none and @missing_at is none)
}

// A process that's found starts with no values, since the earlier ones may be another's. It may
// have been running since the last look, so being found doesn't put off its deadlines.
pub fn Service.record_look(edit self, outcome: LookOutcome, at: Span, round: Round) {
  require @is_looked_for(), @pid is not none or outcome is not :unchanged
  proved require round * @interval.micros() <= at.micros()
  claim @has_same_periods(old self)
  claim @alive_in == round or @alive_in == old @alive_in
  claim @has_looked(outcome, at, round, old self)

  match outcome {
    :failed(problem) if @pid is none => {
      for edit measurement in @measurements { measurement.record(:failed(problem), at) }
      @mark_missing(at, round)
    }
    :failed(_) | :unchanged => {}
    :found(pid) => {
      // The pid file may have named this process ever since the last look, so the old one's reads
      // don't count for it.
      if @pid is not none {
        @missing_at = @looked_at
        for edit source in @sources { source.due = source.due_by(since: @looked_in) }
      }

      @pid = pid
      @alive_in = round
      @baselines.clear()
      @measurements = @config.measurements.map(wanted => Measurement(wanted))
      for edit source in @sources { source.reads = 0 }
    }
  }

  @looked_at = at
  @looked_in = round
}

// A look that fails counts as a check, and the deadlines run from its round. One that finds a
// process drops the old values, and puts off no deadline. Any other leaves a running service alone.
pub spec fn Service.has_looked(
  self,
  outcome: LookOutcome,
  at: Span,
  round: Round,
  earlier: Service,
) -> Bool {
  @looked_at == at and match outcome {
    :failed(problem) if earlier.pid is none => @pid is none
      and @missing_at == at
      and @has_deadlines_from(round)
      and @measurements.size == earlier.measurements.size
      and every i, measurement in @measurements {
        measurement.has_taken(:failed(problem), at, earlier.measurements[i])
      }
    :failed(_) | :unchanged =>
      identical(self, Service { ..earlier, looked_at: at, looked_in: round })
    :found(pid) => @pid == pid
      and @alive_in == round
      and (every measurement in @measurements { measurement.last is none })
      and every i, source in @sources {
        source.reads == 0 and match (earlier.pid, source.period, earlier.sources[i].due) {
          (some(_), some(period), some(due)) => source.due == min(due, earlier.looked_in + period)
          else => source.due == earlier.sources[i].due
        }
      }
  }
}

spec fn Service.has_deadlines_from(self, round: Round) -> Bool {
  every source in @sources {
    if source.period is some(period) { source.due == round + period }
  }
}

// The next process may start at any time from round `since` on, so the deadlines run from then.
fn Service.mark_missing(edit self, at: Span, since: Round) {
  proved require since * @interval.micros() <= at.micros()
  proved require every measurement in @measurements { measurement.problem is not none }
  claim @has_same_periods(old self)

  @pid = none
  @missing_at = at
  for edit source in @sources { source.due = source.period.map(period => since + period) }
}

pub fn Service.record(edit self, source_index: Size, reading: Reading) {
  proved require @pid is not none and @alive_in <= reading.round
  proved require reading.round * @interval.micros() <= reading.at.micros()
  claim @has_same_periods(old self)
  claim @has_read(@sources[source_index].file, reading.outcome, reading.at, old self)
  claim if reading.outcome is :failed(:not_running) {
    @alive_in == old @alive_in and @has_deadlines_from(@replaceable_since())
  } else {
    @alive_in == reading.round
  }

  claim every index, source in @sources {
    if index == source_index {
      source.reads > 0 and source.read_in == reading.round
    } else {
      source.reads == (old @sources)[index].reads
        and source.read_in == (old @sources)[index].read_in
        and (@pid is none or source.due == (old @sources)[index].due)
    }
  }

  // That file is done with for this round, and the others wait as they did.
  claim every index in 0..@sources.size {
    @awaits_read_in(index, reading.round)
      == (@pid is not none
        and index != source_index
        and (old self).awaits_read_in(index, reading.round))
  }

  edit source = @sources[source_index]
  source.reads += 1
  source.read_at = reading.at
  source.read_in = reading.round
  source.due = source.period.map(period => reading.round + period)
  if reading.replaces_cost { source.cost = Cost() }
  source.cost.observe(reading.cost)

  file = source.file
  has_exited = reading.outcome is :failed(:not_running)
  for edit measurement in @measurements {
    if has_exited or measurement.wanted.metric.file == file {
      measurement.record(reading.outcome, reading.at)
    }
  }

  @reset_triggers(file)

  // An exit doesn't show that the service is still down, since it may have been replaced already.
  if has_exited {
    @mark_missing(reading.at, since: @replaceable_since())
  } else {
    @alive_in = reading.round
  }
}

// A successor may have started once this process was last seen alive, or been named in the pid file
// once that was last looked at.
fn Service.replaceable_since(self) -> Round {
  claim result == @alive_in or result == @looked_in < @alive_in and @config.pid_file is not none

  if @config.pid_file is none { @alive_in } else { min(@alive_in, @looked_in) }
}

// One read gives its outcome and its time to all of that file's measurements, and leaves the others
// alone. An exit goes to them all, and counts as a check.
pub spec fn Service.has_read(
  self,
  file: ProcFile,
  outcome: Outcome,
  at: Span,
  earlier: Service,
) -> Bool {
  has_exited = outcome is :failed(:not_running)
  @pid == (if has_exited { none } else { earlier.pid })
    and @missing_at == (if has_exited { some(at) } else { earlier.missing_at })
    and @measurements.size == earlier.measurements.size
    and every i, measurement in @measurements {
      if has_exited or measurement.wanted.metric.file == file {
        measurement.has_taken(outcome, at, earlier.measurements[i])
      } else {
        identical(measurement, earlier.measurements[i])
      }
    }
}

// Whether it's running, and has a file with a deadline that's due by this round or was never read.
pub spec fn Service.awaits_read_in(self, index: Size, round: Round) -> Bool {
  @pid is not none
    and index < @sources.size
    and @sources[index].due is some(due)
    and (due <= round or @sources[index].reads == 0)
}

pub spec fn Service.has_same_periods(self, other: Service) -> Bool {
  @interval == other.interval
    and @sources.size == other.sources.size
    and every i, source in @sources { source.period == other.sources[i].period }
}

fn Service.reset_triggers(edit self, file: ProcFile) {
  for wanted in @config.measurements {
    trigger = wanted.trigger else continue
    if wanted.metric.file == file and @value_of(trigger.metric) is some(value) {
      @baselines[wanted.metric] = value
    }
  }
}

fn Service.value_of(self, metric: Metric) -> Value? {
  (try @measurements.first_where(each => each.wanted.metric == metric)).last?.value
}

// Whether a cheap value has moved enough to call for a read of this file. If that value wasn't
// known at the last read, it may have moved by any amount.
pub fn Service.is_triggered(self, file: ProcFile) -> Bool {
  @config.measurements.any(wanted => {
    if wanted.metric.file != file { return false }
    trigger = wanted.trigger else return false
    value = @value_of(trigger.metric) else return false
    baseline = @baselines.get(wanted.metric) else return true
    (value - baseline).abs() >= trigger.change
  })
}

// After its first read, a file whose measurements all have triggers waits for one of them, unless
// that read failed.
pub fn Service.is_worth_reading(self, source: Source) -> Bool {
  @is_triggered(source.file) or @measurements.any(each => {
    each.wanted.metric.file == source.file
      and (each.wanted.trigger is none or each.problem is not none)
  })
}

// One read refreshes all of a file's measurements, so their speeds add up.
pub fn Service.speed_of(self, file: ProcFile) -> F64 {
  @measurements.sum(each => if each.wanted.metric.file == file { each.speed() } else { 0.0 })
}
