// One measurement of one service: its last value, and how the history shows it.
import json { Json }
import ./budget { Span }
import ./config { Wanted }
import ./estimates { Speed }
import ./metrics { Metric, Value }
import ./processes { Outcome, Problem }

// `at` is when the read began, so the value is never older than it seems.
pub data Sample { value: Value, at: Span }

pub type Measurement {
  pub readonly wanted: Wanted,
  pub readonly last: Sample? = none,
  pub readonly problem: Problem? = :not_read_yet,  // what went wrong with the latest attempt
  learned_speed: Speed = Speed(),
}

pub fn Measurement.new(wanted: Wanted) -> Measurement { Measurement { wanted } }

// Takes this measurement's value from a read of its file.
pub fn Measurement.record(edit self, outcome: Outcome, at: Span) {
  claim @has_taken(outcome, at, old self)

  match outcome {
    :failed(problem) => @problem = problem
    :ok(contents) => match @wanted.metric.extract(contents) {
      none => @problem = :not_reported
      some(value) => @keep(Sample { value, at })
    }
  }
}

// A value gets a new time only by being read again.
pub spec fn Measurement.has_taken(self, outcome: Outcome, at: Span, earlier: Measurement) -> Bool {
  if @wanted != earlier.wanted { return false }
  match outcome {
    :failed(problem) => @last == earlier.last and @problem == problem
    :ok(contents) => match @wanted.metric.extract(contents) {
      none => @last == earlier.last and @problem == :not_reported
      some(value) => @last == Sample { value, at } and @problem is none
    }
  }
}

fn Measurement.keep(edit self, sample: Sample) {
  if @last is some(previous) {
    steps = F64((sample.value - previous.value).abs()) / F64(@wanted.metric.step)
    @learned_speed.observe(steps, sample.at - previous.at)
  }

  @last = sample
  @problem = none
}

// A value that can't be read is worth no more than one that never changes.
pub fn Measurement.speed(self) -> F64 {
  if @problem is none { @learned_speed.estimate() } else { 0.0 }
}

pub data Entry is Json {
  metric: Metric,
  value: Value?,
  // These two are only for looking back with rates. The largest rates wouldn't fit a Decimal.
  per_second: json.Number? = none,
  over_ms: Int? = none,
  age_ms: Int?,
  fresh: Bool,
  problem: Problem?,
}

pub fn Measurement.entry(self, now: Span, interval: Duration) -> Entry {
  claim @is_shown_honestly(result, now, interval)

  age = @last.map(sample => now - sample.at)
  max_age = @wanted.deadline_seconds else interval
  Entry {
    metric: @wanted.metric,
    value: @last?.value,
    age_ms: age.map(exact => exact.micros().ceil_div(1000)),
    fresh: @problem is none and age is some(exact) and exact <= max_age,
    problem: @problem,
  }
}

// A value is shown with its age, rounded up. It's fresh just when the latest read worked and it's
// within its deadline, or within one interval if it's optional.
pub spec fn Measurement.is_shown_honestly(
  self,
  entry: Entry,
  now: Span,
  interval: Duration,
) -> Bool {
  if entry.metric != @wanted.metric or entry.problem != @problem { return false }
  sample = @last else return entry.value is none and entry.age_ms is none and not entry.fresh
  age_ms = entry.age_ms else return false
  age = now.micros() - sample.at.micros()
  entry.value == sample.value
    and age <= age_ms * 1000 < age + 1000
    and entry.fresh
      == (@problem is none and age <= (@wanted.deadline_seconds else interval).micros())
}
