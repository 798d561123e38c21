// Tells the operator when deadlines are in trouble, or a required reading can't be taken. Each row
// of the history says so too, but the log only gets the changes.
import ./config { Config, Percent }
import ./metrics { Metric }
import ./processes { Problem }
import ./rows { Row, Schedule }

// Trouble that comes and goes would otherwise fill the log.
const rounds_to_recover = 10

pub type Warnings {
  allowed: Percent,
  announced: Schedule = :on_time,
  good_rounds: Int = 0,
  alarms: List<Alarm>,
}

// There's one for each required measurement. `service` and `value` are its positions in a row.
data Alarm { service: Size, value: Size, is_raised: Bool = false, good_rounds: Int = 0 }

pub fn Warnings.new(config: Config) -> Warnings {
  claim every service, each_service in config.services {
    every value, wanted in each_service.measurements {
      if wanted.deadline_seconds is not none { result.alarms.has(Alarm { service, value }) }
    }
  }

  var alarms = List<Alarm>()
  for service, each_service in config.services {
    for value, wanted in each_service.measurements {
      if wanted.deadline_seconds is not none { alarms.push(Alarm { service, value }) }
    }
  }

  Warnings { allowed: config.cpu_percent, alarms }
}

pub fn Warnings.after(edit self, row: Row) -> List<LogLine> {
  claim if Int(row.schedule) > Int(old @announced) { not result.is_empty() }

  // An alarm stays with its measurement. It's raised in every row that shows that to be in trouble,
  // and changes only with a line that names it.
  claim @alarms.size == (old @alarms).size and every i, alarm in @alarms {
    earlier = (old @alarms)[i]
    service = row.services[alarm.service]
    entry = service.values[alarm.value]
    (alarm.service, alarm.value) == (earlier.service, earlier.value)
      and (if entry.problem is some(:denied | :unreadable | :not_reported) { alarm.is_raised })
      and if alarm.is_raised != earlier.is_raised {
        result.has(about_reading(service.name, entry.metric, entry.problem))
      }
  }

  var lines = List<LogLine>()
  if @about_schedule(row) is some(line) { lines.push(line) }
  for edit alarm in @alarms {
    service = row.services[alarm.service]
    entry = service.values[alarm.value]
    if alarm.changes_with(entry.problem) {
      lines.push(about_reading(service.name, entry.metric, entry.problem))
    }
  }

  lines
}

// Returns whether it has been raised, or cleared.
fn Alarm.changes_with(edit self, problem: Problem?) -> Bool {
  was_raised = @is_raised
  @good_rounds = if problem is none { @good_rounds + 1 } else { 0 }
  if problem is some(:denied | :unreadable | :not_reported) { @is_raised = true }
  if @good_rounds >= rounds_to_recover { @is_raised = false }
  @is_raised != was_raised
}

fn about_reading(service: Str, metric: Metric, problem: Problem?) -> LogLine {
  match problem {
    some(reason) => "service {service}: required reading {metric.name} is {reason.name}"
    none => "service {service}: required reading {metric.name} has recovered"
  }
}

fn Warnings.about_schedule(edit self, row: Row) -> LogLine? {
  // Trouble is logged unless trouble at least as bad is the last thing that was.
  claim if Int(row.schedule) > Int(old @announced) { result is not none }
  claim @announced == if result is none { old @announced } else { row.schedule }

  @good_rounds = if row.schedule is :on_time { @good_rounds + 1 } else { 0 }
  is_worse = Int(row.schedule) > Int(@announced)
  has_recovered = @announced is not :on_time and @good_rounds >= rounds_to_recover
  if not is_worse and not has_recovered { return none }
  @announced = row.schedule
  @describe(row)
}

fn Warnings.describe(self, row: Row) -> LogLine {
  match row.schedule {
    :on_time => "required readings are on time again"
    :late => "required readings missed their deadlines"
    :over_budget if row.required_percent.units > @allowed.units => "deadlines don't fit the allowance: they need {row.required_percent}% of a processor, and have {@allowed}%"
    :over_budget =>
      "deadlines don't fit the allowance: readings are held up by a debt of {-row.balance_us}us"
  }
}
