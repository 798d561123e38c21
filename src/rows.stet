// One row, as a round makes it and as it's printed. keeper.stet keeps rows in a history.
import json { Json }
import ./budget { Span }
import ./config { ServiceConfig }
import ./measurement { Entry }
import ./metrics { ProcFile }
import ./service { Service }

pub data Row is Json {
  time: Moment,
  // only when looking back: the time from this row to the moment asked about
  row_age_ms: Int? = none,
  elapsed_ms: Int,
  cpu_used_us: Int,
  balance_us: Int,
  required_percent: Demand,
  schedule: Schedule,
  services: List<ServiceRow>,
}

pub fn Row.line(self) -> Text { json.encode(self) + "\n" }

// The percentage of a processor that it takes to run each round and meet every deadline, which
// includes looking for a missing service, and at a running one's pid file.
pub type Demand = Decimal(4)

// Whether required readings and looks are being taken when they're due, from best to worst.
pub type Schedule =
  | on_time
  | late         // one was missed, though there's allowance for them now
  | over_budget  // they need more than the allowance, or a debt is holding them up

pub data ServiceRow {
  name: Text,
  pid: Int?,
  checked_age_ms: Int?,  // if it has no pid, the time since it was last seen to be missing
  values: List<Entry>,
  files: List<FileRow>,
}

pub data FileRow { file: ProcFile, reads: Int, cost_us: Int }

pub fn service_row(service: Service, now: Span, interval: Duration) -> ServiceRow {
  claim is_honest(result, service, now, interval)
  claim if service.is_within_deadlines(now) { keeps_deadlines(result, service.config, now) }

  missing_at = if service.pid is none { service.missing_at } else { none }
  ServiceRow {
    name: service.config.name,
    pid: service.pid,
    checked_age_ms: missing_at.map(at => (now - at).micros().ceil_div(1000)),
    values: service.measurements.map(measurement => measurement.entry(now, interval)),
    files: service.sources.map(source => {
      FileRow { file: source.file, reads: source.reads, cost_us: source.cost.estimate().micros() }
    }),
  }
}

pub spec fn is_honest(row: ServiceRow, service: Service, now: Span, interval: Duration) -> Bool {
  row.name == service.config.name
    and row.pid == service.pid
    and shows_check_honestly(row, service, now)
    and row.values.size == service.measurements.size
    and every i, measurement in service.measurements {
      measurement.is_shown_honestly(row.values[i], now, interval)
    }
}

// What `on_time` promises of a service's row, by the deadlines in the config. `checked_age_ms` is
// rounded up, and before the first look the time counts from the start.
pub spec fn keeps_deadlines(row: ServiceRow, config: ServiceConfig, now: Span) -> Bool {
  row.values.size == config.measurements.size and every i, wanted in config.measurements {
    if wanted.deadline_seconds is some(deadline) {
      match (row.pid, row.checked_age_ms) {
        (some(_), _) => row.values[i].fresh or row.values[i].problem is not none
        (none, some(age_ms)) => (age_ms - 1) * 1000 < deadline.micros()
        (none, none) => now < deadline
      }
    }
  }
}

spec fn shows_check_honestly(row: ServiceRow, service: Service, now: Span) -> Bool {
  (none, some(at)) = (service.pid, service.missing_at) else return row.checked_age_ms is none
  age = now.micros() - at.micros()
  row.checked_age_ms is some(age_ms) and age <= age_ms * 1000 < age + 1000
}
