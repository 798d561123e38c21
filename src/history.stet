// One line of the history.
import json { Json }
import ./budget { Span }
import ./measurement { Entry }
import ./metrics { ProcFile }
import ./service { Service }

pub data Row is Json {
  time: Moment,
  elapsed_ms: Int,
  cpu_used_us: Int,
  balance_us: Int,
  required_percent: Demand,
  schedule: Schedule,
  services: List<ServiceRow>,
}

// The percentage of a processor that it takes to run each round and meet every deadline, which for
// a missing service means looking for it.
pub type Demand = Decimal(4)

// Whether required readings and looks are being taken when they're due, from best to worst.
pub type Schedule =
  | on_time
  | late         // one was missed, though there's allowance for them now
  | over_budget  // they need more than the allowance, or a debt is holding them up

pub data ServiceRow { name: Text, pid: Int?, values: List<Entry>, files: List<FileRow> }
pub data FileRow { file: ProcFile, reads: Int, cost_us: Int }

pub fn service_row(service: Service, now: Span, interval: Duration) -> ServiceRow {
  claim is_honest(result, service, now, interval)

  ServiceRow {
    name: service.config.name,
    pid: service.pid,
    values: service.measurements.map(measurement => measurement.entry(now, interval)),
    files: service.sources.map(source => {
      FileRow { file: source.file, reads: source.reads, cost_us: source.cost.estimate().micros() }
    }),
  }
}

pub spec fn is_honest(row: ServiceRow, service: Service, now: Span, interval: Duration) -> Bool {
  row.name == service.config.name
    and row.values.size == service.measurements.size
    and every i, measurement in service.measurements {
      measurement.is_shown_honestly(row.values[i], now, interval)
    }
}
