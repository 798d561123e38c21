// What `show` and `at` make of the rows that were kept. Both go by the dates as written.
import cli
import time
import ./measurement { Entry }
import ./packing { Heading, Packed, ServiceHeading }
import ./rates { Rates, differs_only_in_rates }
import ./rows { Row, ServiceRow }

// A TIME may be finer than a row's microseconds, so it's rounded both ways.
pub data Time { floor: Moment, ceiling: Moment }

pub Time is Shown, FromText {
  misfit = "has to be a time, such as 2027-01-08T10:00:00Z"

  fn text(self) -> Text { time.format(@floor) }

  fn read(text: Str) -> Time? {
    floor = try time.parse(text)
    (seconds, fraction) = (try text.strip_suffix("Z")).cut('.')

    // RFC 3339 has other spellings, and leap seconds.
    if seconds != time.format(floor).cut('.').0 { return none }
    is_finer =
      fraction is some(digits) and digits.size > 6 and digits.bytes[6..].any(digit => digit != '0')
    Time { floor, ceiling: if is_finer { floor + 1us } else { floor } }
  }
}

pub data Selection {
  from: Time?,     // leave out rows that are dated before this
  to: Time?,       // leave out rows that are dated after this
  service: Text?,  // keep only this service in each row, and only rows that have it
}

// `rates` is none unless they were asked for.
fn row_of(packed: Packed, rates: Rates?) -> Row {
  claim if succeeds {
    any Packed.row(kept) returned written {
      identical(kept, packed)
        and if rates is none { result == written } else { differs_only_in_rates(result, written) }
    }
  }

  var row = packed.row()
  if rates is some(followed) { followed.add_to(edit row) }
  row
}

pub fn Selection.apply(self, packed: Packed, rates: Rates?) -> Row? {
  if @from is some(from) and packed.time < from.ceiling { return none }
  if @to is some(to) and packed.time > to.floor { return none }
  var row = row_of(packed, rates)
  name = @service else return row
  row.services.retain(service => service.name == name)
  if row.services.is_empty() { none } else { row }
}

pub Selection is cli.Cli {
  from as "--from TIME", to as "--to TIME", service as "--service NAME"
}

// Of the rows so far, the one with the latest date that isn't after `moment`.
pub type Latest {
  pub readonly moment: Time,
  pub readonly best: Packed? = none,
  rates: Rates? = none,  // as they were at that row
}
  claim if @best is some(best) { best.time <= @moment.floor }

pub fn Latest.new(moment: Time) -> Latest { Latest { moment } }

// Of rows with the same date, the last one wins.
pub fn Latest.consider(edit self, packed: Packed, rates: Rates?) {
  claim @moment == old @moment and (identical(@best, old @best) or identical(@best, some(packed)))
  claim if packed.time <= @moment.floor { @best is some(best) and best.time >= packed.time }
  claim if old @best is some(earlier) { @best is some(best) and best.time >= earlier.time }
  claim if @best?.time == packed.time { identical(@best, some(packed)) }

  // A row and its rates are kept together.
  claim identical(self, old self) or identical(@best, some(packed)) and identical(@rates, rates)

  if packed.time > @moment.floor or @best is some(best) and packed.time < best.time { return }
  @best = packed
  @rates = rates
}

pub fn Latest.known(self) -> Row? {
  // It's aged by its own run's deadlines, to a moment that's no earlier than the one asked for.
  claim if succeeds and result is some(row) {
    @best is some(best) and any aged(written, heading, moment) returned shown {
      row_of(best, @rates) returned written
        and heading == best.heading.value
        and moment == @moment.ceiling
        and row == shown
    }
  }

  best = try @best
  aged(row_of(best, @rates), best.heading, @moment.ceiling)
}

// The row as it stands at a later moment.
fn aged(row: Row, heading: Heading, moment: Moment) -> Row {
  spec passed = moment.micros() - row.time.micros()
  claim result.row_age_ms is some(by_ms)
    and passed <= by_ms * 1000 < passed + 1000
    and result == Row { ..row, row_age_ms: by_ms, services: result.services }
    and result.services.size == row.services.size
    and every i, service in result.services {
      has_aged(service, row.services[i], by_ms, heading.services[i])
    }

  // Whatever the rounding, a value that's called fresh is no older than it may be at that moment.
  claim every i, service in result.services {
    every j, entry in service.values {
      if entry.fresh {
        row.services[i].values[j].age_ms is some(age_ms)
          and age_ms * 1000 + passed <= heading.services[i].values[j].max_age.micros()
      }
    }
  }

  row_age_ms = (moment - row.time).micros().ceil_div(1000)
  services = List.filled_by(
    row.services.size,
    i => aged_service(row.services[i], row_age_ms, heading.services[i]),
  )
  Row { ..row, row_age_ms, services }
}

fn aged_service(service: ServiceRow, by_ms: Int, heading: ServiceHeading) -> ServiceRow {
  claim has_aged(result, service, by_ms, heading)

  values = List.filled_by(
    service.values.size,
    i => aged_entry(service.values[i], by_ms, heading.values[i].max_age),
  )
  ServiceRow {
    ..service,
    checked_age_ms: service.checked_age_ms.map(age_ms => age_ms + by_ms),
    values,
  }
}

fn aged_entry(entry: Entry, by_ms: Int, max_age: Duration) -> Entry {
  age_ms = entry.age_ms.map(written => written + by_ms)
  Entry { ..entry, age_ms, fresh: entry.fresh and age_ms is some(grown) and grown <= max_age.ms() }
}

// Each age has grown, a value stays fresh just if it's still young enough, and that's all.
spec fn has_aged(
  now: ServiceRow,
  written: ServiceRow,
  by_ms: Int,
  heading: ServiceHeading,
) -> Bool {
  (now.name, now.pid, now.files) == (written.name, written.pid, written.files)
    and has_grown(now.checked_age_ms, written.checked_age_ms, by_ms)
    and now.values.size == written.values.size
    and every i, entry in now.values {
      was = written.values[i]
      (entry.metric, entry.value, entry.problem) == (was.metric, was.value, was.problem)
        and (entry.per_second, entry.over_ms) == (was.per_second, was.over_ms)
        and has_grown(entry.age_ms, was.age_ms, by_ms)
        and entry.fresh
          == (was.fresh
            and entry.age_ms is some(age_ms)
            and age_ms * 1000 <= heading.values[i].max_age.micros())
    }
}

spec fn has_grown(now: Int?, written: Int?, by_ms: Int) -> Bool {
  match written {
    none => now is none
    some(age_ms) => now is some(grown) and grown == age_ms + by_ms
  }
}
