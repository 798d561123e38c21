// What `show` and `at` make of the rows that were kept. Both go by the dates as written.
import cli
import time
import ./history { Row }
import ./measurement { Entry }
import ./packing { Heading, Packed }

// A TIME may be finer than a row's microseconds, so it's rounded both ways.
pub data Time { floor: Moment, ceiling: Moment }

pub Time is Shown, FromText {
  misfit = "has to be a time, such as 2027-01-08T10:00:00Z"

  fn text(self) -> Text { time.format(@floor) }

  fn read(text: Str) -> Time? {
    floor = try time.parse(text)
    (seconds, fraction) = (try text.strip_suffix("Z")).cut('.')

    // RFC 3339 has other spellings, and leap seconds.
    if seconds != time.format(floor).cut('.').0 { return none }
    is_finer =
      fraction is some(digits) and digits.size > 6 and digits.bytes[6..].any(digit => digit != '0')
    Time { floor, ceiling: if is_finer { floor + 1us } else { floor } }
  }
}

pub data Selection {
  from: Time?,     // leave out rows that are dated before this
  to: Time?,       // leave out rows that are dated after this
  service: Text?,  // keep only this service in each row, and only rows that have it
}

pub fn Selection.apply(self, packed: Packed) -> Row? {
  date = packed.time()
  if @from is some(from) and date < from.ceiling { return none }
  if @to is some(to) and date > to.floor { return none }
  var row = packed.row()
  name = @service else return row
  row.services.retain(service => service.name == name)
  if row.services.is_empty() { none } else { row }
}

pub Selection is cli.Cli {
  from as "--from TIME", to as "--to TIME", service as "--service NAME"
}

// Of the rows so far, the one with the latest date that isn't after `moment`.
pub type Latest { pub readonly moment: Time, pub readonly best: Packed? = none }

pub fn Latest.new(moment: Time) -> Latest { Latest { moment } }

// Of rows with the same date, the last one wins.
pub fn Latest.consider(edit self, packed: Packed) {
  date = packed.time()
  if date > @moment.floor or @best is some(best) and date < best.time() { return }
  @best = packed
}

pub fn Latest.known(self) -> Row? {
  best = try @best
  aged(best.row(), best.heading, @moment.ceiling)
}

// The row as it stands at a later moment.
fn aged(take row: Row, heading: Heading, moment: Moment) -> Row {
  row_age_ms = (moment - row.time).micros().ceil_div(1000)
  row.row_age_ms = row_age_ms
  for i in 0..row.services.size {
    edit service = row.services[i]
    service.checked_age_ms = service.checked_age_ms.map(age_ms => age_ms + row_age_ms)
    for j in 0..service.values.size {
      service.values[j] =
        aged_entry(service.values[j], row_age_ms, heading.services[i].values[j].max_age)
    }
  }

  row
}

fn aged_entry(entry: Entry, by_ms: Int, max_age: Duration) -> Entry {
  age_ms = entry.age_ms.map(written => written + by_ms)
  Entry { ..entry, age_ms, fresh: entry.fresh and age_ms is some(grown) and grown <= max_age.ms() }
}
