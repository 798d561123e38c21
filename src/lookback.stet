// What `show` and `at` make of the rows that were kept. Both go by the dates as written.
import cli
import time
import ./history { Row }
import ./packing { Packed }

// A TIME may be finer than a row's microseconds, so it's rounded both ways.
pub data Time { floor: Moment, ceiling: Moment }

pub Time is Shown, FromText {
  misfit = "has to be a time, such as 2027-01-08T10:00:00Z"

  fn text(self) -> Text { time.format(@floor) }

  fn read(text: Str) -> Time? {
    floor = try time.parse(text)
    (seconds, fraction) = (try text.strip_suffix("Z")).cut('.')

    // RFC 3339 has other spellings, and leap seconds.
    if seconds != time.format(floor).cut('.').0 { return none }
    is_finer =
      fraction is some(digits) and digits.size > 6 and digits.bytes[6..].any(digit => digit != '0')
    Time { floor, ceiling: if is_finer { floor + 1us } else { floor } }
  }
}

pub data Selection {
  from: Time?,     // leave out rows that are dated before this
  to: Time?,       // leave out rows that are dated after this
  service: Text?,  // keep only this service in each row, and only rows that have it
}

pub fn Selection.apply(self, packed: Packed) -> Row? {
  date = packed.time()
  if @from is some(from) and date < from.ceiling { return none }
  if @to is some(to) and date > to.floor { return none }
  var row = packed.row()
  name = @service else return row
  row.services.retain(service => service.name == name)
  if row.services.is_empty() { none } else { row }
}

pub Selection is cli.Cli {
  from as "--from TIME", to as "--to TIME", service as "--service NAME"
}
