// Rows as a few bytes each. What never changes in a run goes in a heading, and the rest of a row is
// a list of numbers, of which only the changes are written.
//
// This is a saved format. It goes by the positions of Schedule's and Problem's cases.
import bytes { Bytes }
import cursor
import leb128
import ./config { Config, Name }
import ./measurement { Entry }
import ./metrics { Metric, ProcFile, Value }
import ./processes { Problem }
import ./rows { Demand, FileRow, Row, Schedule, ServiceRow }
import ./service { Service }

pub data Heading { max_kb: Int, services: List<ServiceHeading> }
pub data ServiceHeading { name: Name, values: List<ValueHeading>, files: List<ProcFile> }

// `max_age` is the measurement's deadline, or the run's interval if it's optional.
pub data ValueHeading { metric: Metric, max_age: Duration }

Heading is Bytes { is_saved = true }

pub fn Heading.new(config: Config, max_kb: Int) -> Heading {
  claim result.max_kb == max_kb and result.services.size == config.services.size
  claim every i, service in config.services {
    values = result.services[i].values
    values.size == service.measurements.size and every j, wanted in service.measurements {
      values[j].max_age == (wanted.deadline_seconds else config.interval_seconds)
    }
  }

  interval = config.interval_seconds
  services = config.services.map(service => ServiceHeading {
    name: service.name,
    values: service.measurements.map(wanted => {
      ValueHeading { metric: wanted.metric, max_age: wanted.deadline_seconds else interval }
    }),
    files: Service(service, interval).sources.map(source => source.file),
  })

  Heading { max_kb, services }
}

// How many numbers each of its rows has.
fn Heading.count(self) -> Size {
  6 + @services.sum(service => 2 + 3 * service.values.size + 2 * service.files.size)
}

// The most bytes that `pack` can take for one of its rows.
pub fn Heading.largest_row(self) -> Size {
  heading = leb128.max_size + bytes.encode(self).size
  heading + @count().ceil_div(8) + @count() * leb128.max_size
}

pub type Packed {
  pub readonly heading: Frozen<Heading>,
  pub readonly time: Moment,

  // Whether it was read back as a run's first row, in a file that an earlier run began.
  pub readonly resumes_file: Bool = false,
  numbers: List<Int>,
}

// None of the numbers that a row can leave out is ever negative.
const absent = -1

fn or_absent(number: Size?) -> Int { number else absent }

fn if_present(number: Int) -> Int? {
  if number == absent { none } else { number }
}

pub fn Packed.new(heading: Frozen<Heading>, row: Row) -> Packed {
  var numbers: List<Int> = [
    row.time.micros(),
    row.elapsed_ms,
    row.cpu_used_us,
    row.balance_us,
    row.required_percent.units,
    Int(row.schedule),
  ]

  // Values that are read together age together, so each age is counted from the one before.
  var last_age = 0
  for service in row.services {
    numbers.extend([or_absent(service.pid), or_absent(service.checked_age_ms)])
    for entry in service.values {
      problem = entry.problem.map(reason => 1 + Int(reason)) else 0
      age = or_absent(entry.age_ms)
      numbers.extend([problem * 2 + Int(entry.fresh), entry.value else absent, age - last_age])
      last_age = age
    }

    for file in service.files { numbers.extend([file.reads, file.cost_us]) }
  }

  if numbers.size != heading.count() { panic("a run's rows all follow its config") }
  Packed { heading, time: row.time, numbers }
}

// Numbers that no row of this version could have had.
pub type UnknownRow {}

pub fn Packed.row(self) -> Row {
  claim if succeeds { result.time == @time }
  claim if succeeds {
    every service in result.services {
      every entry in service.values { entry.per_second is none and entry.over_ms is none }
    }
  }

  var row = Row {
    time: @time,
    elapsed_ms: @numbers[1],
    cpu_used_us: @numbers[2],
    balance_us: @numbers[3],
    required_percent: Demand.units(@numbers[4]),
    schedule: Schedule.all.get(@numbers[5]) else fail UnknownRow {},
    services: [],
  }

  var at = 6, age = 0
  for service in @heading.services {
    (pid, checked_age_ms) = (if_present(@numbers[at]), if_present(@numbers[at + 1]))
    at += 2
    var values = List<Entry>(), files = List<FileRow>()
    for value in service.values {
      age = age.checked_add(@numbers[at + 2]) else fail UnknownRow {}
      values.push(entry_of(value.metric, state: @numbers[at], value: @numbers[at + 1], age))
      at += 3
    }

    for file in service.files {
      files.push(FileRow { file, reads: @numbers[at], cost_us: @numbers[at + 1] })
      at += 2
    }

    row.services.push(ServiceRow { name: service.name, pid, checked_age_ms, values, files })
  }

  row
}

fn entry_of(metric: Metric, state: Int, value: Int, age: Int) -> Entry {
  problem = Problem.all.get(state / 2 - 1)
  if problem is none and state is not 0 | 1 or value < absent { fail UnknownRow {} }
  Entry { metric, value: Value.of(value), age_ms: if_present(age), fresh: state % 2 == 1, problem }
}

// A row that doesn't follow another starts with its heading, and counts from zeros. Each eight
// numbers have a byte that says which have changed, and then those changes, which wrap around.
pub fn Packed.pack(self, previous: read Packed?) -> List<u8> {
  var out = List<u8>()
  cursor.put_length_prefixed(
    edit out,
    if previous is none { bytes.encode(@heading.value) } else { [] },
  )
  var mask_at = 0
  for i, number in @numbers {
    if i % 8 == 0 {
      mask_at = out.size
      out.push(0)
    }

    change = if previous is some(earlier) { number -% earlier.numbers[i] } else { number }
    if change == 0 { continue }
    out[mask_at] |= u8(1) << (i % 8)
    leb128.put_zigzag(edit out, change)
  }

  out
}

// Returns none unless `pack` could have written this after that row.
pub fn unpack(packed: [u8], take previous: Packed?) -> Packed? {
  var input = cursor.new(packed)
  heading = input.length_prefixed() catch _ { return none }
  resumes_file = not heading.is_empty() and previous is not none
  var row = if heading.is_empty() { try previous } else { try zeros(heading) }
  row.resumes_file = resumes_file
  var mask = u8(0)
  for i in 0..row.numbers.size {
    if i % 8 == 0 {
      mask = input.u8() catch _ { return none }
    }

    if ((mask >> (i % 8)) & 1) == 0 { continue }
    change = input.zigzag_varint() catch _ { return none }
    row.numbers[i] = row.numbers[i] +% change
  }

  row.time = try Moment.checked_from_micros(row.numbers[0])
  if input.is_at_end() { row } else { none }
}

fn zeros(encoded_heading: [u8]) -> Packed? {
  heading = try bytes.try_decode<Heading>(encoded_heading)
  Packed {
    numbers: List.filled(heading.count(), 0),
    time: Moment.epoch(),
    heading: Frozen.of(heading),
  }
}
