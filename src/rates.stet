// Follows every counter through a history's rows, remembering only what the latest row needs.
import ./counters { Counter, Sighting }
import ./measurement { Entry }
import ./packing { Heading, Packed }
import ./rows { Row, ServiceRow }

pub type Rates {
  latest: Followed? = none,
  has_lost_rows: Bool = false,  // since that one
}

data Followed {
  heading: Frozen<Heading>,
  row: Row,
  counters: List<List<Counter?>>,  // for each of the row's services, and each of its values
}

pub fn Rates.new() -> Rates { Rates {} }

// It has to be given every row, in the order written.
pub fn Rates.follow(edit self, packed: Packed, follows_loss: Bool) {
  // Only the same run's counters are carried on, and a loss isn't forgotten before the next row.
  claim before counters_in(_, earlier, has_lost_rows) {
    has_lost_rows == (follows_loss or old @has_lost_rows)
      and if earlier is some(followed) {
        identical(earlier, old @latest)
          and not packed.resumes_file
          and followed.heading == packed.heading
      }
  }

  claim before counters_in(row, _, _) { Packed.row(packed) returned row }
  claim if @has_lost_rows {
    not Packed.row returned _ and identical(@latest, old @latest)
  } else {
    @latest is some(now) and any counters_in(row, _, _) returned counters {
      now.row == row and now.counters == counters
    }
  }

  if follows_loss { @has_lost_rows = true }

  // A row that this version can't read is only an error if it's to be printed.
  row = packed.row() catch _ {
    @has_lost_rows = true
    return
  }

  earlier = if @latest is some(latest) and latest.is_same_run(packed, row, @has_lost_rows) {
    @latest.take()
  } else {
    none
  }

  counters = counters_in(row, earlier, @has_lost_rows)
  @latest = Followed { heading: packed.heading, row, counters }
  @has_lost_rows = false
}

fn counters_in(row: Row, earlier: Followed?, has_lost_rows: Bool) -> List<List<Counter?>> {
  // Each starts from what this row shows, or carries on from the same value in the row before.
  claim every i, counters in result {
    every j, held in counters {
      if held is some(counter) {
        is_shown_in(counter.latest, row, i, j)
          and (counter.reading == counter.latest and counter.before is none
            or earlier is some(followed)
              and followed.counters[i][j] is some(was)
              and counter == was.after(counter.latest, has_lost_rows))
      }
    }
  }

  List.filled_by(row.services.size, i => {
    service = row.services[i]
    List.filled_by(service.values.size, j => {
      seen = sighting(row.elapsed_ms, service, service.values[j]) else return none
      if earlier is some(followed) and followed.counters[i][j] is some(counter) {
        counter.after(seen, has_lost_rows)
      } else {
        Counter(seen)
      }
    })
  })
}

// A run that begins a file isn't marked, and may follow one that was too short for its clocks to
// give it away. Its first row has had one read of each file at most, so that gets no rate anyway.
fn Followed.is_same_run(self, packed: Packed, row: Row, has_lost_rows: Bool) -> Bool {
  // If that first row may have been lost, only the date can show that the run had begun already.
  may_have_begun_unseen = has_lost_rows and (row.time - @row.time).ms() >= row.elapsed_ms
  not packed.resumes_file
    and not may_have_begun_unseen
    and row.elapsed_ms >= @row.elapsed_ms
    and row.cpu_used_us >= @row.cpu_used_us
    and packed.heading == @heading
}

spec fn is_shown_in(seen: Sighting, row: Row, service: Size, position: Size) -> Bool {
  shown = row.services.get(service) else return false
  entry = shown.values.get(position) else return false
  entry.metric.is_counter()
    and (entry.value, shown.pid) == (some(seen.value), seen.pid)
    and entry.age_ms is some(age_ms)
    and seen.at_ms == row.elapsed_ms - age_ms
}

fn sighting(elapsed_ms: Int, service: ServiceRow, entry: Entry) -> Sighting? {
  if not entry.metric.is_counter() { return none }
  Sighting {
    value: try entry.value,
    at_ms: try elapsed_ms.checked_sub(try entry.age_ms),
    pid: service.pid,
    file: try service.files.first_where(each => each.file == entry.metric.file),
    has_problem: entry.problem is not none,
  }
}

// `row` is the one that was followed last.
pub fn Rates.add_to(self, edit row: Row) {
  claim differs_only_in_rates(row, old row)

  latest = @latest else panic("a row is followed before it's printed")
  for i, counters in latest.counters {
    for j, counter in counters {
      rate = (counter else continue).rate() else continue
      edit entry = row.services[i].values[j]
      (entry.per_second, entry.over_ms) = (rate.per_second(), rate.over_ms)
    }
  }
}

pub spec fn differs_only_in_rates(rated: Row, plain: Row) -> Bool {
  rated == Row { ..plain, services: rated.services }
    and rated.services.size == plain.services.size
    and every i, service in rated.services {
      was = plain.services[i]
      service == ServiceRow { ..was, values: service.values }
        and service.values.size == was.values.size
        and every j, entry in service.values {
          entry == Entry { ..was.values[j], per_second: entry.per_second, over_ms: entry.over_ms }
        }
    }
}
