// Works out a counter's readings, and so its rate, from the rows that show it. A row doesn't say
// whether its value is a new reading, so that's told from what has changed since the row before.
import json
import ./metrics { Value }
import ./rows { FileRow }

// What one row shows of one counter.
pub data Sighting {
  value: Value,
  at_ms: Int,  // `elapsed_ms` less `age_ms`
  pid: Int?,
  file: FileRow,  // the one that the counter is read from
  has_problem: Bool,
}

// A service that has just exited has no pid, but still shows its values. If it's found again within
// the round, even with the same pid, it has had one read at most.
fn Sighting.can_be_same_process(self, earlier: Sighting) -> Bool {
  (@pid is none or @pid == earlier.pid) and @file.reads >= earlier.file.reads
}

// The count of reads isn't enough, since it includes those that failed. Nor is the problem, since
// an exit that's noticed later in the round gives one to a read that worked. Rounding can move one
// reading's time by a millisecond from row to row.
fn Sighting.is_same_reading(self, earlier: Sighting) -> Bool {
  @can_be_same_process(earlier)
    and @value == earlier.value
    and (i128(@at_ms) - earlier.at_ms).abs() <= 1
    and (@file == earlier.file or @has_problem and @file.reads > earlier.file.reads)
}

// A reading is kept as the first row to have it showed it.
pub type Counter {
  pub readonly latest: Sighting,
  pub readonly reading: Sighting,
  pub readonly before: Sighting? = none,  // the reading before, if that's known
}

pub fn Counter.new(seen: Sighting) -> Counter { Counter { latest: seen, reading: seen } }

// `seen` is from the next row that was kept of the same run.
pub fn Counter.after(self, seen: Sighting, has_lost_rows: Bool) -> Counter {
  // No reading is made up. It has the two that it had, or this one and perhaps the one before.
  spec is_kept = result.reading == @reading and result.before == @before
  claim result.latest == seen
  claim is_kept and seen.value == @latest.value
    or result.reading == seen and (result.before is none or result.before == @reading)

  // Nothing is carried over to another pid, or to a process whose count of reads has begun again.
  claim if seen.pid is some(pid) and @latest.pid != pid or seen.file.reads < @latest.file.reads {
    result.reading == seen and result.before is none
  }

  // No two readings are compared across lost rows.
  claim if has_lost_rows { is_kept or result.before is none }

  // A read that worked is compared with the one before, even if it gave the same number.
  spec was_read = seen.file.reads > @latest.file.reads
  claim if seen.pid == @latest.pid and was_read and not seen.has_problem and not has_lost_rows {
    result.reading == seen and result.before == @reading
  }

  // With no read, or one that failed, a value keeps its rate however its age was rounded.
  claim if (seen.pid == @latest.pid or seen.pid is none)
      and seen.value == @latest.value
      and -1 <= seen.at_ms - @latest.at_ms <= 1
      and (seen.file == @latest.file or was_read and seen.has_problem) {
    is_kept
  }

  if seen.is_same_reading(@latest) { return Counter { ..self, latest: seen } }
  is_next =
    not has_lost_rows and seen.can_be_same_process(@latest) and seen.file.reads > @latest.file.reads
  Counter { latest: seen, reading: seen, before: if is_next { @reading } else { none } }
}

pub data Rate { thousandths: i128, over_ms: Int }

pub fn Counter.rate(self) -> Rate? {
  // It's the nearest thousandth, and of two that are as near, the higher.
  claim match (result, @before) {
    (some(rate), some(before)) => {
      error = rate.thousandths * rate.over_ms - (@reading.value - before.value) * 1_000_000
      rate.over_ms == @reading.at_ms - before.at_ms
        and rate.over_ms >= 1
        and rate.thousandths >= 0
        and -rate.over_ms < 2 * error <= rate.over_ms
    }
    (none, some(before)) =>
      @reading.value < before.value or not (1 <= @reading.at_ms - before.at_ms <= Int.max_value())
    (_, none) => result is none
  }

  before = try @before
  over_ms = try @reading.at_ms.checked_sub(before.at_ms)
  rise = @reading.value - before.value
  if over_ms < 1 or rise < 0 { return none }
  Rate { thousandths: (i128(rise) * 2_000_000 + over_ms) / (i128(over_ms) * 2), over_ms }
}

pub fn Rate.per_second(self) -> json.Number {
  text = "{@thousandths / 1000}.{Int(@thousandths % 1000).zero_pad(3)}"
  json.Number.of(text) else panic("a rate isn't negative, so that's a number")
}
