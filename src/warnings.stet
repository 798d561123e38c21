// Tells the operator when deadlines are in trouble. Each row of the history says so too, but the
// log only gets the changes.
import ./config { Percent }
import ./history { Row, Schedule }

// A load that hovers around the allowance would otherwise fill the log.
const rounds_to_recover = 10

pub type Warnings { allowed: Percent, announced: Schedule = :on_time, good_rounds: Int = 0 }

pub fn Warnings.new(allowed: Percent) -> Warnings { Warnings { allowed } }

pub fn Warnings.after(edit self, row: Row) -> LogLine? {
  // Trouble is logged unless trouble at least as bad is the last thing that was.
  claim if Int(row.schedule) > Int(old @announced) { result is not none }
  claim @announced == if result is none { old @announced } else { row.schedule }

  @good_rounds = if row.schedule is :on_time { @good_rounds + 1 } else { 0 }
  is_worse = Int(row.schedule) > Int(@announced)
  has_recovered = @announced is not :on_time and @good_rounds >= rounds_to_recover
  if not is_worse and not has_recovered { return none }
  @announced = row.schedule
  @describe(row)
}

fn Warnings.describe(self, row: Row) -> LogLine {
  match row.schedule {
    :on_time => "required readings are on time again"
    :late => "required readings missed their deadlines"
    :over_budget if row.required_percent.units > @allowed.units => "deadlines don't fit the allowance: they need {row.required_percent}% of a processor, and have {@allowed}%"
    :over_budget =>
      "deadlines don't fit the allowance: readings are held up by a debt of {-row.balance_us}us"
  }
}
