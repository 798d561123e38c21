fn Warnings.lines_for(edit self, schedules: [Schedule]) -> List<Text> {
  schedules.flat_map(schedule => {
    row = Row {
      time: Moment.epoch(),
      elapsed_ms: 0,
      cpu_used_us: 0,
      balance_us: -700,
      required_percent: 2.5,
      schedule,
      services: [],
    }

    @after(row).map(line => "{line}")
  })
}

test "trouble is announced at once and only once, and recovery when it has lasted" {
  var warnings = Warnings(Config { cpu_percent: 1, services: [] })
  expect warnings.lines_for([:on_time]).is_empty()
  expect warnings.lines_for([:late]) == ["required readings missed their deadlines"]
  expect warnings.lines_for([:over_budget])
    == ["deadlines don't fit the allowance: they need 2.5000% of a processor, and have 1.0000%"]
  expect warnings.lines_for([:on_time, :over_budget, :late]).is_empty()
  expect warnings.lines_for([Schedule.on_time; 9]).is_empty()
  expect warnings.lines_for([Schedule.on_time; 9]) == ["required readings are on time again"]
  expect warnings.lines_for([:over_budget]).size == 1
}

test "if the deadlines would fit, the warning names the debt that holds them up" {
  var warnings = Warnings(Config { cpu_percent: 2.5, services: [] })
  expect warnings.lines_for([:over_budget])
    == ["deadlines don't fit the allowance: readings are held up by a debt of 700us"]
}
