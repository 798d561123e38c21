import ./metrics { Metric }
import ./scripted_rows { Script, rate_in, rates_in }

// The run's rows from `first` on, as if they began a file.
fn Rates.of(edit self, script: Script, first: Size = 0, follows_loss: Bool = false) -> List<Row> {
  heading = Frozen.of(Heading(script.config, 64))
  var rows = copy script.rows[first..]
  for i, edit row in rows {
    @follow(Packed(heading, row), follows_loss and i == 0)
    @add_to(edit row)
  }

  rows
}

// Each reading is a row's `elapsed_ms` and its value.
fn run_of(readings: [(Int, Int)], name: Str = "radio") -> Script {
  var script = Script(name, [:cpu_ms])
  for (elapsed_ms, value) in readings { script.read(elapsed_ms, value) }
  script
}

test "just the five counters have rates" {
  var script = Script("radio", Metric.all), rates = Rates()
  script.read(1000, 400)
  script.read(2000, 650)
  rated = rates.of(script)[1].services[0].values.filter(entry => rate_in(entry) != "none")
  expect rated.map(entry => entry.metric.name).join(" ")
    == "cpu_ms minor_faults major_faults read_bytes written_bytes"
}

test "a run that begins a file starts afresh, however short the one before was" {
  var rates = Rates()
  _ = rates.of(run_of(each([(0, 400), (1000, 900)][..], [(0, 400)][..], [(0, 900)][..])))
  first_ms = each(0, 5, 3000)
  expect rates_in(rates.of(run_of([(first_ms, 900), (first_ms + 1000, 950)])))
    == ["none", "50.000 over 1000"]
}

test "a run that adds to a file starts afresh, even if it seems to show the same reading" {
  (first, second) = (run_of([(1, 900)]), run_of([(2, 900), (1002, 950)]))
  heading = Frozen.of(Heading(first.config, 64))
  var rates = Rates(), read_back: Packed? = none
  for row in [first.rows[0], second.rows[0]] {
    read_back = packing.unpack(Packed(heading, row).pack(none), read_back)
    rates.follow(read_back else panic("it was just packed"), follows_loss: false)
  }

  expect rates_in(rates.of(second, first: 1)) == ["50.000 over 1000"]
}

test "a run with another config starts afresh" {
  var rates = Rates()
  _ = rates.of(run_of([(0, 400)]))
  expect rates_in(rates.of(run_of([(0, 400), (1000, 900)], name: "dns"), first: 1)) == ["none"]
}

test "after lost rows a value keeps its rate, unless it may be another run's" {
  var script = run_of([(1000, 400), (2000, 650)]), rates = Rates()
  _ = rates.of(script)
  (later, rate) = each((0s, "250.000 over 1000"), (-1h, "250.000 over 1000"), (2001ms, "none"))
  script.started += later
  script.wait(9000)
  script.read(10_000, 730)
  expect rates_in(rates.of(script, first: 2, follows_loss: true)) == [rate, "10.000 over 8000"]
}

test "a row that this version can't read counts as lost, and isn't an error" {
  var script = run_of([(1000, 400), (2000, 650), (3000, 700)]), rates = Rates()
  heading = Frozen.of(Heading(script.config, 64))
  on_time = Packed(heading, script.rows[0])
  over_budget = Packed(heading, Row { ..script.rows[0], schedule: :over_budget })

  // Making that change twice goes past the last kind of schedule.
  unknown = packing.unpack(over_budget.pack(on_time), over_budget) else panic("it's well formed")
  expect unknown.row() fails packing.UnknownRow {}
  rates.follow(on_time, follows_loss: false)
  rates.follow(unknown, follows_loss: false)
  expect rates_in(rates.of(script, first: 1)) == ["none", "50.000 over 1000"]
}
