fn seen(
  value: Value,
  at_ms: Int,
  reads: Int,
  pid: Int? = 7,
  has_problem: Bool = false,
) -> Sighting {
  Sighting { value, at_ms, pid, file: FileRow { file: :stat, reads, cost_us: 40 }, has_problem }
}

fn Counter.shown(self) -> Text {
  rate = @rate() else return "none"
  "{rate.per_second().json()} over {rate.over_ms}"
}

// The rate in each of these rows.
fn rates(rows: [Sighting]) -> List<Text> {
  var counter = Counter(rows[0]), shown: List<Text> = [counter.shown()]
  for row in rows[1..] {
    counter = counter.after(row, has_lost_rows: false)
    shown.push(counter.shown())
  }

  shown
}

fn rate_of(rise: Value, over_ms: Int) -> Text {
  rates([seen(0, 5, 1), seen(rise, 5 + over_ms, 2)])[1]
}

test rate_of {
  250, 1000          => "250.000 over 1000"
  0, 1000            => "0.000 over 1000"
  1000, 3000         => "333.333 over 3000"
  2000, 3000         => "666.667 over 3000"
  1, 16_000          => "0.063 over 16000"
  1, 2_000_000       => "0.001 over 2000000"
  1, 2_000_001       => "0.000 over 2000001"
  0, 1               => "0.000 over 1"
  Int.max_value(), 1 => "9223372036854775807000.000 over 1"
  9, 0               => "none"
  9, -1              => "none"
}

test "rounding that moves a reading's time doesn't make it a new one" {
  expect rates([
    seen(0, 999, 1),
    seen(0, 998, 1),
    seen(5, 1998, 2),
    seen(5, 1999, 2),
    seen(6, 2998, 3),
  ]) == ["none", "none", "5.005 over 999", "5.005 over 999", "1.000 over 1000"]
}

test "a reading that's too soon or lower has no rate, and the next is compared with it" {
  odd = each(seen(100, 1000, 2), seen(101, 1000, 2), seen(7, 1500, 2))
  next = seen(odd.value + 3, odd.at_ms + 1000, 3)
  expect rates([seen(100, 1000, 1), odd, next]) == ["none", "none", "3.000 over 1000"]
}

test "an exit leaves the rate, unless a read worked earlier in that round" {
  (value, at_ms, rate) = each(
    (30, 1999, "20.000 over 1000"),
    (30, 3000, "0.000 over 1000"),
    (35, 3000, "5.000 over 1000"),
  )
  exited = seen(value, at_ms, 3, pid: none, has_problem: true)
  expect rates([seen(10, 1000, 1), seen(30, 2000, 2), exited, exited])[2..] == [rate, rate]
}

test "another process's first reading has no rate, whatever its pid and its number" {
  reads = each(1, 5)
  pid: Int? = each(some(7), some(8), none)
  successor = seen(each(5, 100, 900), 2000, 1, pid, has_problem: pid is none)
  expect rates([seen(100, 1000, reads), successor]) == ["none", "none"]
}

test "across lost rows, a value keeps its rate and a new reading gets none" {
  counter = Counter(seen(10, 1000, 1)).after(seen(30, 2000, 2), has_lost_rows: false)
  for same in [seen(30, 1999, 2), seen(30, 2000, 9, has_problem: true)] {
    expect counter.after(same, has_lost_rows: true).shown() == "20.000 over 1000"
  }

  later = counter.after(seen(50, 8000, each(3, 8)), has_lost_rows: true)
  expect later.shown() == "none"
  expect later.after(seen(51, 9000, later.latest.file.reads + 1), has_lost_rows: false).shown()
    == "1.000 over 1000"
}
