// Looking back with `--rates`.
import json
import server/scenarios { CommandResult, run_command }
import ../main {
  change_middle_byte, dated, day, host_history, keep_rows, printed, prints, with_tool,
}
import ../rows { Row }
import ../scripted_rows { Script, rates_in }

fn keep_script(script: Script) { keep_rows(script.config, script.rows) }

fn without_rates(rows: [Row]) -> List<Row> {
  var plain = copy rows
  for edit row in plain {
    for edit service in row.services {
      for edit entry in service.values { (entry.per_second, entry.over_ms) = (none, none) }
    }
  }

  plain
}

// Rates are all that the option may change.
fn with_rates(command: Str) -> List<Row> {
  result = run_command("{command} --rates")
  rows = result.stdout.lines().map(line => json.decode<Row>(line))
  expect run_command(command) == CommandResult { ..result, stdout: printed(without_rates(rows)) }
  rows
}

fn radio_script() -> Script {
  var radio = Script("radio", [:cpu_ms, :rss_kb])
  radio.read(1000, 400)
  radio.read(2000, 650)
  radio.read(3001, 650, age_ms: 2)
  radio
}

const radio_rates: List<Text> = ["none", "250.000 over 1000", "0.000 over 1000"]

test "a counter has a rate from its second reading on, if that's asked for" with scenarios {
  with_tool(() => {
    radio = radio_script()
    keep_script(radio)
    expect rates_in(with_rates("show h")) == radio_rates
    expect run_command("show h --rates").stdout
      .lines()[1]
      .contains(
        `[{"metric":"cpu_ms","value":650,"per_second":250.000,"over_ms":1000,"age_ms":1,`
          + `"fresh":true},{"metric":"rss_kb","value":650,"age_ms":1,"fresh":true}]`
      )
    plain = run_command("show h")
    expect plain == prints(radio.rows)
    expect not plain.stdout.contains("per_second") and not plain.stdout.contains("over_ms")
  })
}

// Its row 6000 is dated 10:00:06.
fn dns_script() -> Script {
  var dns = Script { ..Script("dns", [:read_bytes]), started: dated("10:00:00") }
  for elapsed_ms in 1000..=20_000 by 1000 {
    match elapsed_ms {
      1000 => dns.read(elapsed_ms, 5000)
      4000 => dns.read(elapsed_ms, 6000)
      5000 => dns.wait(elapsed_ms, rounding_ms: 1)
      20_000 => dns.read(elapsed_ms, 6001)
      else => dns.wait(elapsed_ms)
    }
  }

  dns
}

test "a value keeps its rate in every row that shows it" with scenarios {
  with_tool(() => {
    keep_script(dns_script())
    rows = with_rates("show h")
    expect rows[4].services[0].values[0].age_ms == 1002
    expect rates_in(rows[..3]).all(rate => rate == "none")
    expect rates_in(rows[3..19]).all(rate => rate == "333.333 over 3000")
    expect rates_in(rows[19..]) == ["0.063 over 16000"]
  })
}

test "choosing rows never changes a rate, and at gives the rates that show does" with scenarios {
  with_tool(() => {
    keep_script(dns_script())
    all = with_rates("show h")
    chosen = with_rates("show h --service dns --from {day("10:00:06")}")
    expect chosen == all[5..] and rates_in(chosen)[0] == "333.333 over 3000"
    expect with_rates("show h --to {day("10:00:04")}") == all[..4]
    expect with_rates("show h --service ntp").is_empty()

    [known] = with_rates("at h {day("10:00:06.5")}") else panic("it prints one row")
    expect rates_in([known]) == ["333.333 over 3000"] and known.row_age_ms == 500
    expect known.services[0].values[0].age_ms == 2501
    for row in all {
      expect with_rates("at h {row.time}") == [Row { ..row, row_age_ms: 0 }]
    }

    expect with_rates("at h {day("09:00:00")}").is_empty()
  })
}

test "a read that fails isn't a reading" with scenarios {
  with_tool(() => {
    var vpn = Script("vpn", [:written_bytes])
    vpn.read(1000, 100)
    vpn.read(2000, 300)
    vpn.fail_to_read(3000, :denied)
    vpn.fail_to_read(4000, :denied)
    vpn.read(5000, 1200)
    keep_script(vpn)
    kept = "200.000 over 1000"
    expect rates_in(with_rates("show h")) == ["none", kept, kept, kept, "300.000 over 3000"]
  })
}

test "setting the clock doesn't affect a rate, and each run starts afresh" with scenarios {
  step = each(-1h, 1h)
  with_tool(() => {
    var first = radio_script(), second = Script("radio", [:cpu_ms, :rss_kb])
    for edit row in first.rows[1..] { row.time += step }
    keep_script(first)
    expect rates_in(with_rates("show h")) == radio_rates
    expect rates_in(with_rates("at h {first.rows[1].time}")) == ["250.000 over 1000"]

    second.read(0, 900)
    second.read(1000, 950)
    keep_script(second)
    expect rates_in(with_rates("show h")) == radio_rates + ["none", "50.000 over 1000"]
  })
}

test "there's no rate in the first kept row, or the first after damage" with scenarios {
  set_time_limit(120s)
  with_tool(() => {
    var radio = Script("radio", [:cpu_ms])
    for second in 1..=3000 { radio.read(second * 1000, second * 200) }
    keep_script(radio)
    whole = with_rates("show h")
    expect whole[0].elapsed_ms > 1000 and rates_in(whole)[0] == "none"
    expect rates_in(whole[1..]).all(rate => rate == "200.000 over 1000")

    change_middle_byte(host_history()[3])
    result = run_command("show h --rates")
    expect result.exit_code == 3 and result.stderr.contains("is damaged")
    rows = with_rates("show h")
    expect rows.size < whole.size
    for i, rate in rates_in(rows) {
      is_first = i == 0 or rows[i].elapsed_ms > rows[i - 1].elapsed_ms + 1000
      expect rate == if is_first { "none" } else { "200.000 over 1000" }
    }
  })
}
