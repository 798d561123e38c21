// Looking back at a history.
import file_details
import io
import json
import sim
import server/scenarios { CommandResult, main_host, run_command, start_command, write_file }
import ../config { Config, Wanted }
import ../histories { made_up_rows, numbered, relay }
import ../main {
  bytes_of, change_middle_byte, dated, day, host_history, keep_rows, keeping, printed, prints,
  shown_in, valid, with_history, with_tool,
}
import ../measurement { Entry }
import ../rows { Row }

const no_row = CommandResult { exit_code: 1 }

test "show prints what the sampler would have" with scenarios {
  sim.set_max_delay(0ms)
  with_tool(() => {
    direct = run_command("config.json --for 5s").stdout.lines().map(line => json.decode<Row>(line))
    write_file("config.json", keeping(valid, 64))
    expect run_command("config.json --for 5s") == CommandResult {}
    shown = run_command("show var/h")
    rows = shown.stdout.lines().map(line => json.decode<Row>(line))
    expect shown == prints(rows)
    expect rows.map(row => (row.elapsed_ms, row.services))
      == direct.map(row => (row.elapsed_ms, row.services))
  })
}

fn only(service: Size, rows: [Row]) -> List<Row> {
  rows.map(row => Row { ..row, services: [row.services[service]] })
}

test "a run that's killed mid-row is carried on by one with other services" with scenarios {
  with_tool(() => {
    (first, second) = (relay(["radio", "dns"], 8192), relay(["dns", "vpn"], 8192))
    (early, late) = (made_up_rows(first, 0, 6), made_up_rows(second, 6, 5))
    keep_rows(first, early)
    [file] = host_history() else panic("six rows fit in a file")
    write_file(file.path, bytes_of(file)[..file.size - each(1, 100)])
    keep_rows(second, late)

    expect run_command("show h") == prints(early[..5] + late)
    expect run_command("show h --service radio") == prints(only(0, early[..5]))
    expect run_command("show h --service dns") == prints(only(1, early[..5]) + only(0, late))
    expect run_command("show h --service ntp") == no_row
  })
}

// The clock is set back after the third.
fn keep_rows_out_of_order() -> List<Row> {
  config = relay(["radio"], 64)
  var rows = made_up_rows(config, 0, 5)
  for i, clock in ["10:00:00", "10:00:01", "10:00:02", "09:00:00", "09:00:01"] {
    rows[i].time = dated(clock)
  }

  keep_rows(config, rows)
  rows
}

test "show goes by the dates as written, and includes both ends" with scenarios {
  with_tool(() => {
    rows = keep_rows_out_of_order()
    expect run_command("show h") == prints(rows)
    expect run_command("show h --from {day("10:00:01")}") == prints(rows[1..3])
    expect run_command("show h --from {day("09:00:01")} --to {day("10:00:00")}")
      == prints([rows[0], rows[4]])
    expect run_command("show h --from {day("10:00:01.0000001")}") == prints([rows[2]])
    expect run_command("show h --to {day("09:00:00.9999999")}") == prints([rows[3]])
    expect run_command("show h --from {day("10:00:01")} --to {day("10:00:00")}") == no_row
  })
}

test "a changed byte loses a few rows, with a warning, and a new run carries on" with scenarios {
  with_tool(() => {
    config = numbered(8, max_kb: 256)
    keep_rows(config, made_up_rows(config, 0, 300))
    before = run_command("show h").stdout.lines().map(line => "{line}")
    largest = host_history().max_by(file => file.size) else panic("it's full")
    expect largest.size <= 65_536
    change_middle_byte(largest)

    files = main_host().edit_disk(disk => copy disk.files)
    result = run_command("show h")
    expect main_host().edit_disk(disk => copy disk.files) == files
    expect result.exit_code == 3 and result.stderr.lines().size == 1
    expect result.stderr.contains("\"{largest.name()}\" is damaged")
    after = result.stdout.lines().map(line => "{line}")
    expect after == before.filter(line => after.has(line))
    expect 1 <= before.size - after.size <= 5

    keep_rows(config, made_up_rows(config, 300, 5))
    expect run_command("show h").stdout.ends_with(printed(made_up_rows(config, 300, 5)))
    expect run_command("show h --service ntp").exit_code == 3
    latest = run_command("at h 2030-01-01T00:00:00Z")
    expect latest.exit_code == 3 and json.decode<Row>(latest.stdout).elapsed_ms == 304
  })
}

table Refusal        | arguments: Str                     | exit_code: Int {
  nothing            | ""                                 | 2
  no_folder          | "show"                             | 2
  bad_from           | "show missing --from yesterday"    | 2
  bad_to             | "show h --to 2027-02-30T10:00:00Z" | 2
  run_time           | "show h --for 1s"                  | 2
  early_run_time     | "--for 1s show h"                  | 2
  config_too         | "config.json show h"               | 2
  filter_of_a_run    | "config.json --service radio"      | 2
  rates_of_a_run     | "config.json --rates"              | 2
  no_time            | "at h"                             | 2
  bad_time           | "at missing yesterday"             | 2
  nothing_to_look_at | "at missing 2027-01-08T10:00:00Z"  | 3
  missing_folder     | "show missing"                     | 3
  file_for_a_folder  | "show config.json"                 | 3
}

test "a bad argument gives 2, and a bad folder 3" with scenarios {
  refusal = each(Refusal.all)
  with_tool(() => {
    result = run_command(refusal.arguments)
    expect result.exit_code == refusal.exit_code and result.stdout == "" and result.stderr != ""
  })
}

test "a folder with no history has no row to print" with scenarios {
  with_tool(() => {
    write_file("h/notes.txt", "notes")
    expect run_command("show h") == no_row
    expect run_command("at h {day("10:00:00")}") == no_row
  })
}

test "a history's files that are symbolic links are passed over silently" with scenarios {
  with_history(() => {
    expect run_command("config.json --for 2s") == CommandResult {}
    main_host().run_function(() => {
      io.make_folders("l")
      expect io.list_names("h") == ["frugal-00000000000000.rows"]
      file_details.make_symlink("../h/frugal-00000000000000.rows", "l/frugal-00000000000000.rows")
    })

    expect shown_in("h").rows == [0, 1]
    expect run_command("show l") == no_row
  })
}

test "a reader of show that goes away ends it with 141" with scenarios {
  with_tool(() => {
    _ = keep_rows_out_of_order()
    process = start_command("show h")
    process.close_output()
    expect process.wait_for_exit(1m) == 141
  })
}

fn known_at(clock: Str) -> Row {
  result = run_command("at h {day(clock)}")
  row = json.decode<Row>(result.stdout)
  expect result == prints([row])
  row
}

test "at takes the latest date that isn't after its time, and of ties the last written"
    with scenarios {
  with_tool(() => {
    _ = keep_rows_out_of_order()
    found = known_at("09:30:00")
    expect (found.elapsed_ms, found.row_age_ms) == (4, 1_799_000)
    expect known_at("10:00:01").elapsed_ms == 1 and known_at("10:00:01").row_age_ms == 0
    expect known_at("10:00:00.9999999").elapsed_ms == 0
    expect known_at("10:00:01.0000001").row_age_ms == 1
    expect known_at("23:00:00").elapsed_ms == 2
    expect run_command("at h {day("08:00:00")}") == no_row

    config = relay(["dns"], 64)
    keep_rows(config, [Row { ..made_up_rows(config, 5, 1)[0], time: dated("10:00:01") }])
    expect known_at("10:00:01.5").elapsed_ms == 5
  })
}

fn radio_and_vpn(rss_deadline: Duration, cpu_deadline: Duration?) -> Config {
  var config = relay(["radio", "vpn"], 64)
  for edit service in config.services {
    service.measurements = [
      Wanted { metric: :rss_kb, deadline_seconds: rss_deadline },
      Wanted { metric: :cpu_ms, deadline_seconds: cpu_deadline },
    ]
  }

  config
}

fn row_of_ten(row_age_ms: Int?, rss: (Int, Bool), cpu: (Int, Bool), checked_age_ms: Int) -> Row {
  var row = made_up_rows(radio_and_vpn(5s, none), 0, 1)[0]
  (row.time, row.row_age_ms) = (dated("10:00:00"), row_age_ms)
  row.services[0].values = [
    Entry { metric: :rss_kb, value: 1760, age_ms: rss.0, fresh: rss.1, problem: none },
    Entry { metric: :cpu_ms, value: 420, age_ms: cpu.0, fresh: cpu.1, problem: none },
  ]

  edit vpn = row.services[1]
  (vpn.pid, vpn.checked_age_ms) = (none, checked_age_ms)
  vpn.values = [
    Entry {
      metric: :rss_kb,
      value: 9,
      age_ms: checked_age_ms,
      fresh: false,
      problem: :not_running,
    },
    Entry { metric: :cpu_ms, value: none, age_ms: none, fresh: false, problem: :not_running },
  ]

  row
}

test "at grows each age, and judges a value by the deadline that it was written with"
    with scenarios {
  with_tool(() => {
    written = row_of_ten(none, (2000, true), (1, true), 3000)
    keep_rows(radio_and_vpn(5s, none), [written])
    keep_rows(radio_and_vpn(60s, 60s), [Row { ..written, time: dated("11:00:00") }])

    expect known_at("10:00:00.5") == row_of_ten(500, (2500, true), (501, true), 3500)
    expect known_at("10:00:03") == row_of_ten(3000, (5000, true), (3001, false), 6000)
    expect known_at("10:00:03.0001") == row_of_ten(3001, (5001, false), (3002, false), 6001)
    expect known_at("11:00:58").services[0].values.all(entry => entry.fresh)
  })
}
