// These tests run the real main on a simulated machine, where reading costs nothing.
import file_details
import io
import json
import sim
import time
import server/scenarios {
  CommandResult, HostProcess, main_host, run_command, start_command, write_file,
}
import ./config { Wanted }
import ./histories { HistoryFile, history_in, keep, made_up_rows, numbered, relay, total_bytes }
import ./measurement { Entry }
import ./rows { Row }
import ./scripted_rows { Script, rates_in }
import ./upsets { Upset }

pub const valid = `{"cpu_percent": 0.5, "interval_seconds": 2, "services": [{"name": "radio", `
  + `"process": "hostapd", "pid_file": "/run/radio.pid", `
  + `"measurements": [{"metric": "threads", "deadline_seconds": 2}]}]}`

pub fn with_tool(scene: fn()) {
  scenarios.run(main, autostart: false, () => {
    write_file("config.json", valid)
    write_file("/run/radio.pid", "7\n")
    write_file("/proc/7/stat", "7 (hostapd) S 1 7 7 0 -1 0 0 0 0 0 0 0 0 0 20 0 3 0 1 0 0\n")
    write_file("/proc/7/statm", "765 0 0 0 0 0 0\n")
    scene()
  })
}

pub fn keeping(config: Str, max_kb: Int, folder: Str = "var/h") -> Text {
  config.replace(
    `"services"`,
    `"history": {"folder": "` + folder + `", "max_kb": ` + "{max_kb}}, " + `"services"`,
  )
}

fn keep_rows(config: Config, rows: [Row]) { main_host().run_function(() => keep(config, rows)) }

fn host_history() -> List<HistoryFile> { main_host().edit_disk(disk => history_in(disk.files)) }

fn change_middle_byte(file: HistoryFile) {
  var changed = copy file.bytes
  changed[changed.size / 2] ^= 1
  write_file(file.path, changed)
}

fn printed(rows: [Row]) -> Text { rows.map(row => json.encode(row) + "\n").join("") }

fn prints(rows: [Row]) -> CommandResult { CommandResult { stdout: printed(rows) } }

const no_row = CommandResult { exit_code: 1 }

test "show prints what the sampler would have" with scenarios {
  sim.set_max_delay(0ms)
  with_tool(() => {
    direct = run_command("config.json --for 5s").stdout.lines().map(line => json.decode<Row>(line))
    write_file("config.json", keeping(valid, 64))
    expect run_command("config.json --for 5s") == CommandResult {}
    shown = run_command("show var/h")
    rows = shown.stdout.lines().map(line => json.decode<Row>(line))
    expect shown == prints(rows)
    expect rows.map(row => (row.elapsed_ms, row.services))
      == direct.map(row => (row.elapsed_ms, row.services))
  })
}

fn only(service: Size, rows: [Row]) -> List<Row> {
  rows.map(row => Row { ..row, services: [row.services[service]] })
}

test "a run that's killed mid-row is carried on by one with other services" with scenarios {
  with_tool(() => {
    (first, second) = (relay(["radio", "dns"], 8192), relay(["dns", "vpn"], 8192))
    (early, late) = (made_up_rows(first, 0, 6), made_up_rows(second, 6, 5))
    keep_rows(first, early)
    [file] = host_history() else panic("six rows fit in a file")
    write_file(file.path, file.bytes[..file.bytes.size - each(1, 100)])
    keep_rows(second, late)

    expect run_command("show h") == prints(early[..5] + late)
    expect run_command("show h --service radio") == prints(only(0, early[..5]))
    expect run_command("show h --service dns") == prints(only(1, early[..5]) + only(0, late))
    expect run_command("show h --service ntp") == no_row
  })
}

fn day(clock: Str) -> Text { "2027-01-08T{clock}Z" }

fn dated(clock: Str) -> Moment { time.parse(day(clock)) else panic("it's a time") }

// The clock is set back after the third.
fn keep_rows_out_of_order() -> List<Row> {
  config = relay(["radio"], 64)
  var rows = made_up_rows(config, 0, 5)
  for i, clock in ["10:00:00", "10:00:01", "10:00:02", "09:00:00", "09:00:01"] {
    rows[i].time = dated(clock)
  }

  keep_rows(config, rows)
  rows
}

test "show goes by the dates as written, and includes both ends" with scenarios {
  with_tool(() => {
    rows = keep_rows_out_of_order()
    expect run_command("show h") == prints(rows)
    expect run_command("show h --from {day("10:00:01")}") == prints(rows[1..3])
    expect run_command("show h --from {day("09:00:01")} --to {day("10:00:00")}")
      == prints([rows[0], rows[4]])
    expect run_command("show h --from {day("10:00:01.0000001")}") == prints([rows[2]])
    expect run_command("show h --to {day("09:00:00.9999999")}") == prints([rows[3]])
    expect run_command("show h --from {day("10:00:01")} --to {day("10:00:00")}") == no_row
  })
}

test "a changed byte loses a few rows, with a warning, and a new run carries on" with scenarios {
  with_tool(() => {
    config = numbered(8, max_kb: 256)
    keep_rows(config, made_up_rows(config, 0, 300))
    before = run_command("show h").stdout.lines().map(line => "{line}")
    largest = host_history().max_by(file => file.bytes.size) else panic("it's full")
    expect largest.bytes.size <= 65_536
    change_middle_byte(largest)

    files = host_history()
    result = run_command("show h")
    expect host_history() == files
    expect result.exit_code == 3 and result.stderr.lines().size == 1
    expect result.stderr.contains("\"{largest.name()}\" is damaged")
    after = result.stdout.lines().map(line => "{line}")
    expect after == before.filter(line => after.has(line))
    expect 1 <= before.size - after.size <= 5

    keep_rows(config, made_up_rows(config, 300, 5))
    expect run_command("show h").stdout.ends_with(printed(made_up_rows(config, 300, 5)))
    expect run_command("show h --service ntp").exit_code == 3
    latest = run_command("at h 2030-01-01T00:00:00Z")
    expect latest.exit_code == 3 and json.decode<Row>(latest.stdout).elapsed_ms == 304
  })
}

table Refusal        | arguments: Str                     | exit_code: Int {
  nothing            | ""                                 | 2
  no_folder          | "show"                             | 2
  bad_from           | "show missing --from yesterday"    | 2
  bad_to             | "show h --to 2027-02-30T10:00:00Z" | 2
  run_time           | "show h --for 1s"                  | 2
  early_run_time     | "--for 1s show h"                  | 2
  config_too         | "config.json show h"               | 2
  filter_of_a_run    | "config.json --service radio"      | 2
  rates_of_a_run     | "config.json --rates"              | 2
  no_time            | "at h"                             | 2
  bad_time           | "at missing yesterday"             | 2
  nothing_to_look_at | "at missing 2027-01-08T10:00:00Z"  | 3
  missing_folder     | "show missing"                     | 3
  file_for_a_folder  | "show config.json"                 | 3
}

test "a bad argument gives 2, and a bad folder 3" with scenarios {
  refusal = each(Refusal.all)
  with_tool(() => {
    result = run_command(refusal.arguments)
    expect result.exit_code == refusal.exit_code and result.stdout == "" and result.stderr != ""
  })
}

test "a folder with no history has no row to print" with scenarios {
  with_tool(() => {
    write_file("h/notes.txt", "notes")
    expect run_command("show h") == no_row
    expect run_command("at h {day("10:00:00")}") == no_row
  })
}

test "a history's files that are symbolic links are passed over silently" with scenarios {
  with_history(() => {
    expect run_command("config.json --for 2s") == CommandResult {}
    main_host().run_function(() => {
      io.make_folders("l")
      expect io.list_names("h") == ["frugal-00000000000000.rows"]
      file_details.make_symlink("../h/frugal-00000000000000.rows", "l/frugal-00000000000000.rows")
    })

    expect shown_in("h").rows == [0, 1]
    expect run_command("show l") == no_row
  })
}

test "a reader of show that goes away ends it with 141" with scenarios {
  with_tool(() => {
    _ = keep_rows_out_of_order()
    process = start_command("show h")
    process.close_output()
    expect process.wait_for_exit(1m) == 141
  })
}

fn known_at(clock: Str) -> Row {
  result = run_command("at h {day(clock)}")
  row = json.decode<Row>(result.stdout)
  expect result == prints([row])
  row
}

test "at takes the latest date that isn't after its time, and of ties the last written"
    with scenarios {
  with_tool(() => {
    _ = keep_rows_out_of_order()
    found = known_at("09:30:00")
    expect (found.elapsed_ms, found.row_age_ms) == (4, 1_799_000)
    expect known_at("10:00:01").elapsed_ms == 1 and known_at("10:00:01").row_age_ms == 0
    expect known_at("10:00:00.9999999").elapsed_ms == 0
    expect known_at("10:00:01.0000001").row_age_ms == 1
    expect known_at("23:00:00").elapsed_ms == 2
    expect run_command("at h {day("08:00:00")}") == no_row

    config = relay(["dns"], 64)
    keep_rows(config, [Row { ..made_up_rows(config, 5, 1)[0], time: dated("10:00:01") }])
    expect known_at("10:00:01.5").elapsed_ms == 5
  })
}

fn radio_and_vpn(rss_deadline: Duration, cpu_deadline: Duration?) -> Config {
  var config = relay(["radio", "vpn"], 64)
  for edit service in config.services {
    service.measurements = [
      Wanted { metric: :rss_kb, deadline_seconds: rss_deadline },
      Wanted { metric: :cpu_ms, deadline_seconds: cpu_deadline },
    ]
  }

  config
}

fn row_of_ten(row_age_ms: Int?, rss: (Int, Bool), cpu: (Int, Bool), checked_age_ms: Int) -> Row {
  var row = made_up_rows(radio_and_vpn(5s, none), 0, 1)[0]
  (row.time, row.row_age_ms) = (dated("10:00:00"), row_age_ms)
  row.services[0].values = [
    Entry { metric: :rss_kb, value: 1760, age_ms: rss.0, fresh: rss.1, problem: none },
    Entry { metric: :cpu_ms, value: 420, age_ms: cpu.0, fresh: cpu.1, problem: none },
  ]

  edit vpn = row.services[1]
  (vpn.pid, vpn.checked_age_ms) = (none, checked_age_ms)
  vpn.values = [
    Entry {
      metric: :rss_kb,
      value: 9,
      age_ms: checked_age_ms,
      fresh: false,
      problem: :not_running,
    },
    Entry { metric: :cpu_ms, value: none, age_ms: none, fresh: false, problem: :not_running },
  ]

  row
}

test "at grows each age, and judges a value by the deadline that it was written with"
    with scenarios {
  with_tool(() => {
    written = row_of_ten(none, (2000, true), (1, true), 3000)
    keep_rows(radio_and_vpn(5s, none), [written])
    keep_rows(radio_and_vpn(60s, 60s), [Row { ..written, time: dated("11:00:00") }])

    expect known_at("10:00:00.5") == row_of_ten(500, (2500, true), (501, true), 3500)
    expect known_at("10:00:03") == row_of_ten(3000, (5000, true), (3001, false), 6000)
    expect known_at("10:00:03.0001") == row_of_ten(3001, (5001, false), (3002, false), 6001)
    expect known_at("11:00:58").services[0].values.all(entry => entry.fresh)
  })
}

fn keep_script(script: Script) { keep_rows(script.config, script.rows) }

fn without_rates(rows: [Row]) -> List<Row> {
  var plain = copy rows
  for edit row in plain {
    for edit service in row.services {
      for edit entry in service.values { (entry.per_second, entry.over_ms) = (none, none) }
    }
  }

  plain
}

// Rates are all that the option may change.
fn with_rates(command: Str) -> List<Row> {
  result = run_command("{command} --rates")
  rows = result.stdout.lines().map(line => json.decode<Row>(line))
  expect run_command(command) == CommandResult { ..result, stdout: printed(without_rates(rows)) }
  rows
}

fn radio_script() -> Script {
  var radio = Script("radio", [:cpu_ms, :rss_kb])
  radio.read(1000, 400)
  radio.read(2000, 650)
  radio.read(3001, 650, age_ms: 2)
  radio
}

const radio_rates: List<Text> = ["none", "250.000 over 1000", "0.000 over 1000"]

test "a counter has a rate from its second reading on, if that's asked for" with scenarios {
  with_tool(() => {
    radio = radio_script()
    keep_script(radio)
    expect rates_in(with_rates("show h")) == radio_rates
    expect run_command("show h --rates").stdout
      .lines()[1]
      .contains(
        `[{"metric":"cpu_ms","value":650,"per_second":250.000,"over_ms":1000,"age_ms":1,`
          + `"fresh":true},{"metric":"rss_kb","value":650,"age_ms":1,"fresh":true}]`
      )
    plain = run_command("show h")
    expect plain == prints(radio.rows)
    expect not plain.stdout.contains("per_second") and not plain.stdout.contains("over_ms")
  })
}

// Its row 6000 is dated 10:00:06.
fn dns_script() -> Script {
  var dns = Script { ..Script("dns", [:read_bytes]), started: dated("10:00:00") }
  for elapsed_ms in 1000..=20_000 by 1000 {
    match elapsed_ms {
      1000 => dns.read(elapsed_ms, 5000)
      4000 => dns.read(elapsed_ms, 6000)
      5000 => dns.wait(elapsed_ms, rounding_ms: 1)
      20_000 => dns.read(elapsed_ms, 6001)
      else => dns.wait(elapsed_ms)
    }
  }

  dns
}

test "a value keeps its rate in every row that shows it" with scenarios {
  with_tool(() => {
    keep_script(dns_script())
    rows = with_rates("show h")
    expect rows[4].services[0].values[0].age_ms == 1002
    expect rates_in(rows[..3]).all(rate => rate == "none")
    expect rates_in(rows[3..19]).all(rate => rate == "333.333 over 3000")
    expect rates_in(rows[19..]) == ["0.063 over 16000"]
  })
}

test "choosing rows never changes a rate, and at gives the rates that show does" with scenarios {
  with_tool(() => {
    keep_script(dns_script())
    all = with_rates("show h")
    chosen = with_rates("show h --service dns --from {day("10:00:06")}")
    expect chosen == all[5..] and rates_in(chosen)[0] == "333.333 over 3000"
    expect with_rates("show h --to {day("10:00:04")}") == all[..4]
    expect with_rates("show h --service ntp").is_empty()

    [known] = with_rates("at h {day("10:00:06.5")}") else panic("it prints one row")
    expect rates_in([known]) == ["333.333 over 3000"] and known.row_age_ms == 500
    expect known.services[0].values[0].age_ms == 2501
    for row in all {
      expect with_rates("at h {row.time}") == [Row { ..row, row_age_ms: 0 }]
    }

    expect with_rates("at h {day("09:00:00")}").is_empty()
  })
}

test "a read that fails isn't a reading" with scenarios {
  with_tool(() => {
    var vpn = Script("vpn", [:written_bytes])
    vpn.read(1000, 100)
    vpn.read(2000, 300)
    vpn.fail_to_read(3000, :denied)
    vpn.fail_to_read(4000, :denied)
    vpn.read(5000, 1200)
    keep_script(vpn)
    kept = "200.000 over 1000"
    expect rates_in(with_rates("show h")) == ["none", kept, kept, kept, "300.000 over 3000"]
  })
}

test "setting the clock doesn't affect a rate, and each run starts afresh" with scenarios {
  step = each(-1h, 1h)
  with_tool(() => {
    var first = radio_script(), second = Script("radio", [:cpu_ms, :rss_kb])
    for edit row in first.rows[1..] { row.time += step }
    keep_script(first)
    expect rates_in(with_rates("show h")) == radio_rates
    expect rates_in(with_rates("at h {first.rows[1].time}")) == ["250.000 over 1000"]

    second.read(0, 900)
    second.read(1000, 950)
    keep_script(second)
    expect rates_in(with_rates("show h")) == radio_rates + ["none", "50.000 over 1000"]
  })
}

test "there's no rate in the first kept row, or the first after damage" with scenarios {
  set_time_limit(120s)
  with_tool(() => {
    var radio = Script("radio", [:cpu_ms])
    for second in 1..=3000 { radio.read(second * 1000, second * 200) }
    keep_script(radio)
    whole = with_rates("show h")
    expect whole[0].elapsed_ms > 1000 and rates_in(whole)[0] == "none"
    expect rates_in(whole[1..]).all(rate => rate == "200.000 over 1000")

    change_middle_byte(host_history()[3])
    result = run_command("show h --rates")
    expect result.exit_code == 3 and result.stderr.contains("is damaged")
    rows = with_rates("show h")
    expect rows.size < whole.size
    for i, rate in rates_in(rows) {
      is_first = i == 0 or rows[i].elapsed_ms > rows[i - 1].elapsed_ms + 1000
      expect rate == if is_first { "none" } else { "200.000 over 1000" }
    }
  })
}

// In the tests below, the history is upset while a sampler runs. A row's number is its second.

fn with_history(max_kb: Int = 8192, interval: Str = "1", scene: fn()) {
  sim.set_max_delay(0ms)
  with_tool(() => {
    config = valid
      .replace("threads", "cpu_ms")
      .replace(`_seconds": 2`, `_seconds": ` + interval)
      .replace("0.5", "50")
    write_file("config.json", keeping(config, max_kb, folder: "h"))
    scene()
  })
}

fn upset(what: Upset) { main_host().run_function(() => what.apply()) }

// Returns 2.5s into a run of 10s.
fn start_sampler() -> HostProcess {
  sampler = start_command("config.json --for 10s")
  expect sampler.wait_for_exit(2.5s) is none
  sampler
}

fn expect_one_warning(sampler: HostProcess) {
  expect sampler.wait_for_exit(1m) == 0
  expect sampler.stderr().lines().size == 1 and sampler.stderr().contains("carries on")
}

data Shown { rows: List<Int>, without_rate: List<Int>, is_damaged: Bool = false }

fn shown_in(folder: Str) -> Shown {
  result = run_command("show {folder} --rates")
  is_damaged = result.stderr.contains("damaged")
  expect (result.exit_code, result.stderr == "") == if is_damaged { (3, false) } else { (0, true) }
  expect run_command("at {folder} 2999-01-01T00:00:00Z").exit_code == result.exit_code
  rows = result.stdout.lines().map(line => json.decode<Row>(line))
  Shown {
    rows: rows.map(row => row.elapsed_ms / 1000),
    without_rate: rows.filter(row => rates_in([row]) == ["none"]).map(row => row.elapsed_ms / 1000),
    is_damaged,
  }
}

fn rows_between(first: Int, last: Int) -> List<Int> {
  List.filled_by(last - first + 1, i => first + i)
}

test "after the history is cleared, the sampler warns once and keeps its later rows"
    with scenarios {
  clearing = each(Upset.delete_files, :remove_folder, :move_folder)
  with_history(() => {
    sampler = start_sampler()
    upset(clearing)
    expect_one_warning(sampler)
    expect shown_in("h") == Shown { rows: rows_between(3, 9), without_rate: [3] }
    if clearing is :move_folder {
      expect shown_in("old") == Shown { rows: [0, 1, 2], without_rate: [0] }
    }
  })
}

test "a file in the folder's place ends the sampler with 3 at its next row" with scenarios {
  with_history(() => {
    sampler = start_sampler()
    upset(each(Upset.remove_folder, :move_folder))
    write_file("h", "notes")
    expect sampler.wait_for_exit(600ms) == 3
    expect sampler.stderr().lines().size == 1 and sampler.stderr().contains("can't be written")
  })
}

test "the folder may be a symbolic link, but removing its target ends the sampler with 3"
    with scenarios {
  with_history(() => {
    main_host().run_function(() => {
      io.make_folders("real")
      file_details.make_symlink("real", "h")
    })

    expect run_command("config.json --for 2s") == CommandResult {}
    expect shown_in("real") == Shown { rows: [0, 1], without_rate: [0] }

    sampler = start_command("config.json --for 4s")
    expect sampler.wait_for_exit(1.5s) is none
    main_host().run_function(() => io.remove_tree("real"))
    expect sampler.wait_for_exit(1m) == 3 and sampler.stderr().contains("can't be written")
  })
}

test "deleting an earlier file gets no warning from the sampler, and only a gap is damage"
    with scenarios {
  deleted = each(0, 1)
  with_history(max_kb: 64, scene: () => {
    earlier = numbered(8, max_kb: 64)
    keep_rows(earlier, made_up_rows(earlier, 0, 25))
    names = host_history().map(file => copy file.name())
    expect names.size >= 3

    sampler = start_command("config.json --for 4s")
    expect sampler.wait_for_exit(1.5s) is none
    main_host().run_function(() => io.remove("h/{names[deleted]}"))
    expect sampler.wait_for_exit(1m) == 0 and sampler.stderr() == ""

    shown = run_command("show h")
    if deleted == 0 {
      expect shown.exit_code == 0 and shown.stderr == ""
    } else {
      expect shown.exit_code == 3 and shown.stderr.lines().size == 1
      expect shown.stderr.contains("rows may be missing after {names[0]}")
    }
  })
}

test "a whole copy in the newest file's place loses no row and no rate" with scenarios {
  with_history(() => {
    sampler = start_sampler()
    upset(:back_up)
    upset(:restore_newest)
    expect_one_warning(sampler)
    expect run_command("config.json --for 2s") == CommandResult {}
    expect shown_in("h") == Shown { rows: rows_between(0, 9) + [0, 1], without_rate: [0, 0] }
  })
}

test "an old copy in the newest file's place leaves a gap that's reported" with scenarios {
  with_history(() => {
    sampler = start_sampler()
    upset(:back_up)
    expect sampler.wait_for_exit(2s) is none
    upset(:restore_newest)
    expect_one_warning(sampler)
    expect shown_in("h")
      == Shown { rows: [0, 1, 2] + rows_between(5, 9), without_rate: [0, 5], is_damaged: true }
  })
}

test "cutting the newest file loses only what was cut" with scenarios {
  with_history(() => {
    sampler = start_sampler()
    upset(:cut_newest)
    expect_one_warning(sampler)
    expect shown_in("h")
      == Shown { rows: [0, 1] + rows_between(3, 9), without_rate: [0, 3], is_damaged: true }
  })
}

test "a backup that touches the files and adds notes changes nothing" with scenarios {
  with_history(() => {
    sampler = start_sampler()
    upset(:back_up)
    expect sampler.wait_for_exit(1m) == 0 and sampler.stderr() == ""
    expect shown_in("h") == Shown { rows: rows_between(0, 9), without_rate: [0] }
    expect host_history().size == 1
  })
}

// Runs a sampler for 10s, and interrupts it just before one of its file operations, from its second
// round on. Every operation of two whole rounds is tried. Returns the second of the interruption.
fn interrupt_sampler(meanwhile: fn()) -> (HostProcess, Int) {
  began = Clock.now()
  sampler = start_command("config.json --for 10s")
  expect sampler.wait_for_exit(0.5s) is none
  operation = each(1..=30)
  (_, paused_at) = sim.pause_at_file_operation(
    operation,
    1m,
    () => sampler.wait_for_exit(1m),
    _ => {
      meanwhile()
      Clock.now()
    },
  )

  second = ((paused_at else panic("it has that many")) - began).seconds()
  if operation == 30 { expect second >= 3 }
  (sampler, second)
}

test "an upset in the middle of a round loses that round's row at most" with scenarios {
  set_time_limit(120s)
  what = each(Upset.delete_files, :remove_folder, :move_folder, :cut_newest, :empty_newest)
  with_history(() => {
    (sampler, second) = interrupt_sampler(() => upset(what))
    expect_one_warning(sampler)
    shown = shown_in("h")
    expect shown.rows.filter(row => row > second) == rows_between(second + 1, 9)
    expect shown.is_damaged == (what is :cut_newest | :empty_newest)
  })
}

test "a folder that's removed while the sampler is recovering is made again" with scenarios {
  with_history(() => {
    sampler = start_sampler()
    upset(:delete_files)
    _ = sim.pause_at_file_operation(
      each(1..=30),
      1m,
      () => sampler.wait_for_exit(1m),
      _ => upset(:remove_folder),
    )

    expect sampler.exit_code() == 0
    shown = shown_in("h")
    expect shown.rows.last_items(5) == rows_between(5, 9) and not shown.is_damaged
  })
}

table Outcome | what: Upset     | is_damaged: Bool {
  restored    | :restore_folder | false
  refiled     | :refile         | false
  emptied     | :empty_newest   | true
  padded      | :pad_newest     | true
  spoiled     | :spoil_newest   | true
}

test "other upsets get one warning too, and only those that harm a file are damage" with scenarios {
  outcome = each(Outcome.all)
  with_history(() => {
    sampler = start_sampler()
    upset(:back_up)
    upset(outcome.what)
    expect_one_warning(sampler)
    shown = shown_in("h")
    expect shown.rows.last_items(7) == rows_between(3, 9) and shown.is_damaged == outcome.is_damaged
    if not shown.is_damaged {
      expect shown == Shown { rows: rows_between(0, 9), without_rate: [0] }
    }
  })
}

test "an older history in the folder's place leaves a gap, however long it is" with scenarios {
  seconds = each(2, 3, 20)
  with_history(() => {
    expect run_command("config.json --for {seconds}s") == CommandResult {}
    upset(:back_up)
    upset(:remove_folder)
    sampler = start_sampler()
    upset(:restore_folder)
    expect_one_warning(sampler)
    rows = rows_between(0, seconds - 1) + rows_between(3, 9)
    expect shown_in("h") == Shown { rows, without_rate: [0, 3], is_damaged: true }
  })
}

test "a sampler that comes and goes between two rows leaves no gap, and shares no rate"
    with scenarios {
  with_history(() => {
    first = start_sampler()
    upset(:move_folder)
    expect run_command("config.json --for 1s") == CommandResult {}
    expect_one_warning(first)
    expect shown_in("h") == Shown { rows: [0] + rows_between(3, 9), without_rate: [0, 3] }
  })
}

// Of the two, one has to end at once, and the history has to be the other's alone.
fn expect_one_carries_on(first: HostProcess, second: HostProcess) {
  expect second.wait_for_exit(1.1s) is none | some(3)
  (loser, winner) = if second.exit_code() is none { (first, second) } else { (second, first) }
  expect loser.exit_code() == 3
  expect loser.stderr().lines().size == 1 and loser.stderr().contains("in use")
  while winner.wait_for_exit(250ms) is none { expect total_bytes(host_history()) <= 65_536 }
  expect winner.exit_code() == 0
  shown = shown_in("h")
  expect shown.rows.is_sorted() and not shown.is_damaged
}

test "of two samplers, one carries on in a folder that has been moved or removed" with scenarios {
  set_time_limit(120s)
  (interval, delay) = each(("0.005", 0ms), ("0.005", 10ms), ("1", 0ms))
  with_history(max_kb: 64, interval: interval, scene: () => {
    first = start_command("config.json --for 15s")
    expect first.wait_for_exit(1202ms) is none
    upset(each(Upset.move_folder, :remove_folder))
    expect first.wait_for_exit(delay) is none
    expect_one_carries_on(first, start_command("config.json --for 15s"))
  })
}
