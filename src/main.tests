// What the tests in end_to_end/ share. They run the real main on a simulated machine, where reading
// costs nothing.
import json
import sim
import time
import server/scenarios { CommandResult, main_host, read_file_bytes, run_command, write_file }
import ./histories { HistoryFile, history_in, keep }
import ./rows { Row }
import ./scripted_rows { rates_in }

pub const valid = `{"cpu_percent": 0.5, "interval_seconds": 2, "services": [{"name": "radio", `
  + `"process": "hostapd", "pid_file": "/run/radio.pid", `
  + `"measurements": [{"metric": "threads", "deadline_seconds": 2}]}]}`

pub fn with_tool(scene: fn()) {
  scenarios.run(main, autostart: false, () => {
    write_file("config.json", valid)
    write_file("/run/radio.pid", "7\n")
    write_file("/proc/7/stat", "7 (hostapd) S 1 7 7 0 -1 0 0 0 0 0 0 0 0 0 20 0 3 0 1 0 0\n")
    write_file("/proc/7/statm", "765 0 0 0 0 0 0\n")
    scene()
  })
}

pub fn keeping(config: Str, max_kb: Int, folder: Str = "var/h") -> Text {
  config.replace(
    `"services"`,
    `"history": {"folder": "` + folder + `", "max_kb": ` + "{max_kb}}, " + `"services"`,
  )
}

pub fn keep_rows(config: Config, rows: [Row]) { main_host().run_function(() => keep(config, rows)) }

pub fn host_history() -> List<HistoryFile> { main_host().edit_disk(disk => history_in(disk.files)) }

pub fn bytes_of(file: HistoryFile) -> List<u8> {
  read_file_bytes(file.path) else panic("it was listed")
}

pub fn change_middle_byte(file: HistoryFile) {
  var changed = bytes_of(file)
  changed[changed.size / 2] ^= 1
  write_file(file.path, changed)
}

pub fn printed(rows: [Row]) -> Text { rows.map(row => json.encode(row) + "\n").join("") }

pub fn prints(rows: [Row]) -> CommandResult { CommandResult { stdout: printed(rows) } }

pub fn day(clock: Str) -> Text { "2027-01-08T{clock}Z" }

pub fn dated(clock: Str) -> Moment { time.parse(day(clock)) else panic("it's a time") }

// Radio's `cpu_ms` is due in every interval, and rows are kept in "h".
pub fn with_history(max_kb: Int = 8192, interval: Str = "1", scene: fn()) {
  sim.set_max_delay(0ms)
  with_tool(() => {
    config = valid
      .replace("threads", "cpu_ms")
      .replace(`_seconds": 2`, `_seconds": ` + interval)
      .replace("0.5", "50")
    write_file("config.json", keeping(config, max_kb, folder: "h"))
    scene()
  })
}

// Each row is given by its second.
pub data Shown { rows: List<Int>, without_rate: List<Int>, is_damaged: Bool = false }

pub fn shown_in(folder: Str) -> Shown {
  result = run_command("show {folder} --rates")
  is_damaged = result.stderr.contains("damaged")
  expect (result.exit_code, result.stderr == "") == if is_damaged { (3, false) } else { (0, true) }
  expect run_command("at {folder} 2999-01-01T00:00:00Z").exit_code == result.exit_code
  rows = result.stdout.lines().map(line => json.decode<Row>(line))
  Shown {
    rows: rows.map(row => row.elapsed_ms / 1000),
    without_rate: rows.filter(row => rates_in([row]) == ["none"]).map(row => row.elapsed_ms / 1000),
    is_damaged,
  }
}
