// Which configs are accepted, and how the rest are refused.
import io
import json
import sim
import server/scenarios { main_host, run_command, write_file }
import ../main { keeping, valid, with_tool }
import ../rows { Row }

table Mistake         | right: Str              | wrong: Str              | message: Str {
  no_share            | "0.5"                   | "0"                     | "cpu_percent"
  huge_share          | "0.5"                   | "101"                   | "cpu_percent"
  no_interval         | `"interval_seconds": 2` | `"interval_seconds": 0` | "interval_seconds"
  unknown_metric      | "threads"               | "thread"                | "metric"
  misspelled_deadline | "deadline_seconds"      | "deadline"              | "deadline"
  short_deadline      | `"deadline_seconds": 2` | `"deadline_seconds": 1` | "shorter than the interval"
}

test "a mistake in the config is refused, and named" with scenarios {
  mistake = each(Mistake.all)
  with_tool(() => {
    write_file("config.json", valid.replace(mistake.right, mistake.wrong))
    result = run_command("config.json --for 1s")
    expect result.exit_code == 2 and result.stdout == ""
    expect result.stderr.contains(mistake.message)
  })
}

test "a config that's named like a command is given by its path" with scenarios {
  with_tool(() => {
    write_file("show", valid.replace(`_seconds": 2`, `_seconds": 1`))
    result = run_command("./show --for 1s")
    expect result.exit_code == 0 and result.stdout.lines().size == 1
    for arguments in ["show --for 1s", "./show --for 0s"] {
      refused = run_command(arguments)
      expect refused.exit_code == 2 and refused.stdout == ""
    }
  })
}

test "a config that the program could edit is refused" with scenarios {
  config = each(keeping(valid, 64, folder: "in"), valid.replace("/run/radio.pid", "in/c.json"))
  with_tool(() => {
    write_file("in/c.json", config)
    result = run_command("in/c.json --for 1s")
    expect result.exit_code == 2 and result.stdout == ""
    expect main_host().run_function(() => io.list_names("in")) == ["c.json"]
  })
}

fn many_services(count: Size) -> Text {
  measurements = `[{"metric": "rss_kb", "deadline_seconds": 5}, {"metric": "cpu_ms"}, `
    + `{"metric": "open_files"}, {"metric": "pss_kb"}]`
  services = List.filled_by(count, i => {
    `{"process": "hostapd", "name": "s` + "{i}" + `", "measurements": ` + measurements + "}"
  })

  `{"cpu_percent": 0.5, "services": [` + services.join(", ") + "]}"
}

test "a max_kb under 64, or too small for ten rows, is a mistake" with scenarios {
  (count, max_kb, message) = each((8, 63, "at least 64"), (5000, 64, "ten rows"))
  with_tool(() => {
    write_file("config.json", keeping(many_services(count), max_kb))
    result = run_command("config.json --for 1s")
    expect result.exit_code == 2 and result.stdout == "" and result.stderr.contains(message)
    expect not main_host().edit_disk(disk => disk.is_folder("var"))
  })
}

// Each service is named for the end of its process's name. Those in `with_pid_files` have one.
fn monitors(processes: [Text], with_pid_files: Size) -> Text {
  services = List.filled_by(processes.size, i => {
    name = processes[i].cut_last('-').1 else panic("it has a dash")
    pid_file = if i < with_pid_files { `"pid_file": "/run/` + name + `.pid", ` } else { "" }
    unique_name = if processes[..i].has(processes[i]) { "{name}-again" } else { "{name}" }
    `{"name": "`
      + unique_name
      + `", "process": "`
      + processes[i]
      + `", `
      + pid_file
      + `"measurements": [{"metric": "threads", "deadline_seconds": 1}]}`
  })

  `{"cpu_percent": 0.5, "services": [` + services.join(", ") + "]}"
}

test "processes that Linux names alike are refused, unless pid files tell them apart"
    with scenarios {
  sim.set_max_delay(0ms)
  with_tool(() => {
    for i, name in ["eth0", "eth1"] {
      pid = 10 + i
      write_file("/run/{name}.pid", "{pid}\n")
      write_file(
        "/proc/{pid}/stat",
        "{pid} (relay-monitor-e) S 1 7 7 0 -1 0 0 0 0 0 0 0 0 0 20 0 3 0 1\n",
      )
      write_file("/proc/{pid}/statm", "765 0 0 0 0 0 0\n")
    }

    both: List<Text> = ["relay-monitor-eth0", "relay-monitor-eth1"]
    write_file("config.json", monitors(both, with_pid_files: each(0, 1)))
    refused = run_command("config.json --for 1s")
    expect refused.exit_code == 2 and refused.stdout == ""
    expect ["eth0", "eth1", "pid files"].all(words => refused.stderr.contains(words))

    write_file("config.json", monitors(both, with_pid_files: 2))
    row = json.decode<Row>(run_command("config.json --for 1s").stdout)
    expect row.services.filter_map(service => service.pid) == [10, 11]

    allowed: List<List<Text>> = [
      [both[1]],
      [both[0], both[0]],
      ["relay-monitor-a0", "relay-monitor-b0"],
    ]
    for processes in allowed {
      write_file("config.json", monitors(processes, with_pid_files: 0))
      expect run_command("config.json --for 1s").exit_code == 0
    }
  })
}
