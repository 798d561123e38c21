// What the sampler prints, logs and keeps, and how it ends.
import file_details
import json
import sim
import server/scenarios {
  CommandResult, main_host, read_file_bytes, run_command, start_command, write_file,
}
import ../main { keeping, valid, with_tool }
import ../rows { Row }

test "each round adds a line to the history" with scenarios {
  sim.set_max_delay(0ms)  // The ages below are exact, so the fake disk mustn't take time.
  with_tool(() => {
    result = run_command("config.json --for 5s")
    expect result.exit_code == 0 and result.stderr == ""
    rows = result.stdout.lines().map(line => json.decode<Row>(line))
    expect rows.map(row => row.elapsed_ms / 1000) == [0, 2, 4]
    for row in rows {
      expect json.encode(row.services[0].values)
        == `[{"metric":"threads","value":3,"age_ms":0,"fresh":true}]`
    }
  })
}

test "only a service that's missing has checked_age_ms" with scenarios {
  sim.set_max_delay(0ms)
  with_tool(() => {
    expect not run_command("config.json --for 1s").stdout.contains("checked_age_ms")
    write_file("/run/radio.pid", "8\n")
    expect run_command("config.json --for 1s").stdout.contains(`"radio","checked_age_ms":0,`)
  })
}

test "each required reading that can't be taken is logged, and the exit code stays 0"
    with scenarios {
  sim.set_max_delay(0ms)
  with_tool(() => {
    more =
      `{"metric": "rss_kb", "deadline_seconds": 2}, {"metric": "swap_kb"}, {"metric": "threads"`
    write_file("config.json", valid.replace(`{"metric": "threads"`, more))
    write_file("/proc/7/status", "Name: hostapd\n")
    result = run_command("config.json --for 5s")
    expect result.exit_code == 0
    expect result.stderr == "frugal: service radio: required reading rss_kb is not_reported\n"

    write_file("/run/radio.pid", "a line of a log\n".repeat(1000))
    expect run_command("config.json --for 5s").stderr.lines() == [
      "frugal: service radio: required reading rss_kb is unreadable",
      "frugal: service radio: required reading threads is unreadable",
    ]
  })
}

test "a pid file may have 4,096 bytes, and a longer one is unreadable" with scenarios {
  sim.set_max_delay(0ms)
  with_tool(() => {
    write_file("config.json", valid.replace(`_seconds": 2`, `_seconds": 1`))
    write_file("/run/radio.pid", "7\n".pad_end(4096, 'x'))
    largest = run_command("config.json --for 1s")
    expect largest.exit_code == 0 and largest.stderr == ""
    expect json.decode<Row>(largest.stdout).services[0].values[0].value == 3

    write_file("/run/radio.pid", "7\n".pad_end(4097, 'x'))
    too_large = run_command("config.json --for 1s")
    expect too_large.exit_code == 0
    expect too_large.stderr == "frugal: service radio: required reading threads is unreadable\n"
    expect json.decode<Row>(too_large.stdout).services[0].values[0].problem == :unreadable
  })
}

test "a reader that goes away ends the tool with 141" with scenarios {
  with_tool(() => {
    process = start_command("config.json")
    process.close_output()
    expect process.wait_for_exit(1m) == 141
  })
}

const first_file = "var/h/frugal-00000000000000.rows"

test "with a history, rows go to its folder and not to standard output" with scenarios {
  with_tool(() => {
    write_file("config.json", keeping(valid, each(64, Int.max_value())))
    expect run_command("config.json --for 5s") == CommandResult {}
    expect read_file_bytes(first_file) is some(bytes) and not bytes.is_empty()
  })
}

test "a folder that can't be made or written ends the tool with 3" with scenarios {
  with_tool(() => {
    write_file("config.json", keeping(valid, 64, folder: "/run/radio.pid/h"))
    expect run_command("config.json --for 1s").exit_code == 3

    write_file("config.json", keeping(valid, 64))
    expect run_command("config.json --for 1s").exit_code == 0
    main_host().run_function(() => file_details.chmod("var/h", 0o555))
    result = run_command("config.json --for 1s")
    expect result.exit_code == 3 and result.stderr.contains("can't be written")
  })
}

test "a second sampler on a folder ends with 3, and changes nothing" with scenarios {
  with_tool(() => {
    write_file("config.json", keeping(valid, 64))
    first = start_command("config.json --for 5s")
    expect first.wait_for_exit(1s) is none
    before = main_host().edit_disk(disk => copy disk.files)
    second = run_command("config.json --for 1s")
    expect second.exit_code == 3 and second.stderr.contains("in use")
    expect main_host().edit_disk(disk => copy disk.files) == before
    expect first.wait_for_exit(1m) == 0
  })
}
