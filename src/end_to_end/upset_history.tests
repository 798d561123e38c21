// The history is upset while a sampler runs. A row's number is its second.
import file_details
import io
import sim
import server/scenarios {
  CommandResult, HostProcess, main_host, run_command, start_command, write_file,
}
import ../histories { made_up_rows, numbered, total_bytes }
import ../main { Shown, host_history, keep_rows, shown_in, with_history }
import ../upsets { Upset }

fn upset(what: Upset) { main_host().run_function(() => what.apply()) }

// Returns 2.5s into a run of 10s.
fn start_sampler() -> HostProcess {
  sampler = start_command("config.json --for 10s")
  expect sampler.wait_for_exit(2.5s) is none
  sampler
}

fn expect_one_warning(sampler: HostProcess) {
  expect sampler.wait_for_exit(1m) == 0
  expect sampler.stderr().lines().size == 1 and sampler.stderr().contains("carries on")
}

fn rows_between(first: Int, last: Int) -> List<Int> {
  List.filled_by(last - first + 1, i => first + i)
}

test "after the history is cleared, the sampler warns once and keeps its later rows"
    with scenarios {
  clearing = each(Upset.delete_files, :remove_folder, :move_folder)
  with_history(() => {
    sampler = start_sampler()
    upset(clearing)
    expect_one_warning(sampler)
    expect shown_in("h") == Shown { rows: rows_between(3, 9), without_rate: [3] }
    if clearing is :move_folder {
      expect shown_in("old") == Shown { rows: [0, 1, 2], without_rate: [0] }
    }
  })
}

test "a file in the folder's place ends the sampler with 3 at its next row" with scenarios {
  with_history(() => {
    sampler = start_sampler()
    upset(each(Upset.remove_folder, :move_folder))
    write_file("h", "notes")
    expect sampler.wait_for_exit(600ms) == 3
    expect sampler.stderr().lines().size == 1 and sampler.stderr().contains("can't be written")
  })
}

test "the folder may be a symbolic link, but removing its target ends the sampler with 3"
    with scenarios {
  with_history(() => {
    main_host().run_function(() => {
      io.make_folders("real")
      file_details.make_symlink("real", "h")
    })

    expect run_command("config.json --for 2s") == CommandResult {}
    expect shown_in("real") == Shown { rows: [0, 1], without_rate: [0] }

    sampler = start_command("config.json --for 4s")
    expect sampler.wait_for_exit(1.5s) is none
    main_host().run_function(() => io.remove_tree("real"))
    expect sampler.wait_for_exit(1m) == 3 and sampler.stderr().contains("can't be written")
  })
}

test "deleting an earlier file gets no warning from the sampler, and only a gap is damage"
    with scenarios {
  deleted = each(0, 1)
  with_history(max_kb: 64, scene: () => {
    earlier = numbered(8, max_kb: 64)
    keep_rows(earlier, made_up_rows(earlier, 0, 25))
    names = host_history().map(file => copy file.name())
    expect names.size >= 3

    sampler = start_command("config.json --for 4s")
    expect sampler.wait_for_exit(1.5s) is none
    main_host().run_function(() => io.remove("h/{names[deleted]}"))
    expect sampler.wait_for_exit(1m) == 0 and sampler.stderr() == ""

    shown = run_command("show h")
    if deleted == 0 {
      expect shown.exit_code == 0 and shown.stderr == ""
    } else {
      expect shown.exit_code == 3 and shown.stderr.lines().size == 1
      expect shown.stderr.contains("rows may be missing after {names[0]}")
    }
  })
}

test "a whole copy in the newest file's place loses no row and no rate" with scenarios {
  with_history(() => {
    sampler = start_sampler()
    upset(:back_up)
    upset(:restore_newest)
    expect_one_warning(sampler)
    expect run_command("config.json --for 2s") == CommandResult {}
    expect shown_in("h") == Shown { rows: rows_between(0, 9) + [0, 1], without_rate: [0, 0] }
  })
}

test "an old copy in the newest file's place leaves a gap that's reported" with scenarios {
  with_history(() => {
    sampler = start_sampler()
    upset(:back_up)
    expect sampler.wait_for_exit(2s) is none
    upset(:restore_newest)
    expect_one_warning(sampler)
    expect shown_in("h")
      == Shown { rows: [0, 1, 2] + rows_between(5, 9), without_rate: [0, 5], is_damaged: true }
  })
}

test "cutting the newest file loses only what was cut" with scenarios {
  with_history(() => {
    sampler = start_sampler()
    upset(:cut_newest)
    expect_one_warning(sampler)
    expect shown_in("h")
      == Shown { rows: [0, 1] + rows_between(3, 9), without_rate: [0, 3], is_damaged: true }
  })
}

test "a backup that touches the files and adds notes changes nothing" with scenarios {
  with_history(() => {
    sampler = start_sampler()
    upset(:back_up)
    expect sampler.wait_for_exit(1m) == 0 and sampler.stderr() == ""
    expect shown_in("h") == Shown { rows: rows_between(0, 9), without_rate: [0] }
    expect host_history().size == 1
  })
}

// Runs a sampler for 10s, and interrupts it just before one of its file operations, from its second
// round on. Every operation of two whole rounds is tried. Returns the second of the interruption.
fn interrupt_sampler(meanwhile: fn()) -> (HostProcess, Int) {
  began = Clock.now()
  sampler = start_command("config.json --for 10s")
  expect sampler.wait_for_exit(0.5s) is none
  operation = each(1..=30)
  (_, paused_at) = sim.pause_at_file_operation(
    operation,
    1m,
    () => sampler.wait_for_exit(1m),
    _ => {
      meanwhile()
      Clock.now()
    },
  )

  second = ((paused_at else panic("it has that many")) - began).seconds()
  if operation == 30 { expect second >= 3 }
  (sampler, second)
}

test "an upset in the middle of a round loses that round's row at most" with scenarios {
  set_time_limit(120s)
  what = each(Upset.delete_files, :remove_folder, :move_folder, :cut_newest, :empty_newest)
  with_history(() => {
    (sampler, second) = interrupt_sampler(() => upset(what))
    expect_one_warning(sampler)
    shown = shown_in("h")
    expect shown.rows.filter(row => row > second) == rows_between(second + 1, 9)
    expect shown.is_damaged == (what is :cut_newest | :empty_newest)
  })
}

test "a folder that's removed while the sampler is recovering is made again" with scenarios {
  with_history(() => {
    sampler = start_sampler()
    upset(:delete_files)
    _ = sim.pause_at_file_operation(
      each(1..=30),
      1m,
      () => sampler.wait_for_exit(1m),
      _ => upset(:remove_folder),
    )

    expect sampler.exit_code() == 0
    shown = shown_in("h")
    expect shown.rows.last_items(5) == rows_between(5, 9) and not shown.is_damaged
  })
}

table Outcome | what: Upset     | is_damaged: Bool {
  restored    | :restore_folder | false
  refiled     | :refile         | false
  emptied     | :empty_newest   | true
  padded      | :pad_newest     | true
  spoiled     | :spoil_newest   | true
}

test "other upsets get one warning too, and only those that harm a file are damage" with scenarios {
  outcome = each(Outcome.all)
  with_history(() => {
    sampler = start_sampler()
    upset(:back_up)
    upset(outcome.what)
    expect_one_warning(sampler)
    shown = shown_in("h")
    expect shown.rows.last_items(7) == rows_between(3, 9) and shown.is_damaged == outcome.is_damaged
    if not shown.is_damaged {
      expect shown == Shown { rows: rows_between(0, 9), without_rate: [0] }
    }
  })
}

test "an older history in the folder's place leaves a gap, however long it is" with scenarios {
  seconds = each(2, 3, 20)
  with_history(() => {
    expect run_command("config.json --for {seconds}s") == CommandResult {}
    upset(:back_up)
    upset(:remove_folder)
    sampler = start_sampler()
    upset(:restore_folder)
    expect_one_warning(sampler)
    rows = rows_between(0, seconds - 1) + rows_between(3, 9)
    expect shown_in("h") == Shown { rows, without_rate: [0, 3], is_damaged: true }
  })
}

test "a sampler that comes and goes between two rows leaves no gap, and shares no rate"
    with scenarios {
  with_history(() => {
    first = start_sampler()
    upset(:move_folder)
    expect run_command("config.json --for 1s") == CommandResult {}
    expect_one_warning(first)
    expect shown_in("h") == Shown { rows: [0] + rows_between(3, 9), without_rate: [0, 3] }
  })
}

// Of the two, one has to end at once, and the history has to be the other's alone.
fn expect_one_carries_on(first: HostProcess, second: HostProcess) {
  expect second.wait_for_exit(1.1s) is none | some(3)
  (loser, winner) = if second.exit_code() is none { (first, second) } else { (second, first) }
  expect loser.exit_code() == 3
  expect loser.stderr().lines().size == 1 and loser.stderr().contains("in use")
  while winner.wait_for_exit(250ms) is none { expect total_bytes(host_history()) <= 65_536 }
  expect winner.exit_code() == 0
  shown = shown_in("h")
  expect shown.rows.is_sorted() and not shown.is_damaged
}

test "of two samplers, one carries on in a folder that has been moved or removed" with scenarios {
  set_time_limit(120s)
  (interval, delay) = each(("0.005", 0ms), ("0.005", 10ms), ("1", 0ms))
  with_history(max_kb: 64, interval: interval, scene: () => {
    first = start_command("config.json --for 15s")
    expect first.wait_for_exit(1202ms) is none
    upset(each(Upset.move_folder, :remove_folder))
    expect first.wait_for_exit(delay) is none
    expect_one_carries_on(first, start_command("config.json --for 15s"))
  })
}
