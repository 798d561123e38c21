import system { FakeDisk }
import ./budget { Span }
import ./config { Config, Wanted }

with Fs, Disk, FileInfo, FileControl = FakeDisk.new(), Meter = Ticking {}

// Each look at the processor time uses a microsecond of it.
shared type Ticking { used: Span = 0s }

Ticking is Meter {
  fn now(self) -> Span { 0s }

  fn cpu_used(edit self) -> Span {
    @used += 1us
    @used
  }
}

fn look_for_all(services: [ServiceConfig]) -> List<LookOutcome> {
  look_for(services, forever) else panic("it has no limit")
}

fn add_process(
  pid: Int,
  name: Str,
  started_at: Int = 1,
  flags: Int = 0,
  size: Int = 765,
  threads: Int = 1,
) {
  stat = "{pid} ({name}) S 1 7 7 0 -1 {flags} 0 0 0 0 0 0 0 0 20 0 {threads} 0 {started_at} 0 0\n"
  Fs.files["/proc/{pid}/stat"] = stat.bytes
  Fs.files["/proc/{pid}/statm"] = "{size} 0 0 0 0 0 0\n".bytes
}

fn service(process: Str, take pid_file: Path? = none) -> ServiceConfig {
  ServiceConfig { name: process, process, pid_file, measurements: [] }
}

test "one pass finds the oldest live process of each name" {
  add_process(10, "radio", started_at: 9)
  add_process(20, "radio", started_at: 5)
  add_process(100, "radio", started_at: 5)
  add_process(30, "radio", started_at: 1, flags: 4)
  add_process(40, "a-very-long-pro")
  with Processes = ProcFs() {
    expect look_for_all([service("radio"), service("dns"), service("a-very-long-process-name")])
      == [:found(20), :failed(:not_running), :found(40)]
  }
}

test "a scan pauses at its limit, and carries on past a look by pid file" {
  oldest = each(10, 13, 19)
  for pid in 10..20 {
    add_process(pid, "radio", started_at: if pid == oldest { 1 } else { 2 })
  }

  Fs.files["/run/radio.pid"] = "11\n".bytes
  with Processes = ProcFs() {
    for expected in [LookOutcome.found(11), :unchanged, :unchanged] {
      until = Meter.cpu_used() + 4us  // This is enough for three processes.
      expect look_for([service("radio")], until) is none and Meter.used == until
      expect look_for_all([service("radio", "/run/radio.pid")]) == [expected]
    }

    expect look_for([service("radio")], Meter.cpu_used() + 4us) == [LookOutcome.found(oldest)]

    add_process(30, "radio", started_at: 0)
    expect look_for_all([service("radio")]) == [:found(30)]
  }
}

test "a pid file is believed only if the process has the right name" {
  add_process(10, "radio")
  add_process(20, "radio", started_at: 2)
  add_process(30, "stranger")
  add_process(40, "radio2")
  add_process(50, "rad")
  add_process(60, "radio", flags: 4)  // a zombie
  radio = service("radio", "/run/radio.pid")
  with Processes = ProcFs() {
    expect look_for_all([radio]) == [:failed(:not_running)]
    Fs.files["/run/radio.pid"] = each("30\n", "40", "50", "60", "99\n", "-1", "", "self").bytes
    expect look_for_all([radio]) == [:failed(:not_running)]
    Fs.files["/run/radio.pid"] = "20\n".bytes
    expect look_for_all([radio]) == [:found(20)]
  }
}

test "each service is read from its own process" {
  add_process(10, "radio")
  add_process(20, "dns")
  Fs.files["/proc/10/io"] = "radio's".bytes
  Fs.files["/proc/20/io"] = "dns's".bytes
  with Processes = ProcFs() {
    _ = look_for_all([service("radio"), service("dns")])
    for name in ["radio", "dns"] {
      expect read_file(name, :io) == :ok(:bytes("{name}'s".into_bytes()))
    }
  }
}

test "what's read after the process has died is thrown away" {
  add_process(10, "radio")
  Fs.files["/proc/10/fd/0"] = []
  with Processes = ProcFs() {
    _ = look_for_all([service("radio")])
    expect read_file("radio", :fd) == :ok(:entries(1))
    expect read_file("radio", :smaps_rollup) == :failed(:unreadable)

    io.open_to_write("/proc/10/statm").write_at(0, "0 0")
    expect read_file("radio", :fd) == :failed(:not_running)
  }
}

// As on Linux, a file that's still open stays with the process that has gone.
fn end_process(pid: Int) {
  io.open_to_write("/proc/{pid}/statm").write_at(0, "0 0")
  io.remove_tree("/proc/{pid}")
}

test "a process that takes over the pid isn't read in the service's place" {
  add_process(10, "radio")
  Fs.files["/run/radio.pid"] = "10\n".bytes
  radio = each(service("radio"), service("radio", "/run/radio.pid"))
  with Processes = ProcFs() {
    expect look_for_all([radio]) == [:found(10)]
    end_process(10)
    name = each("stranger", "radio")
    add_process(10, name, started_at: 2)
    expect read_file("radio", :stat) == :failed(:not_running)

    // A new radio is read only once it has been found, which drops the old one's values.
    if name == "radio" {
      expect look_for_all([radio]) == [:found(10)] and read_file("radio", :stat) is :ok(_)
    } else {
      expect look_for_all([radio]) == [:failed(:not_running)]
    }
  }
}

test "a running service moves only to a live process of its name that its pid file names" {
  for pid, name in ["stranger", "radio", "radio"] {
    add_process(pid, name)
    Fs.files["/proc/{pid}/io"] = "{pid}'s".bytes
  }

  add_process(3, "radio", flags: 4)  // a zombie
  radio = service("radio", "/run/radio.pid")
  Fs.files["/run/radio.pid"] = "1\n".bytes
  with Processes = ProcFs() {
    expect look_for_all([radio]) == [:found(1)] and look_for_all([radio]) == [:unchanged]
    match each(none, some("0"), some("3"), some("99"), some(""), some("2".repeat(5000))) {
      none => io.remove("/run/radio.pid")
      some(text) => Fs.files["/run/radio.pid"] = text.bytes
    }

    expect look_for_all([radio]) is [:failed(_)]
    expect read_file("radio", :io) == :ok(:bytes(copy "1's".bytes))

    Fs.files["/run/radio.pid"] = "2\n".bytes
    expect look_for_all([radio]) == [:found(2)]
    expect read_file("radio", :io) == :ok(:bytes(copy "2's".bytes))
  }
}

test "a successor that has the same pid is found, so that it inherits no values" {
  add_process(10, "radio")
  Fs.files["/run/radio.pid"] = "10\n".bytes
  radio = service("radio", "/run/radio.pid")
  with Processes = ProcFs() {
    expect look_for_all([radio]) == [:found(10)]
    end_process(10)
    add_process(10, "radio", started_at: 2)
    expect look_for_all([radio]) == [:found(10)]
  }
}

test "a pid that's reused while a scan is paused isn't taken for the service" {
  for pid in 10..20 {
    add_process(pid, if pid == 19 { "radio" } else { "stranger" })
  }

  with Processes = ProcFs() {
    expect look_for([service("radio")], Meter.cpu_used() + 4us) is none
    is_reused = each(false, true)
    if is_reused {
      end_process(19)
      add_process(19, "stranger", started_at: 2)
    }

    expect look_for_all([service("radio")])
      == [if is_reused { LookOutcome.failed(:not_running) } else { :found(19) }]
  }
}

test "if the oldest process exits while a scan is paused, the next oldest is found" {
  for pid in 10..18 { add_process(pid, "stranger") }
  add_process(18, "radio", started_at: 2)
  add_process(19, "radio")
  with Processes = ProcFs() {
    expect look_for([service("radio")], Meter.cpu_used() + 4us) is none
    end_process(19)
    expect look_for_all([service("radio")]) == [:found(18)]
  }
}

// A process can outlive its main thread, which is then a zombie. One that's `dying` has other
// threads left too, but they've let go of its memory.
type State = running | without_main_thread | dying | zombie

type Tick = Int where 1 <= it <= 3
type ScanLimit = Int where 1 <= it <= 7

data Drawn { is_radio: Bool, state: State, started_at: Tick, exits_in_pause: Bool }

fn Drawn.add(self, pid: Int) {
  name = if @is_radio { "radio" } else { "stranger" }
  Fs.files["/proc/{pid}/io"] = (if @state is :running { "{pid}'s" } else { "" }).bytes
  match @state {
    :running => add_process(pid, name, @started_at)
    :zombie => add_process(pid, name, @started_at, flags: 4, size: 0)
    :without_main_thread | :dying => {
      add_process(pid, name, @started_at, flags: 4, size: 0, threads: 2)

      // Linux doesn't list a thread's own folder in /proc, but this disk has to.
      thread = pid + 100
      Fs.files["/proc/{pid}/task/{pid}/statm"] = "0 0".bytes
      Fs.files["/proc/{pid}/task/{thread}/statm"] =
        (if @state is :dying { "0 0" } else { "765 0" }).bytes
      Fs.files["/proc/{thread}/io"] = "{pid}'s".bytes
    }
  }
}

test "a scan finds the oldest process that ran throughout, and it's the one that's read" (
  drawn: [Drawn; 6],
  limit: ScanLimit,
) {
  for index, process in drawn { process.add(10 + index) }
  with Processes = ProcFs() {
    expect look_for([service("radio")], Meter.cpu_used() + limit * 1us) is none
    var alive = List<(Int, Int)>()
    for index, process in drawn {
      if process.exits_in_pause {
        end_process(10 + index)
      } else if process.is_radio and process.state is :running | :without_main_thread {
        alive.push((process.started_at, 10 + index))
      }
    }

    outcomes = look_for_all([service("radio")])
    if alive.min() is some((_, pid)) {
      expect outcomes == [:found(pid)]
      expect read_file("radio", :io) == :ok(:bytes("{pid}'s".into_bytes()))
    } else {
      expect outcomes == [:failed(:not_running)]
    }
  }
}

test "a scan passes over processes that go away or can't be read" {
  add_process(10, "radio")
  Fs.files["/proc/11/statm"] = []
  Fs.files["/proc/12/stat"] = []
  with Processes = ProcFs() { expect look_for_all([service("radio")]) == [:found(10)] }
}

test "a file or a pid file that's denied isn't taken for an exit" {
  add_process(10, "radio")
  Fs.files["/proc/10/io"] = []
  Fs.files["/run/radio.pid"] = "10\n".bytes
  Fs.denied = ["/proc/10/io", "/run/radio.pid"]
  with Processes = ProcFs() {
    expect look_for_all([service("radio", "/run/radio.pid")]) == [:failed(:denied)]
    expect look_for_all([service("radio")]) == [:found(10)]
    expect read_file("radio", :io) == :failed(:denied) and read_file("radio", :stat) is :ok(_)
  }
}

test "a scan that's denied doesn't say that the service is down" {
  add_process(10, "radio")
  Fs.denied = ["/proc"]
  with Processes = ProcFs() {
    expect look_for_all([service("radio")]) == [:failed(:denied)]
  }
}

test "a kernel thread is alive though it has no memory" {
  add_process(10, "ksoftirqd/0", flags: 0x20_0000, size: 0)
  with Processes = ProcFs() {
    _ = look_for_all([service("ksoftirqd/0")])
    expect read_file("ksoftirqd/0", :stat) is :ok(_)
  }
}

// They part before, at and after the 15th byte, and within a character that spans it.
const similar_names: List<Text> = [
  "relay-monitor-", "relay-monitor-a", "relay-monitor-a0", "relay-monitor-a1", "relay-monitor-b0",
  "relay-monitor-é", "relay-monitor-è",
]

type Similar = Int where 0 <= it <= 6

// Each name has one process, whose pid is 10 more than the name's position.
test "a config is refused just if one of its services could be given another's process" (
  listed: [(Similar, Bool); 3],
) {
  services = List.filled_by(listed.size, i => {
    (which, has_pid_file) = listed[i]
    Fs.files["/run/{i}.pid"] = "{10 + which}".bytes
    pid_file: Path? = if has_pid_file { some("/run/{i}.pid") } else { none }
    ServiceConfig {
      name: "s{i}",
      process: similar_names[which],
      pid_file,
      measurements: [Wanted { metric: :threads }],
    }
  })

  var is_mistaken = false
  for (oldest, _) in listed {
    for (which, _) in listed {
      name = similar_names[which].bytes.first_items(15)
      rest = ") S 1 7 7 0 -1 0 0 0 0 0 0 0 0 0 20 0 1 0 {if which == oldest { 1 } else { 2 }}"
      Fs.files["/proc/{10 + which}/stat"] = concat(["{10 + which} (", name, rest])
      Fs.files["/proc/{10 + which}/statm"] = "765".bytes
    }

    with Processes = ProcFs() {
      if look_for_all(services) != listed.map(((which, _)) => LookOutcome.found(10 + which)) {
        is_mistaken = true
      }
    }
  }

  expect (Config { cpu_percent: 1, services }.mistake() is not none) == is_mistaken
}
