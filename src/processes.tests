import system { FakeDisk }
import ./budget { Span }

with Fs, Disk, FileInfo, FileControl = FakeDisk.new(), Meter = Ticking {}

// Each look at the processor time uses a microsecond of it.
shared type Ticking { used: Span = 0s }

Ticking is Meter {
  fn now(self) -> Span { 0s }

  fn cpu_used(edit self) -> Span {
    @used += 1us
    @used
  }
}

fn find_all(services: [ServiceConfig]) -> List<Search> {
  find(services, forever) else panic("it has no limit")
}

fn add_process(pid: Int, name: Str, started_at: Int = 1, flags: Int = 0, size: Int = 765) {
  stat = "{pid} ({name}) S 1 7 7 0 -1 {flags} 0 0 0 0 0 0 0 0 20 0 1 0 {started_at} 0 0\n"
  Fs.files["/proc/{pid}/stat"] = stat.bytes
  Fs.files["/proc/{pid}/statm"] = "{size} 0 0 0 0 0 0\n".bytes
}

fn service(process: Str, take pid_file: Path? = none) -> ServiceConfig {
  ServiceConfig { name: process, process, pid_file, measurements: [] }
}

test "one pass finds the oldest live process of each name" {
  add_process(10, "radio", started_at: 9)
  add_process(20, "radio", started_at: 5)
  add_process(100, "radio", started_at: 5)
  add_process(30, "radio", started_at: 1, flags: 4)
  add_process(40, "a-very-long-pro")
  with Processes = ProcFs() {
    expect find_all([service("radio"), service("dns"), service("a-very-long-process-name")])
      == [:found(20), :failed(:not_running), :found(40)]
  }
}

test "a scan pauses at its limit, and carries on past a look by pid file" {
  oldest = each(10, 13, 19)
  for pid in 10..20 {
    add_process(pid, "radio", started_at: if pid == oldest { 1 } else { 2 })
  }

  Fs.files["/run/radio.pid"] = "11\n".bytes
  with Processes = ProcFs() {
    for _ in 0..3 {
      until = Meter.cpu_used() + 4us  // This is enough for three processes.
      expect find([service("radio")], until) is none and Meter.used == until
      expect find_all([service("radio", "/run/radio.pid")]) == [:found(11)]
    }

    expect find([service("radio")], Meter.cpu_used() + 4us) == [Search.found(oldest)]

    add_process(30, "radio", started_at: 0)
    expect find_all([service("radio")]) == [:found(30)]
  }
}

test "a pid file is believed only if the process has the right name" {
  add_process(10, "radio")
  add_process(20, "radio", started_at: 2)
  add_process(30, "stranger")
  radio = service("radio", "/run/radio.pid")
  with Processes = ProcFs() {
    expect find_all([radio]) == [:failed(:not_running)]
    Fs.files["/run/radio.pid"] = each("30\n", "99\n", "-1", "", "self").bytes
    expect find_all([radio]) == [:failed(:not_running)]
    Fs.files["/run/radio.pid"] = "20\n".bytes
    expect find_all([radio]) == [:found(20)]
  }
}

test "what's read after the process has died is thrown away" {
  add_process(10, "radio")
  Fs.files["/proc/10/fd/0"] = []
  with Processes = ProcFs() {
    _ = find_all([service("radio")])
    expect read_file("radio", :fd) == :ok(:entries(1))
    expect read_file("radio", :smaps_rollup) == :failed(:unreadable)

    io.open_to_write("/proc/10/statm").write_at(0, "0 0")
    expect read_file("radio", :fd) == :failed(:not_running)
  }
}

test "a kernel thread is alive though it has no memory" {
  add_process(10, "ksoftirqd/0", flags: 0x20_0000, size: 0)
  with Processes = ProcFs() {
    _ = find_all([service("ksoftirqd/0")])
    expect read_file("ksoftirqd/0", :stat) is :ok(_)
  }
}
