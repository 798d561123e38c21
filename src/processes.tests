import system { FakeDisk }

with Fs, Disk, FileInfo, FileControl = FakeDisk.new()

fn add_process(pid: Int, name: Str, started_at: Int = 1, flags: Int = 0, size: Int = 765) {
  stat = "{pid} ({name}) S 1 7 7 0 -1 {flags} 0 0 0 0 0 0 0 0 20 0 1 0 {started_at} 0 0\n"
  Fs.files["/proc/{pid}/stat"] = stat.bytes
  Fs.files["/proc/{pid}/statm"] = "{size} 0 0 0 0 0 0\n".bytes
}

fn service(process: Str, take pid_file: Path? = none) -> ServiceConfig {
  ServiceConfig { name: process, process, pid_file, measurements: [] }
}

test "one pass finds the oldest live process of each name" {
  add_process(10, "radio", started_at: 9)
  add_process(20, "radio", started_at: 5)
  add_process(100, "radio", started_at: 5)
  add_process(30, "radio", started_at: 1, flags: 4)
  add_process(40, "a-very-long-pro")
  with Processes = ProcFs() {
    expect find([service("radio"), service("dns"), service("a-very-long-process-name")])
      == [:found(20), :failed(:not_running), :found(40)]
  }
}

test "a pid file is believed only if the process has the right name" {
  add_process(10, "radio")
  add_process(20, "radio", started_at: 2)
  add_process(30, "stranger")
  radio = service("radio", "/run/radio.pid")
  with Processes = ProcFs() {
    expect find([radio]) == [:failed(:not_running)]
    Fs.files["/run/radio.pid"] = each("30\n", "99\n", "-1", "", "self").bytes
    expect find([radio]) == [:failed(:not_running)]
    Fs.files["/run/radio.pid"] = "20\n".bytes
    expect find([radio]) == [:found(20)]
  }
}

test "what's read after the process has died is thrown away" {
  add_process(10, "radio")
  Fs.files["/proc/10/fd/0"] = []
  with Processes = ProcFs() {
    _ = find([service("radio")])
    expect read_file("radio", :fd) == :ok(:entries(1))
    expect read_file("radio", :smaps_rollup) == :failed(:unreadable)

    io.open_to_write("/proc/10/statm").write_at(0, "0 0")
    expect read_file("radio", :fd) == :failed(:not_running)
  }
}

test "a kernel thread is alive though it has no memory" {
  add_process(10, "ksoftirqd/0", flags: 0x20_0000, size: 0)
  with Processes = ProcFs() {
    _ = find([service("ksoftirqd/0")])
    expect read_file("ksoftirqd/0", :stat) is :ok(_)
  }
}
