// A simulated relay, on which each read and look costs what a test says, and is logged.
import ./budget { Span }
import ./config { ServiceConfig }
import ./meter { Meter }
import ./metrics { Contents, ProcFile }
import ./processes { Problem, Processes, LookOutcome }

// All of a process's values are `level`, plus `growth` for each second.
pub data FakeProcess { pid: Int = 7, is_running: Bool = true, level: Int = 0, growth: Int = 0 }

// `cpu_used` is from just before the read.
pub data LoggedRead {
  service: Text,
  pid: Int,
  file: ProcFile,
  at: Duration,
  cpu_used: Duration,
  cost: Duration,
  value: Int,
  succeeded: Bool,
}

// `cpu_used` is from just before the look.
pub data LoggedLook { services: List<Text>, at: Duration, cpu_used: Duration, cost: Duration }

// It misses a process that started after it began.
pub data PausedScan { left: Duration, listed: Map<Text, FakeProcess> }

pub shared type FakeRelay {
  pub time: Duration = 0s,
  pub used: Duration = 0s,
  pub costs: Map<ProcFile, Duration> = Map(),   // 100us for a file that's left out
  pub scan_cost: Duration = 100us,              // a look by pid file is always 100us
  pub stalls: Map<ProcFile, Duration> = Map(),  // how long a file's next read blocks in the kernel
  pub paused: PausedScan? = none,
  pub denied: List<ProcFile> = [],
  pub running: Map<Text, FakeProcess> = Map(),
  pub lingering: Map<(Text, Int), FakeProcess> = Map(),  // replaced but alive, by service and pid
  pub upcoming: Map<Text, FakeProcess> = Map(),  // what's running just after a service's next read
  pub bad_pid_files: Map<Text, Problem> = Map(),
  pub looks: List<LoggedLook> = [],
  pub log: List<LoggedRead> = [],
  pub found: Map<Text, Int> = Map(),  // each service's pid, until it's seen to have exited
}

pub fn FakeRelay.work(edit self, cost: Duration) {
  @time += cost
  @used += cost
}

// The service's pid file names a new process from now on, while the old one lives on.
pub fn FakeRelay.reload(edit self, service: Str, take successor: FakeProcess) {
  current = @running.get(service) else FakeProcess {}
  @lingering[("{service}", current.pid)] = current
  @running[service] = successor
}

pub FakeRelay is Meter {
  fn now(self) -> Span { @time }
  fn cpu_used(self) -> Span { @used }
}

pub FakeRelay is Processes {
  fn look_for(edit self, services: [ServiceConfig], until: Duration) -> Processes.look_for {
    is_scan = services[0].pid_file is none
    paused = if is_scan { @paused.take() } else { none }
    whole_cost = paused?.left else if is_scan { @scan_cost } else { 100us }
    listed = paused?.listed else @running
    cost = if is_scan { (until - @used).clamp(0s, whole_cost) } else { whole_cost }
    names = services.map(service => service.name)
    @looks.push(LoggedLook { services: names, at: @time, cpu_used: @used, cost })
    @work(cost)
    if cost < whole_cost {
      @paused = PausedScan { left: whole_cost - cost, listed }
      return :ok(none)
    }

    :ok(names.map(name => {
      if @bad_pid_files.get(name) is some(problem) { return LookOutcome.failed(problem) }
      process = @running.get(name) else FakeProcess {}
      was = listed.get(name) else FakeProcess {}
      if not process.is_running or not was.is_running or was.pid != process.pid {
        return LookOutcome.failed(:not_running)
      }

      if @found.get(name) == process.pid { return LookOutcome.unchanged }
      @found[name] = process.pid
      LookOutcome.found(process.pid)
    }))
  }

  fn read_file(edit self, service: Str, file: ProcFile) -> Processes.read_file {
    pid = @found.get(service) else panic("a service is found before it's read")
    process = @lingering.get(("{service}", pid)) else @running.get(service) else FakeProcess {}
    value = process.level + process.growth * @time.seconds()
    is_alive = process.is_running and process.pid == pid
    succeeded = is_alive and not @denied.has(file)
    cost = @costs.get(file) else 100us
    @log.push(LoggedRead { service, pid, file, at: @time, cpu_used: @used, cost, value, succeeded })
    @work(cost)
    @time += @stalls.swap_remove(file) else 0s
    if @upcoming.swap_remove(service) is some(next) { @running[service] = next }
    if not is_alive {
      _ = @found.swap_remove(service)
      return :done(:failed(:not_running))
    }

    :done(if @denied.has(file) { :failed(:denied) } else { :ok(contents(file, value)) })
  }
}

fn contents(file: ProcFile, value: Int) -> Contents {
  text = match file {
    :fd => return :entries(value)
    :stat => "7 (a) S 1 7 7 0 -1 0 {value} 0 {value} 0 {value} 0 0 0 20 0 {value} 0 1"
    :status => "VmSize: {value}\nVmRSS: {value}\nVmSwap: {value}\n"
    :io => "rchar: {value}\nwchar: {value}\n"
    :smaps_rollup => "Pss: {value}\nPrivate_Dirty: {value}\n"
  }

  :bytes(text.into_bytes())
}
