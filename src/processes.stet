// Finds each service's process, and reads its files.
import io
import ./config { ServiceConfig }
import ./meter { Meter }
import ./metrics { Contents, ProcFile }

// Some services put a few lines of their own after the pid.
const max_pid_file_bytes = 4096

// Why there's no current value.
pub type Problem = not_read_yet | not_running | denied | unreadable | not_reported

pub type LookOutcome =
  | found(pid: Int)  // a process that the service didn't have, though the number may be the same
  | unchanged        // the process that it has
  | failed(Problem)

pub type Outcome = ok(Contents) | failed(Problem)

pub port Processes {
  // Returns one result for each service, in order. A scan pauses, and returns none, once
  // `Meter.cpu_used` reaches `until`. The next scan carries it on, and has to be for the same
  // services. A service that has a process keeps it, unless another is `found`.
  look_for(services: [ServiceConfig], until: Duration) within forever -> List<LookOutcome>?

  // Reads a file of the process that was found for a service. After `not_running`, the service has
  // to be found again.
  read_file(service: Str, file: ProcFile) within forever -> done(Outcome)
}

pub fn look_for(services: [ServiceConfig], until: Duration) -> List<LookOutcome>? {
  claim Processes.look_for(services, until) returned :ok(result)

  :ok(outcomes) = Processes.look_for(services, until) else panic("nothing cancels a look")
  outcomes
}

pub fn read_file(service: Str, file: ProcFile) -> Outcome {
  claim Processes.read_file(service, file) returned :done(result)

  :done(outcome) = Processes.read_file(service, file) else panic("nothing cancels a read")
  outcome
}

pub type ProcFs { handles: Map<Text, Handle>, paused: Scan? = none }

pub fn ProcFs.new() -> ProcFs { ProcFs { handles: Map() } }

pub ProcFs is Processes {
  fn look_for(edit self, services: [ServiceConfig], until: Duration) -> Processes.look_for {
    claim before ProcFs.matching_processes(_, _, limit) { limit == until }

    scanned = @matching_processes(services, until) catch e {
      return :ok(services.map(_ => failed_look(e)))
    }

    matches = scanned else return :ok(none)
    :ok(services.map(service => @attach(service, matches) catch e { failed_look(e) }))
  }

  fn read_file(edit self, service: Str, file: ProcFile) -> Processes.read_file {
    // Only the service's own thread is read. If that's alive afterwards, the number was still its
    // own during the read.
    claim never uses files except [read_contents, Handle.is_alive]
    claim read_contents.calls.size <= 1
    claim before read_contents(thread, asked) {
      (old @handles).get(service)?.thread == thread and asked == file and not Handle.is_alive called
    }

    claim before Handle.is_alive(handle) {
      (old @handles).get(service) is some(held) and identical(handle, held)
    }

    claim if result is :done(:ok(contents)) {
      read_contents returned contents and last Handle.is_alive returned true
    }

    handle = @handles.get(service) else panic("a service is found before it's read")
    outcome = Outcome.ok(read_contents(handle.thread, file)) catch e { :failed(read_problem(e)) }
    if handle.is_alive() { return :done(outcome) }
    _ = @handles.swap_remove(service)
    :done(:failed(:not_running))
  }
}

fn ProcFs.attach(edit self, service: ServiceConfig, matches: Matches) -> LookOutcome {
  pids: List<Int> = match service.pid_file {
    some(path) => if pid_in(path) is some(pid) { [pid] } else { [] }
    none => oldest_first(matches, service.process)
  }

  // A process may have exited since the scan saw it.
  for pid in pids {
    if @handles.get(service.name) is some(held) and held.pid == pid and held.is_alive() {
      return :unchanged
    }

    opened = Handle.open(pid, service.process) catch io.Error { reason: :missing, .. } { none }
    @handles[service.name] = opened else continue
    return :found(pid)
  }

  :failed(:not_running)
}

// A pid is reused after its process exits, but an open file in /proc stays tied to the process that
// it was opened for. statm is the one to hold, because reading it costs almost nothing.
//
// `thread` is the pid itself, unless the main thread has ended. That leaves /proc/PID without its
// memory and open files, but /proc/THREAD shows the whole process.
type Handle { pid: Int, thread: Int, statm: io.File, is_kernel_thread: Bool }

// Returns none unless the pid belongs to a live process with this name.
fn Handle.open(pid: Int, name: Str) -> Handle? {
  main = try Handle.open_thread(pid, pid, name)
  if main.is_alive() { return main }
  for thread in io.list_names("/proc/{pid}/task").filter_map(entry => entry.to_int()).sorted() {
    other = Handle.open_thread(pid, thread, name) catch io.Error { reason: :missing, .. } { none }
    if other is some(handle) and handle.is_alive() { return other }
  }

  none
}

fn Handle.open_thread(pid: Int, thread: Int, name: Str) -> Handle? {
  // statm is opened first, so that it can't belong to a later process than the one that's checked.
  claim before io.open(_) { not io.read called }
  claim if succeeds and result is some(handle) {
    handle.thread == thread and any io.open(_) returned opened { identical(handle.statm, opened) }
  }

  path: Path = if thread == pid { "/proc/{pid}/statm" } else { "/proc/{pid}/task/{thread}/statm" }
  statm = io.open(path)
  stat = io.read("/proc/{pid}/stat")
  identity = try metrics.identity(stat)
  if identity.has_exited or kernel_name(identity.name) != kernel_name(name) { return none }
  Handle { pid, thread, statm, is_kernel_thread: identity.is_kernel_thread }
}

// The read fails once the process has been reaped. Until then it's a zombie, whose size is 0.
fn Handle.is_alive(self) -> Bool {
  // It asks the file that it holds, and never goes by the pid.
  claim never uses files except [io.File.read_at]
  claim if result { io.File.read_at returned 1 }

  var first_digit = [u8(0); 1]
  size = @statm.read_at(0, edit first_digit) catch _ { return false }
  size == 1 and (first_digit[0] != '0' or @is_kernel_thread)
}

fn read_contents(thread: Int, file: ProcFile) -> Contents {
  path: Path = "/proc/{thread}/{file.name}"
  if file is :fd { :entries(io.list_names(path).size) } else { :bytes(io.read(path)) }
}

data Candidate { started_at_tick: Int, pid: Int }

type Matches = Map<List<u8>, List<Candidate>>  // by name

data Scan { unread: List<Int>, matches: Matches = Map() }

// Looks for all the services that have no pid file, in one pass over /proc.
fn ProcFs.matching_processes(edit self, services: [ServiceConfig], until: Duration) -> Matches? {
  // It checks its limit before each process.
  claim before Scan.consider(_, _, _) {
    last Meter.cpu_used returned used
      and used < until
      and Scan.consider.calls.size < Meter.cpu_used.calls.size
  }

  var names = Set<List<u8>>()
  for service in services {
    if service.pid_file is none { names.add(kernel_name(service.process)) }
  }

  if names.is_empty() { return Matches() }
  var scan = @paused.take()
    else Scan { unread: io.list_names("/proc").filter_map(entry => entry.to_int()) }
  while Meter.cpu_used() < until {
    pid = scan.unread.pop() else return scan.matches
    scan.consider(pid, names)
  }

  @paused = scan
  none
}

fn Scan.consider(edit self, pid: Int, names: Set<List<u8>>) {
  // Other processes may exit during the pass, or be hidden from this user.
  stat = io.read("/proc/{pid}/stat") catch _ { return }
  identity = metrics.identity(stat) else return
  name = kernel_name(identity.name)
  if identity.has_exited or not names.has(name) { return }
  @matches.get_or_insert(name, [])
    .push(Candidate { started_at_tick: identity.started_at_tick, pid })
}

// Of several processes with one name, the oldest is usually the parent of the rest.
fn oldest_first(matches: Matches, name: Str) -> List<Int> {
  candidates = matches.get(kernel_name(name)) else return []
  candidates.sorted_by(each => (each.started_at_tick, each.pid)).map(each => each.pid)
}

// Linux keeps only the first 15 bytes of a process's name.
pub fn kernel_name(name: [u8]) -> [u8] { name.first_items(15) }

// A look can't be interrupted, so it mustn't wait on a pipe or read a large file.
fn pid_in(pid_file: Path) -> Int? {
  file = io.open(pid_file)
  if file.stat().kind is not :file { fail file.error(:not_file) }
  contents = file.read_all(max_bytes: max_pid_file_bytes)
  (try contents.words().first()).to_int()
}

fn failed_look(error: io.Error) -> LookOutcome {
  :failed(if error.reason is :missing { :not_running } else { read_problem(error) })
}

fn read_problem(error: io.Error) -> Problem {
  if error.reason is :denied { :denied } else { :unreadable }
}
