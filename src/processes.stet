// Finds each service's process, and reads its files.
import io
import ./config { ServiceConfig }
import ./meter { Meter }
import ./metrics { Contents, ProcFile }

// Why there's no current value.
pub type Problem = not_read_yet | not_running | denied | unreadable | not_reported

pub type Search = found(pid: Int) | failed(Problem)
pub type Outcome = ok(Contents) | failed(Problem)

pub port Processes {
  // Returns one result for each service, in order. A scan pauses, and returns none, once
  // `Meter.cpu_used` reaches `until`. The next scan carries it on, and has to be for the same
  // services.
  find(services: [ServiceConfig], until: Duration) within forever -> List<Search>?

  // Reads a file of the process that was found for a service. After `not_running`, the service has
  // to be found again.
  read_file(service: Str, file: ProcFile) within forever -> done(Outcome)
}

pub fn find(services: [ServiceConfig], until: Duration) -> List<Search>? {
  claim Processes.find(services, until) returned :ok(result)

  :ok(searches) = Processes.find(services, until) else panic("nothing cancels a search")
  searches
}

pub fn read_file(service: Str, file: ProcFile) -> Outcome {
  claim Processes.read_file(service, file) returned :done(result)

  :done(outcome) = Processes.read_file(service, file) else panic("nothing cancels a read")
  outcome
}

pub type ProcFs { handles: Map<Text, Handle>, paused: Scan? = none }

pub fn ProcFs.new() -> ProcFs { ProcFs { handles: Map() } }

pub ProcFs is Processes {
  fn find(edit self, services: [ServiceConfig], until: Duration) -> Processes.find {
    claim before ProcFs.oldest_processes(_, _, limit) { limit == until }

    scanned = @oldest_processes(services, until) catch e {
      return :ok(services.map(_ => failed_search(e)))
    }

    oldest = scanned else return :ok(none)
    :ok(services.map(service => @attach(service, oldest) catch e { failed_search(e) }))
  }

  fn read_file(edit self, service: Str, file: ProcFile) -> Processes.read_file {
    // Only the service's own pid is read. If its process is alive afterwards, the pid was still its
    // own during the read.
    claim never uses files except [read_contents, Handle.is_alive]
    claim read_contents.calls.size <= 1
    claim before read_contents(pid, asked) {
      (old @handles).get(service)?.pid == pid and asked == file and not Handle.is_alive called
    }

    claim before Handle.is_alive(handle) {
      (old @handles).get(service) is some(held) and identical(handle, held)
    }

    claim if result is :done(:ok(contents)) {
      read_contents returned contents and last Handle.is_alive returned true
    }

    handle = @handles.get(service) else panic("a service is found before it's read")
    outcome = Outcome.ok(read_contents(handle.pid, file)) catch e { :failed(read_problem(e)) }
    if handle.is_alive() { return :done(outcome) }
    _ = @handles.swap_remove(service)
    :done(:failed(:not_running))
  }
}

fn ProcFs.attach(edit self, service: ServiceConfig, oldest: Map<List<u8>, Candidate>) -> Search {
  listed = match service.pid_file {
    some(path) => pid_in(io.read(path))
    none => oldest.get(kernel_name(service.process))?.pid
  }

  pid = listed else return :failed(:not_running)
  @handles[service.name] = Handle.open(pid, service.process) else return :failed(:not_running)
  :found(pid)
}

// A pid is reused after its process exits, but an open file in /proc stays tied to the process that
// it was opened for. statm is the one to hold, because reading it costs almost nothing.
type Handle { pid: Int, statm: io.File, is_kernel_thread: Bool }

// Returns none unless the pid belongs to a live process with this name.
fn Handle.open(pid: Int, name: Str) -> Handle? {
  // statm is opened first, so that it can't belong to a later process than the one that's checked.
  claim before io.open(_) { not io.read called }
  claim if succeeds and result is some(handle) {
    handle.pid == pid and any io.open(_) returned opened { identical(handle.statm, opened) }
  }

  statm = io.open("/proc/{pid}/statm")
  stat = io.read("/proc/{pid}/stat")
  identity = try metrics.identity(stat)
  if identity.has_exited or kernel_name(identity.name) != kernel_name(name) { return none }
  Handle { pid, statm, is_kernel_thread: identity.is_kernel_thread }
}

// The read fails once the process has been reaped. Until then it's a zombie, whose size is 0.
fn Handle.is_alive(self) -> Bool {
  // It asks the file that it holds, and never goes by the pid.
  claim never uses files except [io.File.read_at]
  claim if result { io.File.read_at returned 1 }

  var first_digit = [u8(0); 1]
  size = @statm.read_at(0, edit first_digit) catch _ { return false }
  size == 1 and (first_digit[0] != '0' or @is_kernel_thread)
}

fn read_contents(pid: Int, file: ProcFile) -> Contents {
  path: Path = "/proc/{pid}/{file.name}"
  if file is :fd { :entries(io.list_names(path).size) } else { :bytes(io.read(path)) }
}

data Candidate { started_at_tick: Int, pid: Int }

data Scan { unread: List<Int>, oldest: Map<List<u8>, Candidate> = Map() }

// Looks for all the services that have no pid file, in one pass over /proc. Of several processes
// with one name, the oldest is usually the parent of the rest.
fn ProcFs.oldest_processes(
  edit self,
  services: [ServiceConfig],
  until: Duration,
) -> Map<List<u8>, Candidate>? {
  // It checks its limit before each process.
  claim before Scan.consider(_, _, _) {
    last Meter.cpu_used returned used
      and used < until
      and Scan.consider.calls.size < Meter.cpu_used.calls.size
  }

  var names = Set<List<u8>>()
  for service in services {
    if service.pid_file is none { names.add(kernel_name(service.process)) }
  }

  if names.is_empty() { return Map<List<u8>, Candidate>() }
  var scan = @paused.take()
    else Scan { unread: io.list_names("/proc").filter_map(entry => entry.to_int()) }
  while Meter.cpu_used() < until {
    pid = scan.unread.pop() else return scan.oldest
    scan.consider(pid, names)
  }

  @paused = scan
  none
}

fn Scan.consider(edit self, pid: Int, names: Set<List<u8>>) {
  // Other processes may exit during the pass, or be hidden from this user.
  stat = io.read("/proc/{pid}/stat") catch _ { return }
  identity = metrics.identity(stat) else return
  name = kernel_name(identity.name)
  if identity.has_exited or not names.has(name) { return }
  if @oldest.get(name) is some(best)
      and (best.started_at_tick, best.pid) < (identity.started_at_tick, pid) {
    return
  }

  @oldest[name] = Candidate { started_at_tick: identity.started_at_tick, pid }
}

// Linux keeps only the first 15 bytes of a process's name.
fn kernel_name(name: [u8]) -> [u8] { name.first_items(15) }

fn pid_in(pid_file: [u8]) -> Int? { (try pid_file.words().first()).to_int() }

fn failed_search(error: io.Error) -> Search {
  :failed(if error.reason is :missing { :not_running } else { read_problem(error) })
}

fn read_problem(error: io.Error) -> Problem {
  if error.reason is :denied { :denied } else { :unreadable }
}
