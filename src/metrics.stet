// What can be measured, and how each value is taken from its file in /proc/PID.

pub type ProcFile = stat | status | io | fd | smaps_rollup

// Whether reading this takes longer the more files or memory the process has.
pub fn ProcFile.grows_with_process(self) -> Bool { self is :fd | :smaps_rollup }

// `step` is the size of a change that's worth knowing of. It puts all metrics on one scale.
pub table Metric   | file: ProcFile | step: Int {
  cpu_ms           | :stat          | 10
  minor_faults     | :stat          | 100
  major_faults     | :stat          | 1
  threads          | :stat          | 1
  rss_kb           | :status        | 256
  virtual_kb       | :status        | 1024
  swap_kb          | :status        | 256
  read_bytes       | :io            | 65_536
  written_bytes    | :io            | 65_536
  open_files       | :fd            | 1
  pss_kb           | :smaps_rollup  | 256
  private_dirty_kb | :smaps_rollup  | 256
}

// Whether this is a total for the life of the process.
pub fn Metric.is_counter(self) -> Bool {
  self is :cpu_ms | :minor_faults | :major_faults | :read_bytes | :written_bytes
}

pub type Value = Int where it >= 0

// What one read returns. /proc/PID/fd is a folder, and only its entries are counted.
pub type Contents = bytes(List<u8>) | entries(Size)

// /proc counts 100 ticks a second, whatever the kernel's own timer does.
const ms_per_tick = 10

// Returns none if the value isn't there, as with the memory of a kernel thread.
pub fn Metric.extract(self, contents: Contents) -> Value? {
  match contents {
    :entries(count) => if self is :open_files { count } else { none }
    :bytes(bytes) => @parse(bytes)
  }
}

fn Metric.parse(self, bytes: [u8]) -> Value? {
  match self {
    :cpu_ms => {
      ticks = try (try stat_number(bytes, 14)).checked_add(try stat_number(bytes, 15))
      Value.of(try ticks.checked_mul(ms_per_tick))
    }
    :minor_faults => stat_number(bytes, 10)
    :major_faults => stat_number(bytes, 12)
    :threads => stat_number(bytes, 20)
    :rss_kb => labeled_number(bytes, "VmRSS:")
    :virtual_kb => labeled_number(bytes, "VmSize:")
    :swap_kb => labeled_number(bytes, "VmSwap:")
    :read_bytes => labeled_number(bytes, "rchar:")
    :written_bytes => labeled_number(bytes, "wchar:")
    :open_files => none
    :pss_kb => labeled_number(bytes, "Pss:")
    :private_dirty_kb => labeled_number(bytes, "Private_Dirty:")
  }
}

// What /proc/PID/stat says about which process this is.
pub data Identity { name: [u8], started_at_tick: Int, has_exited: Bool, is_kernel_thread: Bool }

const exiting_flag = 0x4              // PF_EXITING, which a zombie still has
const kernel_thread_flag = 0x20_0000  // PF_KTHREAD

pub fn identity(stat: [u8]) -> Identity? {
  flags = try stat_number(stat, 9)  // These are the main thread's, and others may outlive it.
  threads = try stat_number(stat, 20)
  Identity {
    name: try stat.cut_last(')').0.cut('(').1,
    started_at_tick: try stat_number(stat, 22),
    has_exited: (flags & exiting_flag) != 0 and threads <= 1,
    is_kernel_thread: (flags & kernel_thread_flag) != 0,
  }
}

// Fields are numbered as in proc(5). The second is the name, which a process chooses itself and may
// fill with spaces and parentheses, so the rest are counted from the last parenthesis.
fn stat_number(stat: [u8], field: Int) -> Value? {
  after_name = try stat.cut_last(')').1
  parse_value(try after_name.words().get(field - 3))
}

fn labeled_number(bytes: [u8], label: Str) -> Value? {
  for line in bytes.split('\n') {
    if line.strip_prefix(label) is some(rest) { return parse_value(try rest.words().first()) }
  }

  none
}

fn parse_value(digits: [u8]) -> Value? { Value.of(try digits.to_int()) }
