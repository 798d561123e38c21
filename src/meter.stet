// The two clocks that the budget runs on.
import unix { Process }
import ./budget { Span }

pub port Meter {
  // Real time since the start.
  now() -> Span

  // Processor time that this whole process has used since, including the kernel's work for it.
  cpu_used() -> Span
}

// The kernel's count carries on across exec, so it starts with whatever a launcher script had used.
// That would be a debt which the sampler never ran up.
pub type SystemMeter { started: Duration, used_before: Duration }

pub fn SystemMeter.new() -> SystemMeter {
  SystemMeter { started: time_since_boot(), used_before: process_time() }
}

pub SystemMeter is Meter {
  fn now(self) -> Span { time_since_boot() - @started }

  fn cpu_used(self) -> Span { process_time() - @used_before }
}

fn process_time() -> Duration {
  :ok(user, system, _) = Process.resource_usage() else panic("getrusage can't fail on Linux")
  user * 1us + system * 1us
}

// This clock doesn't jump when the date is set, and it keeps counting while the machine is
// suspended, so values go on aging then.
fn time_since_boot() -> Duration { Process.read_clock(:since_boot) / 1000 * 1us }
