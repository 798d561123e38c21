// The two clocks that the budget runs on.
import unix { Process }
import ./budget { Span }

pub port Meter {
  // Real time since the start.
  now() -> Span

  // Processor time that this whole process has used, including the kernel's work for it.
  cpu_used() -> Span
}

pub type SystemMeter { started: Duration }

pub fn SystemMeter.new() -> SystemMeter { SystemMeter { started: time_since_boot() } }

pub SystemMeter is Meter {
  fn now(self) -> Span { time_since_boot() - @started }

  fn cpu_used(self) -> Span {
    :ok(user, system, _) = Process.resource_usage() else panic("getrusage can't fail on Linux")
    user * 1us + system * 1us
  }
}

// This clock doesn't jump when the date is set, and it keeps counting while the machine is
// suspended, so values go on aging then.
fn time_since_boot() -> Duration { Process.read_clock(:since_boot) / 1000 * 1us }
