// What the operator asks for: the services, the measurements and the share of a processor.
import json { Json }
import time
import ./budget { Share }
import ./metrics { Metric }
import ./packing { Heading }
import ./processes
import ./space { Space }

pub data Config is Json {
  cpu_percent: Percent,
  interval_seconds: Interval = 1s,  // from one round of readings to the next
  services: List<ServiceConfig>,
  history: HistoryConfig? = none,  // where rows go, in place of standard output
}

pub data HistoryConfig { folder: Path, max_kb: MaxKb }

pub data ServiceConfig {
  name: Name,
  process: Name,  // as in /proc/PID/comm
  pid_file: Path? = none,
  measurements: List<Wanted>,
}

// A measurement with a deadline is required, and any other is optional.
pub data Wanted { metric: Metric, deadline_seconds: time.Seconds? = none, trigger: Trigger? = none }

// Asks for a reading once `metric` has moved by `change` since the last one.
pub data Trigger { metric: Metric, change: Change }

pub type Percent = Decimal(4) where 0 < it <= 100
pub type Interval = time.Seconds where 1ms <= it <= 8760h, "must be from a millisecond to a year"
pub type Name = Text where not it.is_empty(), "can't be blank"
pub type Change = Int where it >= 1
pub type MaxKb = Int where it >= 64, "must be at least 64"

pub fn Config.share(self) -> Share { @cpu_percent.units }

// Returns the first mistake that the types above don't rule out.
pub fn Config.mistake(self) -> Text? {
  if @services.is_empty() { return "there are no services" }
  var names = Set<Text>()
  for service in @services {
    if not names.add(service.name) { return "{service.name}: two services have this name" }
    if service.measurements.is_empty() { return "{service.name}: there are no measurements" }
    for wanted in service.measurements {
      if wanted.mistake(service.measurements, @interval_seconds) is some(mistake) {
        return "{service.name}: {wanted.metric.name}: {mistake}"
      }
    }
  }

  if @lookalikes() is some((first, second)) {
    return "{first} and {second}: their processes' names have the same first 15 bytes, which is "
      + "all that Linux keeps, but pid files for both would tell them apart"
  }

  if @history is some(kept) and not Space(Heading(self, kept.max_kb)).holds_ten_rows() {
    return "history: max_kb is too small to be sure of holding ten rows"
  }

  none
}

// A service that's found by its name alone, and another whose process could be taken for its own.
fn Config.lookalikes(self) -> (Text, Text)? {
  for _, alike in @services.group_by(service => copy processes.kernel_name(service.process)) {
    by_name = alike.first_where(service => service.pid_file is none) else continue
    other = alike.first_where(service => service.process != by_name.process) else continue
    return (by_name.name, other.name)
  }

  none
}

fn Wanted.mistake(self, all: [Wanted], interval: Duration) -> Text? {
  if all.count(other => other.metric == @metric) > 1 { return "it's listed twice" }
  if @deadline_seconds is some(deadline) and deadline < interval {
    return "its deadline is shorter than the interval"
  }

  trigger = try @trigger
  cheap = all.first_where(other => other.metric == trigger.metric)
    else return "its trigger isn't one of the service's measurements"
  if cheap.metric.file == @metric.file { return "its trigger comes from the same file" }
  if cheap.trigger is not none { return "its trigger has a trigger of its own" }
  none
}
