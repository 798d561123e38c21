// What the sampler learns from its own readings.
import ./budget { Span }

const cost_window = 8

// A moving average of the processor time that some work takes. It's kept as a multiple, because a
// read may take only a few microseconds.
pub type Cost {
  scaled: NonNegative? = none,

  // What to have in hand for the next time. It rises at once, where the average takes many timings.
  pub readonly peak: NonNegative? = none,
}

type NonNegative = Duration where it >= 0s

pub fn Cost.new() -> Cost { Cost {} }

pub fn Cost.observe(edit self, used: Span) {
  @scaled = match @scaled {
    none => used * cost_window
    some(scaled) => scaled - @estimate() + used
  }

  peak = @peak else used
  @peak = max(used, peak - (peak - used) / cost_window)
}

// Work that has never been timed counts as free, so that it gets tried.
pub fn Cost.estimate(self) -> NonNegative { (@scaled else 0s) / cost_window }

// The highest value of the last `rounds` rounds, or at least of the later half of them.
pub type RecentHigh { rounds: Int, since: Int = 0, latest: Duration = 0s, earlier: Duration = 0s }

pub fn RecentHigh.new(rounds: Int) -> RecentHigh { RecentHigh { rounds } }

pub fn RecentHigh.observe(edit self, value: Duration, round: Int) {
  if round - @since >= @rounds / 2 {
    @earlier = replace(edit @latest, 0s)
    @since = round
  }

  @latest = max(@latest, value)
}

pub fn RecentHigh.value(self) -> Duration { max(@latest, @earlier) }

// How fast a value moves, in its metric's steps per second.
pub type Speed { learned: F64? = none }

pub fn Speed.new() -> Speed { Speed {} }

// The speed rises at once and falls slowly, since missing a burst is worse than a wasted read.
pub fn Speed.observe(edit self, steps: F64, elapsed: Duration) {
  if elapsed <= 0s { return }
  seen = steps / elapsed.float_seconds()
  @learned = max(seen, 0.75 * (@learned else seen) + 0.25 * seen)
}

// A value that has been read only once is assumed to be lively, so that it's soon read again.
pub fn Speed.estimate(self) -> F64 { @learned else 1.0 }

// Ranks optional reads. A value's error grows with speed × age, so the error that it has built up
// over time grows with speed × age². The least average error for a fixed total cost comes from
// rates that go with √(speed / cost), and reading the most urgent file first comes close to that.
// It favors cheap files a little, since they have no competition just after an expensive one is
// read.
pub fn urgency(speed: F64, age: Duration, cost: Duration) -> F64 {
  speed * age.float_seconds().powi(2) / max(cost, 1us).float_seconds()
}
