// A scan pauses for other required work, so it may take several rounds. This works out how many,
// and so its head start: the number of rounds before it's due that it has to begin.
import ./loads { usable_tenths }

// Both are in microseconds.
pub type ScanPace {
  each_round: F64,  // the time that the other work leaves in an average round
  holdup: F64,      // how much longer that work takes if it all comes due at once
}

// The other work takes `usual` microseconds in an average round, and `most` in the fullest.
pub fn ScanPace.new(interval: Duration, usual: F64, most: Duration) -> ScanPace {
  ScanPace {
    each_round: F64(interval.micros()) - usual,
    holdup: max(F64(most.micros()) - usual, 0.0),
  }
}

// How many rounds a scan of this cost may run on for after its first. It gets only the usable part
// of the time to each pause.
fn ScanPace.extra_rounds(self, cost: Duration) -> Size {
  if @each_round <= 0.0 { return 0 }  // No start would be early enough.
  length = F64(cost.micros()) / (F64(usable_tenths) / 10.0) + @holdup
  (length / @each_round).floor().to_int_clamped(0, Size.largest())
}

// The holdup can give extra rounds even to a scan that costs nothing. So a scan is long only if its
// own cost adds to those.
pub fn ScanPace.is_long(self, cost: Duration) -> Bool { @extra_rounds(cost) != @extra_rounds(0s) }

// A scan's cost varies, so this allows for twice its peak, if that's no more than an eighth of its
// period sooner.
pub fn ScanPace.head_start(self, peak: Duration, period: Int) -> Int {
  useful_head_start(min(@extra_rounds(peak * 2), @extra_rounds(peak) + period / 8), period)
}

// A period counts from when the scan began, so one that takes over half of that isn't helped by
// starting any sooner.
fn useful_head_start(rounds: Int, period: Int) -> Int { min(rounds, (period - 1) / 2) }

// The rounds from one scan's start to the next, if each has just the head start that it needs.
pub fn ScanPace.rounds_between_scans(self, cost: Duration, period: Int) -> Int {
  period - useful_head_start(@extra_rounds(cost), period)
}

// An exit is noticed by a read, and the first scan is then due a period after the read before. So
// if a scan needs a head start, the service is read a round before that would begin. This is none
// if it needs none, or if the service would be read more than twice as often.
pub fn ScanPace.rounds_between_exit_checks(self, peak: Duration, period: Int) -> Int? {
  sooner = @head_start(peak, period) + 1
  if sooner == 1 or sooner * 2 > period { none } else { period - sooner }
}
