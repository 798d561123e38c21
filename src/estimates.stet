// What the sampler learns from its own readings.
import ./budget { Span }

const cost_window = 8

// A moving average of the processor time that some work takes. It's kept as a multiple, because a
// read may take only a few microseconds.
pub type Cost { scaled: NonNegative? = none }

type NonNegative = Duration where it >= 0s

pub fn Cost.new() -> Cost { Cost {} }

pub fn Cost.observe(edit self, used: Span) {
  @scaled = match @scaled {
    none => used * cost_window
    some(scaled) => scaled - @estimate() + used
  }
}

// Work that has never been timed counts as free, so that it gets tried.
pub fn Cost.estimate(self) -> NonNegative { (@scaled else 0s) / cost_window }
