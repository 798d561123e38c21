// How much required work a round has time for.
import ./service { Round }

// Work is planned to take nine tenths of the time that it has. The rest is for costs that turn out
// higher, and for finishing the round.
pub const usable_tenths = 9

pub fn usable_part(time: Duration) -> Duration { time / 10 * usable_tenths }

// The cost of the work that's due in each round.
pub type Loads { longest_round: Duration, by_round: Map<Round, Duration> = Map() }

pub fn Loads.new(longest_round: Duration) -> Loads { Loads { longest_round } }

pub type Fit = fits | crowded

// The work counts whether or not it fits.
pub fn Loads.add(edit self, round: Round, cost: Duration) -> Fit {
  edit load = @by_round.get_or_insert(round, 0s)
  load += cost
  if load > @longest_round { :crowded } else { :fits }
}

// A round's first work fits however long it is, since no other round would have more time for it.
pub fn Loads.add_if_it_fits(edit self, round: Round, cost: Duration) -> Fit {
  edit load = @by_round.get_or_insert(round, 0s)
  if load > 0s and load + cost > @longest_round { return :crowded }
  load += cost
  :fits
}
