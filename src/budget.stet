// The account of processor time. The allowance is paid in as time passes, and all that the sampler
// uses is taken out.

const million = 1_000_000
const century = 876_600h

// Claims about waits stop here, since `time_to_earn` is exact only up to about 13 days of debt.
pub const longest_debt = 24h

// A share of one processor, in millionths.
pub type Share = Int where 1 <= it <= million

// A length of real time or of processor time. The bound keeps sums of them exact.
pub type Span = Duration where 0s <= it <= century

// Returns the processor time that a share earns in a length of real time.
pub fn allowance(share: Share, elapsed: Span) -> Span {
  claim result.micros() == elapsed.micros() * share / 1_000_000

  micros = elapsed.micros()
  (micros / million * share + micros % million * share / million) * 1us
}

pub type Budget {
  pub readonly share: Share,
  pub readonly overdraft: Span,         // how much required work may borrow
  pub readonly now: Span = 0s,          // real time since the start
  pub readonly spent: Span = 0s,        // processor time since the start
  pub readonly balance: Duration = 0s,  // negative while there's a debt
}
  // The balance is never more than what was earned, less what was spent.
  claim @balance.micros() <= @now.micros() * @share / 1_000_000 - @spent.micros()
  claim @balance >= -@spent

pub fn Budget.new(share: Share, overdraft: Span) -> Budget { Budget { share, overdraft } }

// Brings the account up to date with both clocks. Savings above `max_savings` are given up, so that
// a quiet hour can't pay for a burst that would slow the machine.
pub fn Budget.settle(edit self, now: Span, spent: Span, max_savings: Duration) {
  require now >= @now, spent >= @spent, max_savings >= 0s
  claim @now == now and @spent == spent
  claim @share == old @share and @overdraft == old @overdraft

  // Only time repays a debt.
  claim @balance.micros() == min(
    max_savings.micros(),
    (old @balance).micros() + (old self).overspending() - @overspending(),
  )

  earned = allowance(@share, now) - allowance(@share, @now)
  @balance = min(@balance + earned - (spent - @spent), max_savings)
  @now = now
  @spent = spent
}

// How many microseconds more than its share the sampler has used since the start.
pub spec fn Budget.overspending(self) -> Int {
  @spent.micros() - @now.micros() * @share / 1_000_000
}

pub spec fn Budget.is_out_of_debt(self) -> Bool { @balance >= 0s and @overspending() <= 0 }

// Whether required work may start.
pub fn Budget.can_borrow(self) -> Bool {
  claim if result { @overspending() < @overdraft.micros() }
  claim if @balance > 0s { result }

  @balance > -@overdraft
}

// Whether optional work may start. It's paid for in advance, and leaves `reserve` untouched.
pub fn Budget.can_afford(self, cost: Duration, reserve: Duration) -> Bool {
  require cost >= 0s, reserve >= 0s
  claim if result { @balance >= 0s and @overspending() + cost.micros() <= 0 }
  claim if result { @can_borrow() }  // It never starts where required work couldn't.

  @can_borrow() and @balance >= cost + reserve
}

// How much more may be spent before the overdraft is used up.
pub fn Budget.room(self) -> Duration { @balance + @overdraft }

// Returns how long it takes, with nothing spent, until `cost` fits within the overdraft.
pub fn Budget.time_until_room_for(self, cost: Duration) -> Duration {
  claim result >= 0s
  claim if cost >= 0s and @balance >= -longest_debt {
    @balance.micros() + result.micros() * @share / 1_000_000 >= -@overdraft.micros()
  }

  @time_to_earn(max(cost - @room(), 0s))
}

pub fn Budget.time_to_earn(self, amount: Duration) -> Duration {
  (amount * million).micros().ceil_div(@share) * 1us
}
