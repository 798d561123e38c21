// When the next round starts.
part of sampler

// When the next round should start. Rounds that the overdraft can't pay for are skipped.
pub fn Sampler.next_start(self) -> Duration {
  claim result.micros() >= (@current_round() + 1) * @interval.micros()

  // By then, the overspending is within the overdraft again.
  claim if @budget.balance >= -budget.longest_debt {
    @budget.spent.micros() - result.micros() * @budget.share / 1_000_000
      <= @budget.overdraft.micros()
  }

  @interval * @next_round()
}

// When work that comes before the first round may take its next step, whose cost isn't known.
pub fn Sampler.time_to_carry_on(edit self) -> Duration {
  @settle()
  @budget.now + @budget.time_until_room_for(@room_for_surprises())
}

// If rounds and reads leave under a tenth of the allowance, a required look might never find room.
// More rounds are then skipped, to save up for it.
fn Sampler.next_round(self) -> Int {
  claim @is_paid_for(result)

  ready = @round_with_room_for(@smallest_round())
  waiting = @looks.filter(look => @is_needed_now(look))
  if waiting.is_empty() { return ready }
  spare = @spare_after(@read_need())
  if spare is :under_a_fifth | :plenty { return ready }

  // There's no giving way to deadlines that will be missed anyway, so the look keeps its tenth.
  will_miss_reads = spare is :overloaded and @next_read_due() is some(due) and due < ready
  paid_for = waiting.filter(look => look.unpaid == 0s)
  if will_miss_reads and paid_for.min_by(look => look.taken_at) is some(look) {
    return @round_to_take(look)
  }

  var next = @round_to_take(waiting[0])
  for service in @services {
    if service.pid is not none and service.due() is some(due) { next = min(next, due) }
    if service.look_due() is some(due) and due > @round { next = min(next, due) }
  }

  if @scan_start() is some(start) and start > @round { next = min(next, start) }
  max(ready, next)
}

// Any of the required reads and rechecks may have come due by then, and go first.
fn Sampler.round_to_take(self, look: Look) -> Int {
  claim @is_paid_for(result)

  kept = @room_to_keep(look.method, is_needed_now: true, reads: @required_read_cost())
  ahead = if look.method is :scan { @required_recheck_cost() } else { 0s }
  @round_with_room_for(@smallest_round() + ahead + look.expected_cost() + kept)
}

// Whether this is a later round, by whose start the overspending is within the overdraft.
spec fn Sampler.is_paid_for(self, round: Int) -> Bool {
  round > @current_round()
    and if @budget.balance >= -budget.longest_debt {
      @budget.spent.micros() - round * @interval.micros() * @budget.share / 1_000_000
        <= @budget.overdraft.micros()
    }
}

fn Sampler.round_with_room_for(self, cost: Duration) -> Int {
  claim if cost >= 0s { @is_paid_for(result) }

  (@budget.now + @budget.time_until_room_for(cost)) / @interval + 1
}

// The earliest deadline of the services that are running.
fn Sampler.next_read_due(self) -> Round? {
  @services.filter_map(service => if service.pid is none { none } else { service.due() }).min()
}

// A round waits until it can spend as much on reading as on overhead. Otherwise a small allowance
// would all go on waking up to say that nothing was read.
fn Sampler.smallest_round(self) -> Duration { @overhead.estimate() * 2 }
