// How much processor time each kind of work has to leave in hand, for the work that outranks it.
part of sampler

// How many rounds of allowance may be saved, beyond what's being saved up for a purpose.
const savings_rounds = 2

// What a look has to leave of the overdraft, so that the work which outranks it is still on time.
fn Sampler.room_to_keep(self, method: Method, is_needed_now: Bool, reads: Duration) -> Span {
  claim if reads >= 0s { result.micros() >= @round_allowance() + reads.micros() }

  // A round's allowance stands in for costs that haven't been timed yet.
  var kept = max(@smallest_round(), allowance(@budget.share, @interval)) + reads
  if method is :scan or not is_needed_now { kept += @required_look_cost(:pid_file) }

  // A pid file doesn't wait for a scan that can't be on time anyway.
  if not is_needed_now and (method is :scan or @deadlines_fit()) {
    kept += @required_look_cost(:scan)
  }

  kept
}

spec fn Sampler.round_allowance(self) -> Int { @interval.micros() * @budget.share / 1_000_000 }

// A read that's taken before it's due leaves what the other deadlines will need.
fn Sampler.room_to_keep_from_early_reads(self) -> Duration {
  kept = @room_to_keep(:pid_file, is_needed_now: true, reads: @accrued_read_cost())

  // It doesn't wait for looks that can't be on time anyway.
  if not @deadlines_fit() { return kept }
  coming = @looks.filter(look => look.due(@services) is not none)
  margin = if coming.all(look => look.cost.peak is not none) { 0s } else { @room_for_surprises() }
  kept + coming.sum(look => look.expected_cost()) + margin + @accrued_untimed_cost()
}

fn Sampler.room_for_first_read(self, id: SourceId) -> Duration {
  margin = if @source(id).file.grows_with_process() { @room_for_surprises() } else { 0s }
  @cost_to_allow(id) + margin
}

// What's left in hand for work whose cost can't be told beforehand.
fn Sampler.room_for_surprises(self) -> Duration { @budget.overdraft / 2 }

// What a round would cost if all the required work came due at once, along with the most expensive
// look for a service that's missing.
fn Sampler.reserve(self) -> Duration {
  var highest_look = 0s
  for look in @looks {
    if look.has_missing(@services) { highest_look = max(highest_look, look.expected_cost()) }
  }

  required_looks = @required_look_cost(:pid_file) + @required_look_cost(:scan)
  @smallest_round() + @required_read_cost() + required_looks + highest_look
}

// There has to be room to save up for the most expensive file.
fn Sampler.savings_needed(self) -> Duration {
  highest_cost = @sources_where((_, _) => true).map(id => @cost_to_allow(id)).max() else 0s
  spare = allowance(@budget.share, @interval * savings_rounds)
  @reserve() + @accrued_untimed_cost() + @set_aside + highest_cost + spare
}

// With this much in hand, the allowance pays for the rest of each read by the time that it's due.
fn Sampler.accrued_read_cost(self) -> Duration {
  claim result >= 0s

  var total = 0s
  for service in @services {
    for source in service.sources { total += source.accrued(source.cost.peak else 0s, @round) }
  }

  total
}

// A required recheck gives way to what the reads have accrued. To be on time once every file has
// been timed, it needs as much to have been put by for those that haven't been yet.
fn Sampler.accrued_untimed_cost(self) -> Duration {
  untimed = @sources_where((_, source) => source.period is not none and source.cost.peak is none)
  if untimed.is_empty() or @required_recheck_cost() == 0s { return 0s }
  var total = 0s, each_round = @each_round_need()
  for id in untimed {
    period = @source(id).period else panic("it's required")
    total += @source(id).accrued(@cost_to_allow(id), @round)
    each_round += F64(@cost_to_allow(id).micros()) / F64(period)
  }

  // If they cost that much, the rechecks can't be on time anyway.
  if @spare_after(each_round) is :overloaded { 0s } else { total }
}

fn Sampler.required_read_cost(self) -> Duration {
  var total = 0s
  for service in @services {
    for source in service.sources {
      if source.period is not none { total += source.cost.peak else 0s }
    }
  }

  total
}

// This includes a scan for services that are running, since one that exits may need it at once.
fn Sampler.required_look_cost(self, method: Method) -> Duration {
  var total = 0s
  for look in @looks {
    if look.method == method and look.has_deadline { total += look.cost.estimate() }
  }

  total
}

fn Sampler.required_recheck_cost(self) -> Duration {
  claim result >= 0s

  var total = 0s
  for look in @looks {
    if look.has_deadline and look.is_recheck(@services) { total += look.cost.estimate() }
  }

  total
}
