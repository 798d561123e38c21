// The reads that deadlines call for: those that are due, first reads, and those that go early.
part of sampler

fn Sampler.read_required(edit self) {
  claim @has_done_required_reads()
  claim before Sampler.take_reading(sampler, id) { sampler.awaits_read(id) }
  claim @remembers_lateness(old self)

  queue = @required_queue()
  var room_kept: Duration? = none  // It goes through every source, so it's worked out just once.
  for position, id in queue {
    invariant @remembers_lateness(old self)
    invariant every i in position..queue.size {
      queue[i].service < @services.size and (@has_exited(queue[i]) or @awaits_read(queue[i]))
    }

    invariant every other: SourceId {
      if @awaits_read(other) { @due(other) == (old self).due(other) }
    }

    invariant every other: SourceId {
      if @awaits_read(other) {
        any i in position..queue.size { queue[i] == other }
      }
    }

    if @has_exited(id) { continue }
    if not @budget.can_borrow() { return }

    // If a first read can wait, so can the rest of the queue, whose deadlines are no earlier.
    if not @source(id).is_due_in(@round) {
      kept = room_kept else @room_to_keep_from_early_reads()
      room_kept = kept
      if not @has_time_to_spare() or @room_for_first_read(id) > @budget.room() - kept { return }
    }

    @take_reading(id)
  }
}

// The earliest deadline goes first, so when they don't all fit, each still gets its turn.
fn Sampler.required_queue(self) -> List<SourceId> {
  claim has_no_repeats(result)
  claim every id in result { @awaits_read(id) }
  claim every id: SourceId {
    if @awaits_read(id) { result.has(id) }
  }

  claim every i in 0..result.size {
    every j in 0..i { @due(result[j]) <= @due(result[i]) }
  }

  var queue = @sources_where((_, source) => source.needs_read_in(@round))
  queue.sort_by(id => @source(id).deadline_round())
  queue
}

spec fn Sampler.awaits_read(self, id: SourceId) -> Bool {
  id.service < @services.size and @services[id.service].awaits_read_in(id.source, @round)
}

spec fn Sampler.due(self, id: SourceId) -> Int { @source(id).due else 0 }

spec fn Sampler.awaits_any_read(self) -> Bool {
  any id: SourceId { @awaits_read(id) }
}

// Only the overdraft may keep a read waiting once it's due.
spec fn Sampler.has_done_required_reads(self) -> Bool {
  @budget.balance <= -@budget.overdraft or every id: SourceId {
    if @awaits_read(id) { @due(id) > @round }
  }
}

// Taking a read early moves it to another round, so that the crowded one doesn't run into the next,
// or an exit is noticed in time to scan.
fn Sampler.take_early_reads(edit self) {
  proved require not @awaits_any_read()
  claim not @awaits_any_read() and @remembers_lateness(old self)
  claim before Sampler.take_reading(sampler, _) { not sampler.awaits_any_read() }

  queue = @early_reads()
  if queue.is_empty() { return }
  kept = @room_to_keep_from_early_reads()
  for id in queue {
    if @has_exited(id) or @source(id).was_read_in(@round) { continue }
    cost = @cost_to_allow(id)
    has_time = @budget.now + cost <= @interval * @round + @longest_round()
    has_room = @budget.can_borrow() and cost <= @budget.room() - kept
    if not has_time or not has_room { return }
    @take_reading(id)
  }
}

// An exit check would be no use without enough left in hand for the scan.
fn Sampler.early_reads(self) -> List<SourceId> {
  claim every id in result { @has_deadline(id) }

  checks = @exit_checks().filter(check => {
    check.round <= @round and @budget.can_afford(@cost_to_allow(check.id), @scan().cost.estimate())
  })

  @crowded_reads() + checks.map(check => check.id)
}
