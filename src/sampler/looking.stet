// Chooses which looks to take in a round, and takes them.
part of sampler

// A service that's found gets its turn to be read before a scan can use up what that takes.
fn Sampler.take_looks(edit self) {
  proved require @has_done_required_reads()
  claim @has_done_required_reads()
  claim before Sampler.take_reading(sampler, id) { sampler.awaits_read(id) }
  claim @remembers_lateness(old self)

  looks.repay(edit @looks, @budget.now - @looks_repaid_at)
  @looks_repaid_at = @budget.now
  for method in Method.all {
    invariant @remembers_lateness(old self) and @has_done_required_reads()

    for is_needed_now in [true, false] {
      queue = @look_queue(method, is_needed_now)
      if queue.is_empty() { continue }
      kept = @room_to_keep(method, is_needed_now, reads: @accrued_read_cost())
      for index in queue {
        invariant @remembers_lateness(old self)

        can_wait = not is_needed_now and @looks[index].is_recheck(@services)
        if can_wait and not @has_time_to_spare() { continue }
        limit = @budget.room() - kept
        if limit > 0s and @looks[index].room_to_start() <= limit { @take_look(index, limit) }
      }

      @read_required()
    }
  }
}

// Looks that are needed now go by their deadlines, and the rest by how long they've waited.
fn Sampler.look_queue(self, method: Method, is_needed_now: Bool) -> List<Size> {
  var queue = List<Size>()
  for index, look in @looks {
    if look.method != method or @is_needed_now(look) != is_needed_now { continue }
    if is_needed_now or look.has_turn(@services) { queue.push(index) }
  }

  if method is :pid_file and not is_needed_now {
    queue = @leaving_room_for_scan(@leaving_room_for_reads(queue)) + @crowded_rechecks()
  }

  queue.sort_by(index => {
    look = @looks[index]
    due = if is_needed_now { look.due(@services) else panic("it has a deadline") } else { 0 }
    (due, look.taken_at)
  })

  queue
}

// Whether a deadline calls for this look in the current round.
fn Sampler.is_needed_now(self, look: Look) -> Bool {
  look.is_needed_in(@round, @services)
    or look.method is :scan and @scan_start() is some(start) and start <= @round
}

// If the deadlines leave little more than the tenth, rechecks could take it all, and their services
// would never be read. Each then waits until its service has been.
fn Sampler.leaving_room_for_reads(self, take queue: List<Size>) -> List<Size> {
  if queue.is_empty() or @spare_after(@each_round_need()) is :plenty { return queue }
  queue.filter(index => {
    @looks[index].services.all(position => {
      service = @services[position]
      service.pid is none or service.alive_in >= service.looked_in
    })
  })
}

// They could take all that's left for a required scan too, so each then waits until there's been
// one. If nothing is left, there's no scan to wait for.
fn Sampler.leaving_room_for_scan(self, take queue: List<Size>) -> List<Size> {
  if queue.is_empty() or not @is_needed_now(@scan()) { return queue }
  if @spare_after(@need_beside_scan()) is :overloaded | :nothing | :plenty { return queue }
  queue.filter(index => @looks[index].taken_at <= @scan().taken_at)
}

fn Sampler.take_look(edit self, index: Size, limit: Duration) {
  // Every look goes through here. It starts only if it's expected to fit within the overdraft, and
  // is told to pause while there's still a round's allowance of that to spare.
  proved require limit > 0s
  proved require @looks[index].paused is not none or @looks[index].cost.estimate() <= limit
  proved require @budget.overspending() + limit.micros() + @round_allowance()
    <= @budget.overdraft.micros()
  claim before processes.look_for(_, until) { until <= (old self).budget.spent + limit }
  claim @was_late
    == (old @was_late or any service in (old self).progress_of(index).sought {
      not (old @services)[service].is_on_time_in((old self).current_round())
    })

  // What it finds counts from when it began, however often it has paused, and goes to the service
  // that it was for.
  spec begun = (old self).progress_of(index)
  claim if processes.look_for returned none {
    @looks[index].paused is some(paused)
      and (paused.sought, paused.at, paused.round) == (begun.sought, begun.at, begun.round)
  } else {
    @looks[index].paused is none
  }

  claim before Service.record_look(service, outcome, at, round) {
    at == begun.at and round == begun.round and any processes.look_for(asked, _) returned found {
      found is some(outcomes) and any position, config in asked {
        identical(config, service.config) and outcomes.get(position) == outcome
      }
    }
  }

  var progress = @progress_of(index)
  @looks[index].paused = none
  for service in progress.sought { @note_if_late(service) }
  is_scan = @looks[index].method is :scan
  until = @budget.spent + if is_scan { min(limit, @time_to_scan()) } else { limit }
  before = Meter.cpu_used()
  finished = processes.look_for(progress.sought.map(service => @services[service].config), until)
  progress.cost += @charge_since(before)

  edit look = @looks[index]
  outcomes = finished else {
    look.paused = progress
    return
  }

  look.cost.observe(progress.cost)
  look.taken_at = progress.at
  if look.is_charged_in(@round, @services) {
    look.unpaid = @budget.time_to_earn(progress.cost * look_share_divisor)
  }

  for position, service in progress.sought {
    @services[service].record_look(outcomes[position], progress.at, progress.round)
  }
}

// A look carries on from where it paused, or else begins now.
fn Sampler.progress_of(self, index: Size) -> Progress {
  claim match @looks[index].paused {
    some(paused) => result == paused
    none => result.at == @budget.now and result.round == @round
  }

  look = @looks[index]
  look.paused else Progress { sought: look.sought(@services), at: @budget.now, round: @round }
}
