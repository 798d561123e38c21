// Spends what required work leaves on the files that are going stale fastest, in the time that
// there is before the next deadline.
part of sampler

// A read that no round has time for is tried this many rounds after its last.
const retry_rounds = 600

// Every file is ranked as if it moved at least this fraction of the average speed. A quiet value is
// then still read now and then, which is the only way to learn that it has started to move.
const quiet_fraction = 0.01

// If nothing at all is moving, files still take turns by their age and cost.
const min_speed = 1e-6

fn Sampler.read_optional(edit self) {
  proved require not @awaits_any_read()
  claim @remembers_lateness(old self)
  claim before Sampler.take_reading(sampler, _) {
    sampler.budget.is_out_of_debt() and not sampler.awaits_any_read()
  }

  // Apart from a first read and the rare try, one that costs its peak makes nothing late.
  claim before Sampler.take_reading(sampler, id) {
    source = sampler.source(id)
    source.reads == 0
      or sampler.round - source.read_in >= 600 and sampler.is_too_long_for_any_round(id)
      or if source.cost.peak is some(peak) { sampler.stays_on_time_through(peak) }
  }

  reserve = @reserve()

  // The reads in one queue may fire triggers, which make up the next. They may also put off a
  // deadline, and so make time for a read that was passed over.
  loop {
    queue = @optional_queue(@note_time_left())
    var has_read = false, is_finished = true
    @set_aside = 0s
    for position, choice in queue {
      invariant every i in position..queue.size { not @has_read_this_round(queue[i].id) }
      invariant @remembers_lateness(old self) and not @awaits_any_read()

      if @has_exited(choice.id) { continue }
      if not @is_taken_regardless(choice.id) and not @has_time_for(choice.id) {
        if @set_aside == 0s { @set_aside = @cost_to_allow(choice.id) }
        continue
      }

      // If cheaper reads went ahead, nothing would ever be saved up for an expensive one.
      is_saved_up = @budget.can_afford(@cost_to_allow(choice.id), reserve + @set_aside)
      is_finished = is_saved_up and @has_time_to_spare()
      if not is_finished { break }
      cost = @cost(choice.id)
      @take_reading(choice.id)
      has_read = true
      @trigger_lead = if choice.jumps_queue {
        @trigger_lead + cost
      } else {
        max(@trigger_lead - cost, 0s)
      }
    }

    if queue.is_empty() { @trigger_lead = 0s }
    if not has_read { return }
    if not is_finished and @set_aside == 0s { break }
  }

  _ = @note_time_left()
}

data Choice { id: SourceId, is_first_read: Bool, is_overdue: Bool, jumps_queue: Bool, urgency: F64 }

// Files that have never been read come first. Then come slow ones that have waited long, and might
// not have time behind others, then triggered ones, and then the rest by urgency.
fn Sampler.optional_queue(self, time_left: Duration) -> List<Choice> {
  claim every i in 0..result.size {
    every j in 0..i { result[i].id != result[j].id }
  }

  claim every choice in result { not @has_read_this_round(choice.id) }

  candidates = @sources_where((service, source) => {
    not source.was_read_in(@round) and service.is_worth_reading(source)
  }).filter(id => @is_taken_regardless(id) or not @is_too_long_for_any_round(id))

  if candidates.is_empty() { return [] }
  average_speed = candidates.sum(id => @speed(id)) / F64(candidates.size)
  quiet_speed = max(average_speed * quiet_fraction, min_speed)
  var queue = candidates.map(id => {
    source = @source(id)
    speed = max(@speed(id), quiet_speed)
    Choice {
      id,
      is_first_read: source.reads == 0,
      is_overdue: @has_waited_long(id) and @cost_to_allow(id) + @interval / 2 > time_left,
      jumps_queue: @trigger_lead == 0s and @services[id.service].is_triggered(source.file),
      urgency: estimates.urgency(speed, @budget.now - source.read_at, @cost(id)),
    }
  })

  queue.sort_by(
    choice => (
      not choice.is_first_read,
      not choice.is_overdue,
      not choice.jumps_queue,
      -choice.urgency,
    )
  )
  queue
}

fn Sampler.speed(self, id: SourceId) -> F64 { @services[id.service].speed_of(@source(id).file) }

// Whether work of this length ends within this round's interval, or before any in which a read or a
// look is due.
spec fn Sampler.stays_on_time_through(self, length: Duration) -> Bool {
  last = (@budget.now.micros() + length.micros()) / @interval.micros()
  last <= @round or @is_on_time_in(last + 1)
}

// How long an optional read may take from now, and leave all the required work on time.
fn Sampler.time_left(self) -> Duration {
  var due = @services.filter_map(service => service.next_deadline()).min() else return forever

  // Work that has to be taken early needs the rounds before its own.
  if @scan_start() is some(start) { due = min(due, max(start, @round + 1)) }
  for check in @exit_checks() { due = min(due, max(check.round, @round + 1)) }
  if @has_crowded_round() { due = min(due, @round + 1) }

  @time_until(due)
}

// It leaves time to finish this round.
fn Sampler.time_until(self, round: Int) -> Duration {
  @interval * round - @budget.now - @overhead.estimate()
}

fn Sampler.note_time_left(edit self) -> Duration {
  time_left = @time_left()
  if @has_time_to_spare() { @most_time.observe(time_left, @round) }
  time_left
}

// Most reads end within their own interval, which saves going through every deadline.
fn Sampler.has_time_for(self, id: SourceId) -> Bool {
  claim if result { @stays_on_time_through(@cost_to_allow(id)) }

  cost = @cost_to_allow(id)
  cost < @time_until(@round + 1) or cost < @time_left()
}

fn Sampler.is_too_long_for_any_round(self, id: SourceId) -> Bool {
  @cost_to_allow(id) >= @most_time.value()
}

fn Sampler.has_waited_long(self, id: SourceId) -> Bool {
  @round - @source(id).read_in >= retry_rounds
}

// Without these reads, a file's cost would never be learned, or learned again.
fn Sampler.is_taken_regardless(self, id: SourceId) -> Bool {
  @source(id).reads == 0 or @has_waited_long(id) and @is_too_long_for_any_round(id)
}
