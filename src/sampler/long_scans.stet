// Fits a scan that takes several rounds around the other deadlines: when it begins, when it pauses,
// and how soon an exit has to be noticed.
part of sampler

fn Sampler.scan(self) -> read Look { @looks.last() else panic("there's always a scan") }

// The round in which a required scan begins, so as to end by the one in which it's due.
fn Sampler.scan_start(self) -> Int? {
  (due, period) = (try @scan().due(@services), try @scan().period(@services))
  due - @scan_overrun().head_start(period)
}

fn Sampler.scan_overrun(self) -> Overrun {
  peak = @scan().cost.peak else 0s
  Overrun { at_peak: @extra_rounds(peak), at_twice_peak: @extra_rounds(peak * 2) }
}

// How many rounds a scan of this cost may run on for after its first, in the time that other
// required work leaves.
fn Sampler.extra_rounds(self, cost: Duration) -> Size {
  usual = @need_beside_scan()
  most = @overhead.estimate() + @required_read_cost() + @required_look_cost(:pid_file)
  spare = F64(@interval.micros()) - usual
  if spare <= 0.0 { return 0 }

  // It gets nine tenths of the time to each pause, and all the other work may come due at once.
  length = F64(cost.micros()) / (F64(usable_tenths) / 10.0) + max(F64(most.micros()) - usual, 0.0)
  (length / spare).floor().to_int_clamped(0, Size.largest())
}

data ExitCheck { id: SourceId, round: Int }

// An exit is noticed by a read, and the first scan is then due a period after the read before. So
// if a scan needs a head start, such a service is read a round before that would begin.
fn Sampler.exit_checks(self) -> List<ExitCheck> {
  claim every check in result { @has_deadline(check.id) }

  peak = @scan().cost.peak else return []
  if @extra_rounds(peak) == @extra_rounds(0s) { return [] }
  overrun = @scan_overrun()
  shortest = @sources_where((service, source) => {
    service.config.pid_file is none
      and source.period is not none
      and source.period == service.period()
  })

  shortest.filter_map(id => {
    period = @source(id).period else panic("it's required")
    sooner = overrun.head_start(period) + 1
    if sooner == 1 or sooner * 2 > period { return none }
    ExitCheck { id, round: @services[id.service].alive_in + period - sooner }
  })
}

// A scan that other deadlines make pause is late without its head start, so it's needed more often.
fn Sampler.scan_need(self) -> F64 {
  (cost, some(period)) = (@scan().expected_cost(), @scan().period(@services)) else return 0.0
  rounds = if @next_due_beside_scan() is none { 0 } else { @extra_rounds(cost) }
  F64(cost.micros()) / F64(period - looks.useful_head_start(rounds, period))
}

// A scan pauses a little before the next round in which other required work is due. It pauses
// before its own deadline's round too, since that's when a process that it finds has to be read.
fn Sampler.time_to_scan(self) -> Duration {
  // Work that has to be taken early needs each round, but a scan always gets a little of it.
  if @has_crowded_round() {
    left = @interval * @round + @longest_round() - @budget.now
    moved = @crowded_reads().filter(id => not @source(id).was_read_in(@round))
    return max(left - moved.sum(id => @cost_to_allow(id)), left / 10)
  }

  var due = @next_due_beside_scan()
  if @scan().due(@services) is some(own) and own > @round { due = min(due else own, own) }
  usable_part(@interval * (due else return forever) - @budget.now)
}

// The earliest round in which a read or a look at a pid file is due.
fn Sampler.next_due_beside_scan(self) -> Round? {
  @services
    .filter_map(service => {
      if service.pid is none and service.config.pid_file is none {
        none
      } else {
        service.next_deadline()
      }
    })
    .min()
}
