// Fits a scan that takes several rounds around the other deadlines: when it begins, when it pauses,
// and how soon an exit has to be noticed.
part of sampler

fn Sampler.scan(self) -> read Look { @looks.last() else panic("there's always a scan") }

fn Sampler.scan_pace(self) -> ScanPace {
  most = @overhead.estimate() + @required_read_cost() + @required_look_cost(:pid_file)
  ScanPace(@interval, usual: @need_beside_scan(), most)
}

// The round in which a required scan begins, so as to end by the one in which it's due.
fn Sampler.scan_start(self) -> Int? {
  (due, period) = (try @scan().due(@services), try @scan().period(@services))
  due - @scan_pace().head_start(@scan().cost.peak else 0s, period)
}

// A read that's taken by this round, before it's due, to notice an exit in time for a long scan.
data ExitCheck { id: SourceId, round: Int }

// Only a long scan gets these. A short one is held up just by the other work, which they'd add to.
fn Sampler.exit_checks(self) -> List<ExitCheck> {
  claim every check in result { @has_deadline(check.id) }

  peak = @scan().cost.peak else return []
  pace = @scan_pace()
  if not pace.is_long(peak) { return [] }
  shortest = @sources_where((service, source) => {
    service.config.pid_file is none
      and source.period is not none
      and source.period == service.period()
  })

  shortest.filter_map(id => {
    period = @source(id).period else panic("it's required")
    rounds = try pace.rounds_between_exit_checks(peak, period)
    ExitCheck { id, round: @services[id.service].alive_in + rounds }
  })
}

// A scan that other deadlines make pause is late without its head start, so it's needed more often.
fn Sampler.scan_need(self) -> F64 {
  (cost, some(period)) = (@scan().expected_cost(), @scan().period(@services)) else return 0.0
  rounds = if @next_due_beside_scan() is none {
    period
  } else {
    @scan_pace().rounds_between_scans(cost, period)
  }

  F64(cost.micros()) / F64(rounds)
}

// A scan pauses a little before the next round in which other required work is due. It pauses
// before its own deadline's round too, since that's when a process that it finds has to be read.
fn Sampler.time_to_scan(self) -> Duration {
  // Work that has to be taken early needs each round, but a scan always gets a little of it.
  if @has_crowded_round() {
    left = @interval * @round + @longest_round() - @budget.now
    moved = @crowded_reads().filter(id => not @source(id).was_read_in(@round))
    return max(left - moved.sum(id => @cost_to_allow(id)), left / 10)
  }

  var due = @next_due_beside_scan()
  if @scan().due(@services) is some(own) and own > @round { due = min(due else own, own) }
  usable_part(@interval * (due else return forever) - @budget.now)
}

// The earliest round in which a read or a look at a pid file is due.
fn Sampler.next_due_beside_scan(self) -> Round? {
  @services
    .filter_map(service => {
      if service.pid is none and service.config.pid_file is none {
        none
      } else {
        service.next_deadline()
      }
    })
    .min()
}
