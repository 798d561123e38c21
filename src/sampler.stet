// Decides which readings to take, and takes them. Waking up costs more than most reads, so all the
// work is done in rounds, with at most one in each interval.
part sampler/reads, sampler/required_reads, sampler/optional_reads
part sampler/looking, sampler/long_scans, sampler/crowding

import ./budget { Budget, Span, allowance }
import ./config { Config, Interval }
import ./estimates { Cost, RecentHigh }
import ./looks { Look, Method, Overrun, Progress, look_share_divisor }
import ./measurement
import ./meter { Meter }
import ./metrics { ProcFile }
import ./processes { Processes }
import ./rows { Demand, Row, Schedule }
import ./service { Reading, Round, Service, Source, on_time_is_within_deadlines }

// How many rounds of allowance required work may borrow.
const overdraft_rounds = 10

// How many rounds of allowance may be saved, beyond what's being saved up for a purpose.
const savings_rounds = 2

pub type Sampler {
  interval: Interval,
  budget: Budget,
  services: List<Service>,
  looks: List<Look>,
  round: Round = 0,
  was_late: Bool = false,      // whether this round, or any of its work, began after a deadline
  max_savings: Duration = 0s,  // worked out at the start of each round
  looks_repaid_at: Span = 0s,
  overhead: Cost = Cost(),  // what a round costs apart from its reads and looks
  accounted_for: Duration? = none,  // the processor time that has been put down to some Cost
  highest_costs: Map<ProcFile, Span> = Map(),  // the most that a read has cost, in any process

  // What triggered reads have spent by jumping the queue. They can't jump again until other reads
  // have spent as much, so a trigger that always fires doesn't starve them.
  trigger_lead: Duration = 0s,

  // The most time that a round has had for an optional read.
  most_time: RecentHigh = RecentHigh(retry_rounds),

  // The cost of the best optional read that's waiting for such a round. Others don't spend that.
  set_aside: Span = 0s,
}
  claim @budget.overdraft.micros() == 10 * @interval.micros() * @budget.share / 1_000_000

  // Nothing is put down to a round that hasn't begun.
  claim @round * @interval.micros() <= @budget.now.micros()
  claim every service in @services { service.interval == @interval and service.alive_in <= @round }
  claim every look in @looks {
    if look.paused is some(paused) {
      paused.round <= @round and paused.round * @interval.micros() <= paused.at.micros()
    }
  }

pub fn Sampler.new(config: Config) -> Sampler {
  claim result.budget.share == config.cpu_percent.units
    and result.interval == config.interval_seconds
  claim result.services.size == config.services.size
    and every i, service in result.services { identical(service.config, config.services[i]) }

  interval = config.interval_seconds
  services = config.services.map(service => Service(service, interval))
  Sampler {
    interval,
    budget: Budget(config.share(), allowance(config.share(), interval * overdraft_rounds)),
    looks: looks.looks_for(services),
    services,
  }
}

pub fn Sampler.run_round(edit self) -> Row {
  claim never uses Processes.read_file except [Sampler.take_reading]
  claim never uses Processes.look_for except [Sampler.take_look]

  // Values, and the times that they were checked, change only by those reads and looks.
  claim never uses Service.record except [Sampler.take_reading]
  claim never uses Service.record_look except [Sampler.take_look]
  claim never uses measurement.Measurement.record except [Service.record, Service.record_look]

  // The budget's times are what the clocks said.
  claim never uses Budget.settle except [Sampler.settle]

  // Required work goes first. An optional read starts only when no required one is waiting, and
  // after the looks. The looks come after the reads that were due when the round began.
  claim before Sampler.take_reading(sampler, id) {
    sampler.awaits_read(id) or not sampler.awaits_any_read() and Sampler.take_looks returned _
  }

  claim before Sampler.take_look(_, _, _) {
    Sampler.read_required returned _ and not Sampler.take_looks returned _
  }

  // Ages are as of the last look at the clock.
  claim last Meter.now returned now and now == @budget.now
  claim result.services.size == @services.size
  claim every i, service in @services {
    rows.is_honest(result.services[i], service, @budget.now, @interval)
  }

  // The date is read first, so that no value is older at that date than its age says.
  claim last Clock.now returned date and date == result.time
  claim after Clock.now returned _ { Meter.now returned _ }

  // The row shows the budget as it is.
  claim result.elapsed_ms == @budget.now.micros() / 1000
    and result.cpu_used_us == @budget.spent.micros()
    and result.balance_us == @budget.balance.micros()

  // It's on time only if no deadline had passed when the round began, or when any of its reads and
  // looks did, and none will have passed by the next interval.
  claim any Meter.now returned began { @round == began.micros() / @interval.micros() }
  claim if result.schedule is :on_time {
    (old self).is_on_time_in(@round)
      and not has_begun_work_late()
      and @is_on_time_in(@current_round() + 1)
  }

  // It's late only if one had, or will have. A share that doesn't fit is always reported.
  claim if result.schedule is :late { @was_late or not @is_on_time_in(@current_round() + 1) }
  claim if result.required_percent.units > @budget.share { result.schedule is :over_budget }

  // In an on_time row, no required value is stale without a problem to say why, and no required
  // service or its pid file has gone unchecked for a deadline.
  claim if result.schedule is :on_time {
    every i, service in @services {
      service.is_within_deadlines(@budget.now)
        and rows.keeps_deadlines(result.services[i], service.config, @budget.now)
    }
  }

  @max_savings = @savings_needed()
  @settle()
  @round = @budget.now / @interval
  @was_late = @has_deadline_before(@round)
  @read_required()
  @take_looks()
  if @required_queue().is_empty() {
    @take_early_reads()
    @read_optional()
  }

  @measure_overhead()

  time = Clock.now()
  @settle()
  @row(time)
}

spec fn Sampler.is_on_time_in(self, round: Int) -> Bool {
  every service in @services { service.is_on_time_in(round) }
}

// This is after `round` if the round has been held up.
spec fn Sampler.current_round(self) -> Int { @budget.now.micros() / @interval.micros() }

spec fn has_begun_work_late() -> Bool {
  (any Sampler.take_reading(sampler, _) returned _ { sampler.was_late })
    or any Sampler.take_look(sampler, _, _) returned _ { sampler.was_late }
}

// What each part of a round keeps to, so that a missed deadline reaches the row.
spec fn Sampler.remembers_lateness(self, earlier: Sampler) -> Bool {
  @round == earlier.round and if earlier.was_late or has_begun_work_late() { @was_late }
}

// When the next round should start. Rounds that the overdraft can't pay for are skipped.
pub fn Sampler.next_start(self) -> Duration {
  claim result.micros() >= (@current_round() + 1) * @interval.micros()

  // By then, the overspending is within the overdraft again.
  claim if @budget.balance >= -budget.longest_debt {
    @budget.spent.micros() - result.micros() * @budget.share / 1_000_000
      <= @budget.overdraft.micros()
  }

  @interval * @next_round()
}

// When work that comes before the first round may take its next step, whose cost isn't known.
pub fn Sampler.time_to_carry_on(edit self) -> Duration {
  @settle()
  @budget.now + @budget.time_until_room_for(@room_for_surprises())
}

// If rounds and reads leave under a tenth of the allowance, a required look might never find room.
// More rounds are then skipped, to save up for it.
fn Sampler.next_round(self) -> Int {
  claim @is_paid_for(result)

  ready = @round_with_room_for(@smallest_round())
  waiting = @looks.filter(look => @is_needed_now(look))
  if waiting.is_empty() { return ready }
  spare = @budget.share - @as_demand(@read_need()).units
  if spare * look_share_divisor >= @budget.share { return ready }

  // There's no giving way to deadlines that will be missed anyway, so the look keeps its tenth.
  is_overloaded = spare < 0 and @next_read_due() is some(due) and due < ready
  paid_for = waiting.filter(look => look.unpaid == 0s)
  if is_overloaded and paid_for.min_by(look => look.taken_at) is some(look) {
    return @round_to_take(look)
  }

  var next = @round_to_take(waiting[0])
  for service in @services {
    if service.pid is not none and service.due() is some(due) { next = min(next, due) }
    if service.look_due() is some(due) and due > @round { next = min(next, due) }
  }

  if @scan_start() is some(start) and start > @round { next = min(next, start) }
  max(ready, next)
}

// Any of the required reads and rechecks may have come due by then, and go first.
fn Sampler.round_to_take(self, look: Look) -> Int {
  claim @is_paid_for(result)

  kept = @room_to_keep(look.method, is_needed_now: true, reads: @required_read_cost())
  ahead = if look.method is :scan { @required_recheck_cost() } else { 0s }
  @round_with_room_for(@smallest_round() + ahead + look.expected_cost() + kept)
}

// Whether this is a later round, by whose start the overspending is within the overdraft.
spec fn Sampler.is_paid_for(self, round: Int) -> Bool {
  round > @current_round()
    and if @budget.balance >= -budget.longest_debt {
      @budget.spent.micros() - round * @interval.micros() * @budget.share / 1_000_000
        <= @budget.overdraft.micros()
    }
}

fn Sampler.round_with_room_for(self, cost: Duration) -> Int {
  claim if cost >= 0s { @is_paid_for(result) }

  (@budget.now + @budget.time_until_room_for(cost)) / @interval + 1
}

// The earliest deadline of the services that are running.
fn Sampler.next_read_due(self) -> Round? {
  @services.filter_map(service => if service.pid is none { none } else { service.due() }).min()
}

// A round waits until it can spend as much on reading as on overhead. Otherwise a small allowance
// would all go on waking up to say that nothing was read.
fn Sampler.smallest_round(self) -> Duration { @overhead.estimate() * 2 }

// What a look has to leave of the overdraft, so that the work which outranks it is still on time.
fn Sampler.room_to_keep(self, method: Method, is_needed_now: Bool, reads: Duration) -> Span {
  claim if reads >= 0s { result.micros() >= @round_allowance() + reads.micros() }

  // A round's allowance stands in for costs that haven't been timed yet.
  var kept = max(@smallest_round(), allowance(@budget.share, @interval)) + reads
  if method is :scan or not is_needed_now { kept += @required_look_cost(:pid_file) }

  // A pid file doesn't wait for a scan that can't be on time anyway.
  if not is_needed_now and (method is :scan or @demand().units <= @budget.share) {
    kept += @required_look_cost(:scan)
  }

  kept
}

// With this much in hand, the allowance pays for the rest of each read by the time that it's due.
fn Sampler.accrued_read_cost(self) -> Duration {
  claim result >= 0s

  var total = 0s
  for service in @services {
    for source in service.sources { total += source.accrued(source.cost.peak else 0s, @round) }
  }

  total
}

fn Sampler.required_read_cost(self) -> Duration {
  var total = 0s
  for service in @services {
    for source in service.sources {
      if source.period is not none { total += source.cost.peak else 0s }
    }
  }

  total
}

// This includes a scan for services that are running, since one that exits may need it at once.
fn Sampler.required_look_cost(self, method: Method) -> Duration {
  var total = 0s
  for look in @looks {
    if look.method == method and look.has_deadline { total += look.cost.estimate() }
  }

  total
}

fn Sampler.required_recheck_cost(self) -> Duration {
  claim result >= 0s

  var total = 0s
  for look in @looks {
    if look.has_deadline and look.is_recheck(@services) { total += look.cost.estimate() }
  }

  total
}

spec fn Sampler.round_allowance(self) -> Int { @interval.micros() * @budget.share / 1_000_000 }

// A read that's taken before it's due leaves what the other deadlines will need.
fn Sampler.room_to_keep_from_early_reads(self) -> Duration {
  kept = @room_to_keep(:pid_file, is_needed_now: true, reads: @accrued_read_cost())

  // It doesn't wait for looks that can't be on time anyway.
  if @demand().units > @budget.share { return kept }
  coming = @looks.filter(look => look.due(@services) is not none)
  margin = if coming.all(look => look.cost.peak is not none) { 0s } else { @room_for_surprises() }
  kept + coming.sum(look => look.expected_cost()) + margin + @accrued_untimed_cost()
}

// A required recheck gives way to what the reads have accrued. To be on time once every file has
// been timed, it needs as much to have been put by for those that haven't been yet.
fn Sampler.accrued_untimed_cost(self) -> Duration {
  untimed = @sources_where((_, source) => source.period is not none and source.cost.peak is none)
  if untimed.is_empty() or @required_recheck_cost() == 0s { return 0s }
  var total = 0s, each_round = @each_round_need()
  for id in untimed {
    period = @source(id).period else panic("it's required")
    total += @source(id).accrued(@cost_to_allow(id), @round)
    each_round += F64(@cost_to_allow(id).micros()) / F64(period)
  }

  // If they cost that much, the rechecks can't be on time anyway.
  if @as_demand(each_round).units > @budget.share { 0s } else { total }
}

fn Sampler.room_for_first_read(self, id: SourceId) -> Duration {
  margin = if @source(id).file.grows_with_process() { @room_for_surprises() } else { 0s }
  @cost_to_allow(id) + margin
}

// What's left in hand for work whose cost can't be told beforehand.
fn Sampler.room_for_surprises(self) -> Duration { @budget.overdraft / 2 }

// Reads that can wait keep to the first half of the interval, so as not to delay the next round.
fn Sampler.has_time_to_spare(self) -> Bool { @budget.now < @interval * @round + @interval / 2 }

// A round can be held up past a deadline. That has to be noted before a read or a look puts it off.
fn Sampler.note_if_late(edit self, service: Size) {
  if @services[service].has_deadline_before(@budget.now / @interval) { @was_late = true }
}

fn Sampler.settle(edit self) {
  claim last Meter.now returned now and now == @budget.now
  claim last Meter.cpu_used returned used and used == @budget.spent

  @budget.settle(Meter.now(), Meter.cpu_used(), @max_savings)
}

// Returns the cost of work that began when `before` had been used.
fn Sampler.charge_since(edit self, before: Span) -> Span {
  @settle()
  cost = @budget.spent - before
  @accounted_for = @accounted_for.map(total => total + cost)
  cost
}

// The first round isn't measured, since it includes starting the program.
fn Sampler.measure_overhead(edit self) {
  used = Meter.cpu_used()
  if @accounted_for is some(total) { @overhead.observe(used - total) }
  @accounted_for = used
}

// What a round would cost if all the required work came due at once, along with the most expensive
// look for a service that's missing.
fn Sampler.reserve(self) -> Duration {
  var highest_look = 0s
  for look in @looks {
    if look.has_missing(@services) { highest_look = max(highest_look, look.expected_cost()) }
  }

  required_looks = @required_look_cost(:pid_file) + @required_look_cost(:scan)
  @smallest_round() + @required_read_cost() + required_looks + highest_look
}

// There has to be room to save up for the most expensive file.
fn Sampler.savings_needed(self) -> Duration {
  highest_cost = @sources_where((_, _) => true).map(id => @cost_to_allow(id)).max() else 0s
  spare = allowance(@budget.share, @interval * savings_rounds)
  @reserve() + @accrued_untimed_cost() + @set_aside + highest_cost + spare
}

fn Sampler.demand(self) -> Demand { @as_demand(@each_round_need()) }

fn Sampler.each_round_need(self) -> F64 { @read_need() + @pid_file_need() + @scan_need() }

// The microseconds of each round that go on its overhead and on the running services' deadlines.
fn Sampler.read_need(self) -> F64 {
  var each_round = F64(@overhead.estimate().micros())
  for id in @sources_where((_, _) => true) {
    if @source(id).period is some(period) { each_round += F64(@cost(id).micros()) / F64(period) }
  }

  each_round
}

fn Sampler.pid_file_need(self) -> F64 {
  @looks.sum(look => {
    if look.method is not :pid_file { return 0.0 }
    period = look.period(@services) else return 0.0
    F64(look.expected_cost().micros()) / F64(period)
  })
}

fn Sampler.as_demand(self, each_round: F64) -> Demand {
  millionths = each_round * 1e6 / F64(@interval.micros())
  Demand.units(millionths.ceil().to_int() else panic("a round doesn't take centuries"))
}

fn Sampler.has_deadline_before(self, round: Int) -> Bool {
  @services.any(service => service.has_deadline_before(round))
}

fn Sampler.debt_breaks_a_deadline(self) -> Bool {
  if @budget.can_borrow() and @budget.time_until_room_for(@smallest_round()) == 0s { return false }
  @has_deadline_before(@next_round())
}

fn Sampler.schedule(self, demand: Demand) -> Schedule {
  claim if demand.units > @budget.share { result is :over_budget }
  claim result is :over_budget
    or (result is :on_time) == (not @was_late and @is_on_time_in(@current_round() + 1))

  if demand.units > @budget.share or @debt_breaks_a_deadline() { return :over_budget }
  ended_late = @has_deadline_before(@budget.now / @interval + 1)
  if @was_late or ended_late { :late } else { :on_time }
}

fn Sampler.row(self, time: Moment) -> Row {
  claim if result.schedule is :on_time {
    every i, service in @services {
      service.is_within_deadlines(@budget.now)
        and rows.keeps_deadlines(result.services[i], service.config, @budget.now)
    }
  } by {
    prove every i, service in @services {
      if result.schedule is :on_time { service.is_within_deadlines(@budget.now) }
    } by {
      if result.schedule is :on_time { on_time_is_within_deadlines(service, @budget.now) }
    }
  }

  demand = @demand()
  Row {
    time,
    elapsed_ms: @budget.now.ms(),
    cpu_used_us: @budget.spent.micros(),
    balance_us: @budget.balance.micros(),
    required_percent: demand,
    schedule: @schedule(demand),
    services: @services.map(service => rows.service_row(service, @budget.now, @interval)),
  }
}
