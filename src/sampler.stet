// Decides which readings to take, and takes them. Waking up costs more than most reads, so all the
// work is done in rounds, with at most one in each interval.
//
// This file has the sampler's state, the order of a round, and its row. Each step of a round, and
// each thing that they have to work out, has a part in sampler/.
part sampler/reads, sampler/required_reads, sampler/optional_reads
part sampler/looking, sampler/long_scans, sampler/crowding
part sampler/demand, sampler/reserves, sampler/pacing

import ./budget { Budget, Span, allowance }
import ./config { Config, Interval }
import ./estimates { Cost, RecentHigh }
import ./loads { Loads, usable_part }
import ./looks { Look, Method, Progress, look_share_divisor }
import ./measurement
import ./meter { Meter }
import ./metrics { ProcFile }
import ./processes { Processes }
import ./rows { Demand, Row, Schedule }
import ./scan_pace { ScanPace }
import ./service { Reading, Round, Service, Source, on_time_is_within_deadlines }

// How many rounds of allowance required work may borrow.
const overdraft_rounds = 10

pub type Sampler {
  interval: Interval,
  budget: Budget,
  services: List<Service>,
  looks: List<Look>,
  round: Round = 0,
  was_late: Bool = false,      // whether this round, or any of its work, began after a deadline
  max_savings: Duration = 0s,  // worked out at the start of each round
  looks_repaid_at: Span = 0s,
  overhead: Cost = Cost(),  // what a round costs apart from its reads and looks
  accounted_for: Duration? = none,  // the processor time that has been put down to some Cost
  highest_costs: Map<ProcFile, Span> = Map(),  // the most that a read has cost, in any process

  // What triggered reads have spent by jumping the queue. They can't jump again until other reads
  // have spent as much, so a trigger that always fires doesn't starve them.
  trigger_lead: Duration = 0s,

  // The most time that a round has had for an optional read.
  most_time: RecentHigh = RecentHigh(retry_rounds),

  // The cost of the best optional read that's waiting for such a round. Others don't spend that.
  set_aside: Span = 0s,
}
  claim @budget.overdraft.micros() == 10 * @interval.micros() * @budget.share / 1_000_000

  // Nothing is put down to a round that hasn't begun.
  claim @round * @interval.micros() <= @budget.now.micros()
  claim every service in @services { service.interval == @interval and service.alive_in <= @round }
  claim every look in @looks {
    if look.paused is some(paused) {
      paused.round <= @round and paused.round * @interval.micros() <= paused.at.micros()
    }
  }

pub fn Sampler.new(config: Config) -> Sampler {
  claim result.budget.share == config.cpu_percent.units
    and result.interval == config.interval_seconds
  claim result.services.size == config.services.size
    and every i, service in result.services { identical(service.config, config.services[i]) }

  interval = config.interval_seconds
  services = config.services.map(service => Service(service, interval))
  Sampler {
    interval,
    budget: Budget(config.share(), allowance(config.share(), interval * overdraft_rounds)),
    looks: looks.looks_for(services),
    services,
  }
}

pub fn Sampler.run_round(edit self) -> Row {
  claim never uses Processes.read_file except [Sampler.take_reading]
  claim never uses Processes.look_for except [Sampler.take_look]

  // Values, and the times that they were checked, change only by those reads and looks.
  claim never uses Service.record except [Sampler.take_reading]
  claim never uses Service.record_look except [Sampler.take_look]
  claim never uses measurement.Measurement.record except [Service.record, Service.record_look]

  // The budget's times are what the clocks said.
  claim never uses Budget.settle except [Sampler.settle]

  // Required work goes first. An optional read starts only when no required one is waiting, and
  // after the looks. The looks come after the reads that were due when the round began.
  claim before Sampler.take_reading(sampler, id) {
    sampler.awaits_read(id) or not sampler.awaits_any_read() and Sampler.take_looks returned _
  }

  claim before Sampler.take_look(_, _, _) {
    Sampler.read_required returned _ and not Sampler.take_looks returned _
  }

  // Ages are as of the last look at the clock.
  claim last Meter.now returned now and now == @budget.now
  claim result.services.size == @services.size
  claim every i, service in @services {
    rows.is_honest(result.services[i], service, @budget.now, @interval)
  }

  // The date is read first, so that no value is older at that date than its age says.
  claim last Clock.now returned date and date == result.time
  claim after Clock.now returned _ { Meter.now returned _ }

  // The row shows the budget as it is.
  claim result.elapsed_ms == @budget.now.micros() / 1000
    and result.cpu_used_us == @budget.spent.micros()
    and result.balance_us == @budget.balance.micros()

  // It's on time only if no deadline had passed when the round began, or when any of its reads and
  // looks did, and none will have passed by the next interval.
  claim any Meter.now returned began { @round == began.micros() / @interval.micros() }
  claim if result.schedule is :on_time {
    (old self).is_on_time_in(@round)
      and not has_begun_work_late()
      and @is_on_time_in(@current_round() + 1)
  }

  // It's late only if one had, or will have. A share that doesn't fit is always reported.
  claim if result.schedule is :late { @was_late or not @is_on_time_in(@current_round() + 1) }
  claim if result.required_percent.units > @budget.share { result.schedule is :over_budget }

  // In an on_time row, no required value is stale without a problem to say why, and no required
  // service or its pid file has gone unchecked for a deadline.
  claim if result.schedule is :on_time {
    every i, service in @services {
      service.is_within_deadlines(@budget.now)
        and rows.keeps_deadlines(result.services[i], service.config, @budget.now)
    }
  }

  @max_savings = @savings_needed()
  @settle()
  @round = @budget.now / @interval
  @was_late = @has_deadline_before(@round)
  @read_required()
  @take_looks()
  if @required_queue().is_empty() {
    @take_early_reads()
    @read_optional()
  }

  @measure_overhead()

  time = Clock.now()
  @settle()
  @row(time)
}

spec fn Sampler.is_on_time_in(self, round: Int) -> Bool {
  every service in @services { service.is_on_time_in(round) }
}

// This is after `round` if the round has been held up.
spec fn Sampler.current_round(self) -> Int { @budget.now.micros() / @interval.micros() }

spec fn has_begun_work_late() -> Bool {
  (any Sampler.take_reading(sampler, _) returned _ { sampler.was_late })
    or any Sampler.take_look(sampler, _, _) returned _ { sampler.was_late }
}

// What each part of a round keeps to, so that a missed deadline reaches the row.
spec fn Sampler.remembers_lateness(self, earlier: Sampler) -> Bool {
  @round == earlier.round and if earlier.was_late or has_begun_work_late() { @was_late }
}

// Reads that can wait keep to the first half of the interval, so as not to delay the next round.
fn Sampler.has_time_to_spare(self) -> Bool { @budget.now < @interval * @round + @interval / 2 }

// A round can be held up past a deadline. That has to be noted before a read or a look puts it off.
fn Sampler.note_if_late(edit self, service: Size) {
  if @services[service].has_deadline_before(@budget.now / @interval) { @was_late = true }
}

fn Sampler.settle(edit self) {
  claim last Meter.now returned now and now == @budget.now
  claim last Meter.cpu_used returned used and used == @budget.spent

  @budget.settle(Meter.now(), Meter.cpu_used(), @max_savings)
}

// Returns the cost of work that began when `before` had been used.
fn Sampler.charge_since(edit self, before: Span) -> Span {
  @settle()
  cost = @budget.spent - before
  @accounted_for = @accounted_for.map(total => total + cost)
  cost
}

// The first round isn't measured, since it includes starting the program.
fn Sampler.measure_overhead(edit self) {
  used = Meter.cpu_used()
  if @accounted_for is some(total) { @overhead.observe(used - total) }
  @accounted_for = used
}

fn Sampler.has_deadline_before(self, round: Int) -> Bool {
  @services.any(service => service.has_deadline_before(round))
}

fn Sampler.debt_breaks_a_deadline(self) -> Bool {
  if @budget.can_borrow() and @budget.time_until_room_for(@smallest_round()) == 0s { return false }
  @has_deadline_before(@next_round())
}

fn Sampler.schedule(self, demand: Demand) -> Schedule {
  claim if demand.units > @budget.share { result is :over_budget }
  claim result is :over_budget
    or (result is :on_time) == (not @was_late and @is_on_time_in(@current_round() + 1))

  if demand.units > @budget.share or @debt_breaks_a_deadline() { return :over_budget }
  ended_late = @has_deadline_before(@budget.now / @interval + 1)
  if @was_late or ended_late { :late } else { :on_time }
}

fn Sampler.row(self, time: Moment) -> Row {
  claim if result.schedule is :on_time {
    every i, service in @services {
      service.is_within_deadlines(@budget.now)
        and rows.keeps_deadlines(result.services[i], service.config, @budget.now)
    }
  } by {
    prove every i, service in @services {
      if result.schedule is :on_time { service.is_within_deadlines(@budget.now) }
    } by {
      if result.schedule is :on_time { on_time_is_within_deadlines(service, @budget.now) }
    }
  }

  demand = @demand()
  Row {
    time,
    elapsed_ms: @budget.now.ms(),
    cpu_used_us: @budget.spent.micros(),
    balance_us: @budget.balance.micros(),
    required_percent: demand,
    schedule: @schedule(demand),
    services: @services.map(service => rows.service_row(service, @budget.now, @interval)),
  }
}
