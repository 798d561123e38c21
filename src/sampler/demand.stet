// The share of a processor that the rounds and the deadlines need.
part of sampler

fn Sampler.demand(self) -> Demand { @as_demand(@each_round_need()) }

// A need is the microseconds of processor time that some work takes in an average round.
fn Sampler.each_round_need(self) -> F64 { @need_beside_scan() + @scan_need() }

fn Sampler.need_beside_scan(self) -> F64 { @read_need() + @pid_file_need() }

// For the round's overhead and the running services' deadlines.
fn Sampler.read_need(self) -> F64 {
  var each_round = F64(@overhead.estimate().micros())
  for id in @sources_where((_, _) => true) {
    if @source(id).period is some(period) { each_round += F64(@cost(id).micros()) / F64(period) }
  }

  each_round
}

fn Sampler.pid_file_need(self) -> F64 {
  @looks.sum(look => {
    if look.method is not :pid_file { return 0.0 }
    period = look.period(@services) else return 0.0
    F64(look.expected_cost().micros()) / F64(period)
  })
}

fn Sampler.as_demand(self, each_round: F64) -> Demand {
  millionths = each_round * 1e6 / F64(@interval.micros())
  Demand.units(millionths.ceil().to_int() else panic("a round doesn't take centuries"))
}

// How much of the allowance some work leaves, from least to most. Looks that could wait may take a
// tenth, so with under a fifth they'd get more than all the other work that's waiting.
type Spare = overloaded | nothing | under_a_tenth | under_a_fifth | plenty

fn Sampler.spare_after(self, each_round: F64) -> Spare {
  spare = @budget.share - @as_demand(each_round).units
  if spare < 0 { return :overloaded }
  if spare == 0 { return :nothing }
  if spare * look_share_divisor < @budget.share { return :under_a_tenth }
  if spare * look_share_divisor < @budget.share * 2 { :under_a_fifth } else { :plenty }
}

fn Sampler.deadlines_fit(self) -> Bool { @spare_after(@each_round_need()) is not :overloaded }
