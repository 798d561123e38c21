// The share of a processor that the rounds and the deadlines need.
part of sampler

fn Sampler.demand(self) -> Demand { @as_demand(@each_round_need()) }

fn Sampler.each_round_need(self) -> F64 { @read_need() + @pid_file_need() + @scan_need() }

// The microseconds of each round that go on its overhead and on the running services' deadlines.
fn Sampler.read_need(self) -> F64 {
  var each_round = F64(@overhead.estimate().micros())
  for id in @sources_where((_, _) => true) {
    if @source(id).period is some(period) { each_round += F64(@cost(id).micros()) / F64(period) }
  }

  each_round
}

fn Sampler.pid_file_need(self) -> F64 {
  @looks.sum(look => {
    if look.method is not :pid_file { return 0.0 }
    period = look.period(@services) else return 0.0
    F64(look.expected_cost().micros()) / F64(period)
  })
}

fn Sampler.as_demand(self, each_round: F64) -> Demand {
  millionths = each_round * 1e6 / F64(@interval.micros())
  Demand.units(millionths.ceil().to_int() else panic("a round doesn't take centuries"))
}
