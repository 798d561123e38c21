// One read of one file, and what the sampler knows of each file that it might read.
part of sampler

data SourceId { service: Size, source: Size }

fn Sampler.take_reading(edit self, id: SourceId) {
  // A process's file is read at most once in a round.
  proved require not @has_exited(id) and not @has_read_this_round(id)
  claim every other: SourceId {
    @has_read_this_round(other) == (other == id or (old self).has_read_this_round(other))
  }

  // Every read goes through here. Only a required file is read in debt, and only while the
  // overspending is within the overdraft.
  proved require @budget.is_out_of_debt()
    or @has_deadline(id) and @budget.overspending() < @budget.overdraft.micros()
  claim every other: SourceId { @has_deadline(other) == (old self).has_deadline(other) }
  claim every other: SourceId {
    @awaits_read(other)
      == (other != id and (old self).awaits_read(other) and not @has_exited(other))
  }

  claim every other: SourceId {
    if @awaits_read(other) { @due(other) == (old self).due(other) }
  }

  claim @was_late
    == (old @was_late or not (old @services)[id.service].is_on_time_in((old self).current_round()))

  // It reads one file, once. That service alone gets the outcome, with a time from before the read.
  claim Processes.read_file.calls.size <= 1
  claim any processes.read_file(name, file) returned outcome {
    earlier = (old @services)[id.service]
    name == earlier.config.name
      and file == earlier.sources[id.source].file
      and @services[id.service].has_read(file, outcome, at: old @budget.now, earlier)
  }

  claim @services.size == (old @services).size and every other, service in @services {
    other == id.service or identical(service, (old @services)[other])
  }

  @note_if_late(id.service)
  at = @budget.now
  before = Meter.cpu_used()
  outcome = processes.read_file(@services[id.service].config.name, @source(id).file)
  cost = @charge_since(before)
  edit highest = @highest_costs.get_or_insert(@source(id).file, 0s)
  highest = max(highest, cost)

  // A peak falls only as its file is read, so it would go on ruling out one that has become cheap.
  replaces_cost = @is_taken_regardless(id)
    and @is_too_long_for_any_round(id)
    and cost < @most_time.value()
    and outcome is not :failed(:not_running)
  reading = Reading { outcome, at, round: @round, cost, replaces_cost }
  @services[id.service].record(id.source, reading)
}

spec fn Sampler.has_read_this_round(self, id: SourceId) -> Bool {
  id.service < @services.size
    and @services[id.service].sources.get(id.source) is some(source)
    and source.reads > 0
    and source.read_in == @round
}

spec fn Sampler.has_deadline(self, id: SourceId) -> Bool {
  id.service < @services.size
    and @services[id.service].sources.get(id.source) is some(source)
    and source.period is not none
}

// Only the sources of services that are running.
fn Sampler.sources_where(self, is_chosen: fn(Service, Source) -> Bool) -> List<SourceId> {
  claim has_no_repeats(result)
  claim every id in result {
    @is_running_source(id) and is_chosen(@services[id.service], @source(id))
  }

  claim every id: SourceId {
    if @is_running_source(id) and is_chosen(@services[id.service], @source(id)) { result.has(id) }
  }

  var chosen = List<SourceId>()
  for service_index, service in @services {
    if service.pid is none { continue }
    for index, source in service.sources {
      invariant every id in chosen {
        id.is_before(service_index, index)
          and @is_running_source(id)
          and is_chosen(@services[id.service], @source(id))
      }

      invariant every id: SourceId {
        if id.is_before(service_index, index)
            and @is_running_source(id)
            and is_chosen(@services[id.service], @source(id)) {
          chosen.has(id)
        }
      }

      if is_chosen(service, source) {
        chosen.push(SourceId { service: service_index, source: index })
      }
    }
  }

  chosen
}

spec fn SourceId.is_before(self, service: Int, source: Int) -> Bool {
  @service < service or @service == service and @source < source
}

spec fn Sampler.is_running_source(self, id: SourceId) -> Bool {
  id.service < @services.size
    and @services[id.service].pid is not none
    and id.source < @services[id.service].sources.size
}

spec fn has_no_repeats(ids: [SourceId]) -> Bool {
  every i in 0..ids.size {
    every j in 0..i { ids[i] != ids[j] }
  }
}

fn Sampler.source(self, id: SourceId) -> Source { @services[id.service].sources[id.source] }

// An earlier read in the same queue may have found that out.
fn Sampler.has_exited(self, id: SourceId) -> Bool { @services[id.service].pid is none }

fn Sampler.cost(self, id: SourceId) -> Duration { @source(id).cost.estimate() }

// What to have in hand for a read. A file that has never been timed may cost as much as it has in
// any other process.
fn Sampler.cost_to_allow(self, id: SourceId) -> Span {
  source = @source(id)
  source.cost.peak else @highest_costs.get(source.file) else 0s
}
