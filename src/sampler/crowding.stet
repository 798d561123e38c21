// Finds the required work that has to be taken early, because too much is due in the same round.
part of sampler

// The required reads that there won't be time for in the round when they're due, earliest first.
// Those with the longest periods are the ones to move.
fn Sampler.crowded_out(self) -> List<SourceId> {
  claim every id in result { @has_deadline(id) }

  if @required_read_cost() <= @longest_round() { return [] }
  var required = @sources_where((_, source) => source.period is not none)
  required.sort_by(
    id => (@source(id).deadline_round(), @source(id).period else panic("it's required"))
  )
  var crowded = List<SourceId>(), loads = Map<Round, Duration>()
  for id in required {
    edit load = loads.get_or_insert(@source(id).deadline_round(), 0s)
    cost = @cost_to_allow(id)
    if load > 0s and load + cost > @longest_round() { crowded.push(id) } else { load += cost }
  }

  crowded
}

// The rechecks that there won't be time for in the later round when they're due, after its reads.
fn Sampler.crowded_rechecks(self) -> List<Size> {
  if @required_read_cost() + @required_recheck_cost() <= @longest_round() { return [] }
  var crowded = List<Size>(), loads = Map<Round, Duration>()
  for id in @sources_where((_, source) => source.period is not none) {
    loads.get_or_insert(@source(id).deadline_round(), 0s) += @cost_to_allow(id)
  }

  for index, look in @looks {
    if not look.is_recheck(@services) or look.taken_at >= @interval * @round { continue }
    due = look.due(@services) else continue
    edit load = loads.get_or_insert(due, 0s)
    load += look.expected_cost()
    if due > @round and load > @longest_round() { crowded.push(index) }
  }

  crowded
}

fn Sampler.has_crowded_round(self) -> Bool {
  not @crowded_out().is_empty() or not @crowded_rechecks().is_empty()
}

fn Sampler.longest_round(self) -> Duration { @interval / 10 * 9 }
