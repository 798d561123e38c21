// Finds the required work that has to be taken early, because too much is due in the same round.
part of sampler

// The required reads that there won't be time for in the round when they're due, earliest first.
// Those with the longest periods are the ones to move.
fn Sampler.crowded_reads(self) -> List<SourceId> {
  claim every id in result { @has_deadline(id) }

  if @required_read_cost() <= @longest_round() { return [] }
  var required = @required_sources()
  required.sort_by(
    id => (@source(id).deadline_round(), @source(id).period else panic("it's required"))
  )
  var crowded = List<SourceId>(), loads = Loads(@longest_round())
  for id in required {
    fit = loads.add_if_it_fits(@source(id).deadline_round(), @cost_to_allow(id))
    if fit is :crowded { crowded.push(id) }
  }

  crowded
}

// The rechecks that there won't be time for in the later round when they're due, after its reads.
// All of those count, since a crowded one stays where it is unless there's allowance to move it.
fn Sampler.crowded_rechecks(self) -> List<Size> {
  if @required_read_cost() + @required_recheck_cost() <= @longest_round() { return [] }
  var crowded = List<Size>(), loads = Loads(@longest_round())
  for id in @required_sources() {
    _ = loads.add(@source(id).deadline_round(), @cost_to_allow(id))
  }

  for index, look in @looks {
    if not look.is_recheck(@services) or look.taken_at >= @interval * @round { continue }
    due = look.due(@services) else continue
    fit = loads.add(due, look.expected_cost())
    if fit is :crowded and due > @round { crowded.push(index) }
  }

  crowded
}

fn Sampler.required_sources(self) -> List<SourceId> {
  @sources_where((_, source) => source.period is not none)
}

fn Sampler.has_crowded_round(self) -> Bool {
  not @crowded_reads().is_empty() or not @crowded_rechecks().is_empty()
}

fn Sampler.longest_round(self) -> Duration { usable_part(@interval) }
