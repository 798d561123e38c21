fn five_files_at(at: Span, deadline: Duration? = none) -> Measurement {
  var measurement = Measurement(Wanted { metric: :open_files, deadline_seconds: deadline })
  measurement.record(:ok(:entries(5)), at)
  measurement
}

fn Measurement.shown_at(self, now: Span) -> Text { json.encode(@entry(now, interval: 1s)) }

test "there's no value before the first read" {
  expect Measurement(Wanted { metric: :threads }).shown_at(0s)
    == `{"metric":"threads","fresh":false,"problem":"not_read_yet"}`
}

test "a required value is fresh until its deadline, and not a microsecond longer" {
  files = five_files_at(10s, deadline: 3s)
  expect files.shown_at(13s) == `{"metric":"open_files","value":5,"age_ms":3000,"fresh":true}`
  expect files.shown_at(13s + 1us)
    == `{"metric":"open_files","value":5,"age_ms":3001,"fresh":false}`
}

test "an optional value is fresh for one interval" {
  files = five_files_at(10s)
  expect files.entry(11s, 1s).fresh and not files.entry(11s + 1us, 1s).fresh
}

test "after a failed read, the old value keeps its age and isn't fresh" {
  var files = five_files_at(10s, deadline: 1h)
  files.record(:failed(:denied), 11s)
  expect files.shown_at(12s)
    == `{"metric":"open_files","value":5,"age_ms":2000,"fresh":false,"problem":"denied"}`

  files.record(:ok(:bytes([])), 12s)
  expect files.problem == :not_reported and files.last?.at == 10s

  files.record(:ok(:entries(6)), 13s)
  expect files.shown_at(13s) == `{"metric":"open_files","value":6,"age_ms":0,"fresh":true}`
}
