fn radio(take measurements: List<Wanted>) -> ServiceConfig {
  ServiceConfig { name: "radio", process: "hostapd", measurements }
}

fn mistake_in(take measurements: List<Wanted>) -> Text? {
  Config { cpu_percent: 1, services: [radio(measurements)] }.mistake()
}

fn triggered(metric: Metric, by: Metric) -> Wanted {
  Wanted { metric, trigger: Trigger { metric: by, change: 1 } }
}

const rss = Wanted { metric: :rss_kb }

expect Config { cpu_percent: 0.25, services: [] }.share() == 2500

test "there have to be services, with different names and something to measure" {
  expect Config { cpu_percent: 1, services: [] }.mistake() == "there are no services"
  expect Config { cpu_percent: 1, services: [radio([rss]), radio([rss])] }.mistake()
    == "radio: two services have this name"
  expect mistake_in([]) == "radio: there are no measurements"
  expect mistake_in([rss, rss]) == "radio: rss_kb: it's listed twice"
}

test "a deadline is at least one interval" {
  expect mistake_in([Wanted { ..rss, deadline_seconds: 1s }]) is none
  expect mistake_in([Wanted { ..rss, deadline_seconds: each(999ms, 0s, -1s) }])
    == "radio: rss_kb: its deadline is shorter than the interval"
}

test "a trigger that might never fire is refused" {
  expect mistake_in([rss, triggered(:pss_kb, :rss_kb)]) is none
  expect mistake_in([triggered(:pss_kb, :rss_kb)])
    == "radio: pss_kb: its trigger isn't one of the service's measurements"
  expect mistake_in([rss, triggered(:swap_kb, :rss_kb)])
    == "radio: swap_kb: its trigger comes from the same file"
  expect mistake_in([triggered(:rss_kb, :pss_kb), triggered(:pss_kb, :rss_kb)])
    == "radio: rss_kb: its trigger has a trigger of its own"
}
