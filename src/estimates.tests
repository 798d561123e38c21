test "a cost starts at the first timing, and follows a lasting change" {
  var cost = Cost()
  cost.observe(4us)
  expect cost.estimate() == 4us

  later = each(1us, 7us, 5ms)
  for _ in 0..100 { cost.observe(later) }
  expect cost.estimate() == later
}

test "one slow read moves the cost only part of the way" {
  var cost = Cost()
  cost.observe(100us)
  cost.observe(900us)
  expect cost.estimate() == 200us
}

test "a cost's peak rises at once and falls slowly" {
  var cost = Cost()
  cost.observe(100us)
  cost.observe(900us)
  expect cost.peak == 900us

  cost.observe(100us)
  expect cost.peak == 800us
}

test "a recent high lasts for at least half of its rounds, and at most all of them" {
  var high = RecentHigh(10)
  peak_round = each(0..10)
  for round in 0..30 {
    high.observe(if round == peak_round { 2s } else { 1s }, round)
    if peak_round <= round <= peak_round + 5 { expect high.value() == 2s }
    if round >= peak_round + 10 { expect high.value() == 1s }
  }
}

test "a speed rises at once and falls slowly" {
  var speed = Speed()
  speed.observe(0.0, 1s)
  expect speed.estimate() == 0.0

  speed.observe(16.0, 2s)
  expect speed.estimate() == 8.0

  speed.observe(0.0, 1s)
  expect speed.estimate() == 6.0
}
