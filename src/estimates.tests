test "a cost starts at the first timing, and follows a lasting change" {
  var cost = Cost()
  cost.observe(4us)
  expect cost.estimate() == 4us

  later = each(1us, 7us, 5ms)
  for _ in 0..100 { cost.observe(later) }
  expect cost.estimate() == later
}

test "one slow read moves the cost only part of the way" {
  var cost = Cost()
  cost.observe(100us)
  cost.observe(900us)
  expect cost.estimate() == 200us
}
