const one_percent = 10_000

test "optional work waits until a debt is repaid in full" {
  var budget = Budget(one_percent, overdraft: 100ms)
  budget.settle(1s, 50ms, max_savings: 1s)
  expect budget.balance == -40ms and budget.can_borrow()

  budget.settle(4_999ms, 50ms, max_savings: 1s)
  expect not budget.can_afford(0s, reserve: 0s)

  budget.settle(5_300ms, 50ms, max_savings: 1s)
  expect budget.can_afford(1ms, reserve: 2ms)
  expect not budget.can_afford(1_001us, reserve: 2ms)
}

test "required work stops at the overdraft" {
  var budget = Budget(one_percent, overdraft: 100ms)
  budget.settle(0s, 99_999us, max_savings: 1s)
  expect budget.can_borrow()

  budget.settle(0s, 100ms, max_savings: 1s)
  expect not budget.can_borrow()
}

test "with no overdraft and nothing in hand, even free optional work waits for required work" {
  budget = Budget(1, overdraft: 0s)
  expect not budget.can_borrow() and not budget.can_afford(0s, reserve: 0s)
}

test "a quiet day doesn't pay for a burst" {
  var budget = Budget(one_percent, overdraft: 100ms)
  budget.settle(24h, 0s, max_savings: 20ms)
  expect budget.balance == 20ms
}

test "a tiny share isn't lost to rounding" {
  var budget = Budget(1, overdraft: 0s)
  for ms in 1..=3000 { budget.settle(ms * 1ms, 0s, max_savings: 1s) }
  expect budget.balance == 3us
}

test "the wait for room is long enough, and no longer" (share: Share, spent: u16, cost: u16) {
  var budget = Budget(share, overdraft: 1ms)
  budget.settle(0s, Int(spent) * 1us, max_savings: 1s)
  wait = budget.time_until_room_for(Int(cost) * 1us)
  if wait > 0s {
    budget.settle(wait - 1us, budget.spent, max_savings: 1s)
    expect budget.balance + 1ms < Int(cost) * 1us
  }

  budget.settle(wait, budget.spent, max_savings: 1s)
  expect budget.balance + 1ms >= Int(cost) * 1us
}
