// Other work takes half of every round, so a scan gets 450ms in each.
const steady = ScanPace(1s, usual: 500_000.0, most: 500ms)

test "a head start allows for twice the peak, within an eighth and under half of the period" {
  expect [60, 8, 7, 4, 1].map(period => steady.head_start(1s, period)) == [4, 3, 2, 1, 0]
  expect steady.rounds_between_scans(1s, period: 60) == 58
}

test "an exit is checked for a round before the head start, unless that's over half a period" {
  expect steady.rounds_between_exit_checks(1s, period: 60) == 55
  expect steady.rounds_between_exit_checks(1s, period: 5) is none
  expect steady.rounds_between_exit_checks(1ms, period: 60) is none
}

test "a cheap scan that other work may hold up gets a head start, but isn't long" {
  bunched = ScanPace(1s, usual: 500_000.0, most: 1.6s)
  expect bunched.head_start(1ms, period: 60) == 2
  expect not bunched.is_long(1ms) and bunched.is_long(1s)
}
