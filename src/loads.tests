expect usable_part(1s) == 900ms

test "a round is crowded once its own work takes too long" {
  var loads = Loads(900ms)
  expect loads.add(1, 500ms) == :fits and loads.add(1, 400ms) == :fits
  expect loads.add(1, 1us) == :crowded and loads.add(2, 900ms) == :fits
}

test "work that's left out leaves its time to what follows, but a round's first always stays" {
  var loads = Loads(900ms)
  expect [500ms, 401ms, 400ms].map(cost => loads.add_if_it_fits(1, cost))
    == [:fits, :crowded, :fits]
  expect [5s, 1us].map(cost => loads.add_if_it_fits(2, cost)) == [:fits, :crowded]
}
