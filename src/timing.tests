import ./samples { four_by_four, ticks }

// The round trip takes up to 14 ticks, and it allows 7 more for four senders.
expect patience(four_by_four, usual_latency, 1000, each(4, 1000)) == 21

test "the usual patience is kept wherever it's long enough" {
  expect patience(four_by_four, each(ticks(1, 1), ticks(1, 6), ticks(8, 8)), 1000, 1000) == 21
  expect patience(four_by_four, each(ticks(1, 10), ticks(10, 10)), 1000, 4) == 21
}

test "further apart, the patience is as long as a report of an entry on its way can take" {
  expect patience(four_by_four, ticks(11, 11), 1000, 4) == 23
  expect patience(four_by_four, ticks(1, 1000), 1, 4) == 2001
}

test "it allows for senders that are out of step only if entries may queue" {
  // An entry may be in flight for 25 ticks.
  expect patience(four_by_four, ticks(9, 10), 1000, 10) == 21
  expect patience(four_by_four, ticks(9, 10), 1000, 11) == 25
  expect patience(four_by_four, ticks(9, 10), window, 1000) == 21
  expect patience(four_by_four, ticks(9, 10), window + 1, 1000) == 25
  expect patience(Clusters { ..four_by_four, senders: 1 }, ticks(1, 10), 1000, 1000) == 21
}
