import ./samples { four_by_four }

test "one receiver is never enough, however often it confirms" {
  var tally = Tally.new(four_by_four)
  for progress in [5, 5, 1_000_000] { tally.record(2, progress) }
  expect not tally.is_delivered(0)
}

test "delivery stops at the lowest progress in the best quorum" {
  var tally = Tally.new(four_by_four)
  tally.record(2, 1_000_000)
  tally.record(0, 3)
  expect tally.is_delivered(2) and not tally.is_delivered(3)
}

test "a late report takes nothing back" {
  var tally = Tally.new(four_by_four)
  tally.record(0, 3)
  tally.record(1, 3)
  tally.record(1, 0)
  expect tally.is_delivered(2)
}

test "if two could be lying, it takes three" {
  var tally = Tally.new(Clusters { senders: 1, receivers: 7, max_liars: 2 })
  tally.record(0, 1)
  tally.record(6, 1)
  expect not tally.is_delivered(0)
  tally.record(3, 1)
  expect tally.is_delivered(0)
}
