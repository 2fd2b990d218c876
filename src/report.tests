import ./samples { stream }

test "a report gives the unbroken progress, and the gaps for one window" {
  entries = stream(5)
  var replica = Replica.new()
  for position in [0, 1, 4] { _ = replica.accept(entries[position]) }

  report = Report.of(replica)
  expect report.progress == 2
  for position in 0..2 * window {
    expect report.lacks(position) == (position is 2 | 3 or 5 <= position < 2 + window)
    expect report.holds(position) == (position is 0 | 1 | 4)
  }
}
