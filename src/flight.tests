import ./samples { four_by_four }

// The round trip takes up to 14 ticks, and four senders may be up to 7 apart.
expect patience(four_by_four) == 21

test "one receiver's complaints never begin an attempt" {
  var flight = Flight.new(none, 0, 0)
  for now in 0..200 { expect not flight.complain(four_by_four, none, 3, now) }
}

test "complaints count only once the entry is overdue, and only for one attempt" {
  var flight = Flight.new(none, 0, 100)
  for receiver in 0..4 {
    expect not flight.complain(four_by_four, none, receiver, 121)
  }

  expect not flight.complain(four_by_four, none, 0, 122)
  expect flight.complain(four_by_four, none, 1, 122)

  for receiver in 0..4 {
    expect not flight.complain(four_by_four, none, receiver, 143)
  }

  expect not flight.complain(four_by_four, none, 2, 144)
  expect flight.complain(four_by_four, none, 1, 144)
  expect flight.attempt == 2
}
