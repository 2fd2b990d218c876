import ./samples { four_by_four, usual_patience }

const policy = Policy { clusters: four_by_four, patience: usual_patience }

test "one receiver's complaints never begin an attempt" {
  var flight = Flight.new(policy, 0, 0)
  for now in 0..200 { expect not flight.complain(policy, 3, now) }
}

test "complaints count only once the entry is overdue, and only for one attempt" {
  var flight = Flight.new(policy, 0, 100)
  for receiver in 0..4 { expect not flight.complain(policy, receiver, 121) }

  expect not flight.complain(policy, 0, 122)
  expect flight.complain(policy, 1, 122)

  for receiver in 0..4 { expect not flight.complain(policy, receiver, 143) }

  expect not flight.complain(policy, 2, 144)
  expect flight.complain(policy, 1, 144)
  expect flight.attempt == 2
}
