fn each_shape() -> Clusters {
  Clusters { senders: each(1..=8), receivers: each(3..=8), max_liars: 1 }
}

test "first sendings load every link equally" {
  shape = each_shape()
  links = shape.senders * shape.receivers
  start = each(0, 5, 1_000_003)
  expect Set.of(List.filled_by(links, n => route(shape, start + n, 0))).size == links
}

test "a sender takes every nth entry, and moves on to the next receiver each time" {
  shape = each_shape()
  for position in 0..100 {
    first = route(shape, position, 0)
    expect route(shape, position + shape.senders, 0)
      == Route { sender: first.sender, receiver: (first.receiver + 1) % shape.receivers }
  }
}

test "an entry's resends try every link before they repeat one" {
  shape = each_shape()
  links = shape.senders * shape.receivers
  position = each(0, 5, 1_000_003)
  start = each(0, 7)
  expect Set.of(List.filled_by(links, n => route(shape, position, start + n))).size == links
}

test "one bad node spoils only one of an entry's first attempts" {
  shape = each_shape()
  attempts = min(shape.senders, shape.receivers)
  for position in 0..100 {
    routes = List.filled_by(attempts, attempt => route(shape, position, attempt))
    expect Set.of(routes.map(taken => taken.sender)).size == attempts
    expect Set.of(routes.map(taken => taken.receiver)).size == attempts
  }
}
