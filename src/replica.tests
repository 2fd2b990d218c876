import ./samples { stream }

type OneOfSix = Int where 0 <= it < 6

test "an entry waits for those before it" {
  entries = stream(4)
  var replica = Replica.new()
  for position in [3, 1, 2] { expect replica.accept(entries[position]) == :new }
  expect replica.applied.is_empty() and replica.addresses.is_empty()

  expect replica.accept(entries[0]) == :new
  expect replica.applied == entries

  // Entries 0 and 3 move the same resident. The later one wins, though it came first.
  expect replica.addresses[Resident(0)].house == 3
}

test "a forgery is refused, and doesn't keep the real entry out" {
  entries = stream(2)
  var replica = Replica.new()
  expect replica.accept(Entry { ..entries[0], change: entries[1].change }) == :forged
  expect replica.accept(entries[0]) == :new
  expect replica.applied == entries[..1]
}

test "whatever the order and the repeats, the unbroken start is applied" (
  arrivals: List<OneOfSix>,
) {
  entries = stream(6)
  var replica = Replica.new(), seen = Set<Int>(), unbroken = 0
  for position in arrivals {
    expect replica.accept(entries[position]) == if seen.has(position) { :repeated } else { :new }
    seen.add(position)
    while seen.has(unbroken) { unbroken += 1 }
    expect replica.applied == entries[..unbroken]
  }
}
