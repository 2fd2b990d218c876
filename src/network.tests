import ./samples { stream }
import ./traffic { Count }

// Sends 1,000 entries from s0 to r0 at tick 0. Returns their positions, in the order of arrival.
fn carry(edit network: Network) -> List<Size> {
  for entry in stream(1000) {
    network.send(:sender(0), Outgoing { to: :receiver(0), message: :entry(entry, :first) }, 0)
  }

  var positions = List<Size>()
  for now in 0..10 {
    for envelope in network.take_arrivals(now) {
      expect 3 <= now <= 6 and envelope.from == :sender(0) and envelope.to == :receiver(0)
      if envelope.message is :entry(entry, _) { positions.push(entry.position) }
    }
  }

  expect network.is_quiet()
  positions
}

test "a sound link delivers everything once, but out of order" {
  var network = Network.new(0, [], random.new(1))
  positions = carry(edit network)
  expect not positions.is_sorted() and positions.sorted() == List.filled_by(1000, n => n)
}

test "a lossy link loses about its share, and counts what it lost" {
  var network = Network.new(30, [], random.new(1))
  lost = 1000 - carry(edit network).size
  expect 250 < lost < 350
  expect network.traffic.total(:between_clusters) == Count { messages: 1000, lost, bytes: 304_000 }
  expect network.traffic.total(:inside_cluster) == Count {}
}

test "a cut link delivers nothing" {
  var network = Network.new(0, [Cut { node: :receiver(0) }], random.new(1))
  expect carry(edit network).is_empty()
}
