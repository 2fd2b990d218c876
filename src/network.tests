import ./latency { usual_latency }
import ./report { Report, window }
import ./samples { cuts, stream, ticks }
import ./traffic { Count }

// Sends 1,000 entries from s0 to r0 at tick 0. Returns their positions, in the order of arrival.
fn carry(edit network: Network) -> List<Size> {
  for entry in stream(1000) {
    network.send(:sender(0), Outgoing { to: :receiver(0), message: :entry(entry, :first) }, 0)
  }

  var positions = List<Size>()
  for now in 0..10 {
    for envelope in network.take_arrivals(now) {
      expect 3 <= now <= 6 and envelope.from == :sender(0) and envelope.to == :receiver(0)
      if envelope.message is :entry(entry, _) { positions.push(entry.position) }
    }
  }

  expect network.is_quiet()
  positions
}

test "a sound link delivers everything once, but out of order" {
  var network = Network.new(usual_latency, 0, cuts(""), random.new(1))
  positions = carry(edit network)
  expect not positions.is_sorted() and positions.sorted() == List.filled_by(1000, n => n)
}

test "a lossy link loses about its share, and counts what it lost" {
  var network = Network.new(usual_latency, 30, cuts(""), random.new(1))
  lost = 1000 - carry(edit network).size
  expect 250 < lost < 350
  expect network.traffic.total(:between_clusters) == Count { messages: 1000, lost, bytes: 304_000 }
  expect network.traffic.total(:inside_cluster) == Count {}
}

test "a cut link delivers nothing" {
  var network = Network.new(usual_latency, 0, cuts("r0"), random.new(1))
  expect carry(edit network).is_empty()
}

// Sends the message at tick 7 this many times. Returns how many ticks each copy really took.
fn delays_of(crossing: Latency, from: Node, outgoing: Outgoing, copies: Size) -> List<Int> {
  var network = Network.new(crossing, 0, cuts(""), random.new(1))
  promised = List.filled_by(copies, _ => network.send(from, outgoing, 7) else 0)
  var delays = List<Int>()
  for now in 0..=1007 {
    for _ in network.take_arrivals(now) { delays.push(now - 7) }
  }

  expect promised.sorted().map(arrival => arrival - 7) == delays
  delays
}

fn report_to(to: Node) -> Outgoing {
  Outgoing { to, message: :report(Report { progress: 0, gaps: [true; window] }) }
}

test "each delay in the range is about as likely, in both directions" {
  (fastest, slowest) = each((1, 1), (1, 2), (40, 49), (998, 1000), (1000, 1000))
  (from, outgoing) = each(
    (Node.sender(0), Outgoing { to: :receiver(0), message: :entry(stream(1)[0], :first) }),
    (Node.receiver(0), report_to(:sender(0))),
  )

  delays = delays_of(ticks(fastest, slowest), from, outgoing, 400 * (slowest - fastest + 1))
  expect delays.first() == fastest and delays.last() == slowest
  for wanted in fastest..=slowest { expect 340 < delays.count(delay => delay == wanted) < 460 }
}

test "the receivers are 1 or 2 ticks apart, however far away the senders are" (crossing: Latency) {
  expect Set.of(delays_of(crossing, :receiver(0), report_to(:receiver(1)), 20)) == Set.of([1, 2])
}
