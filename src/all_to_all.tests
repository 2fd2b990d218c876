import ./latency { Latency }
import ./samples { calm, cuts, ticks }
import ./traffic { Count }

// Returns the traffic, and the delay of each entry that's applied everywhere.
fn measure(scenario: Scenario) -> (Traffic, List<Int>) {
  baseline = run(scenario)
  (baseline.traffic, baseline.timeline.delays(scenario, ended: 0))
}

test "each entry crosses every link, and arrives within one crossing" {
  (traffic, delays) = measure(calm(100))
  expect traffic.total(:between_clusters) == Count { messages: 1600, bytes: 1600 * 304 }
  expect traffic.total(:inside_cluster) == Count {}
  expect delays.size == 100 and delays.all(delay => delay <= 6)
  expect 300 <= delays.sum() <= 600
}

test "it meets the same broken links, and never makes up for an outage" {
  (traffic, delays) = measure(Scenario { ..calm(100), cuts: cuts("r2@5..6") })
  expect traffic.total(:between_clusters).lost == 16
  expect delays.size == 20
}

test "it has the scenario's latency, which loses nothing" (latency: Latency) {
  (traffic, delays) = measure(Scenario { ..calm(10), latency })
  expect traffic.total(:between_clusters) == Count { messages: 160, bytes: 160 * 304 }
  expect delays.size == 10 and delays.all(delay => delay <= latency.slowest)
  expect delays.sum() >= 10 * latency.fastest
}

test "a cut spares the copies that are already on their way" {
  scenario = Scenario { ..calm(4), latency: ticks(50, 50), cuts: cuts("r2@1..100") }
  expect measure(scenario).1 == [50, 50, 50, 50]
}
