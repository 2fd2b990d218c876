import ./latency { Latency }
import ./samples { calm, cuts, ticks }
import ./traffic { Count }

test "each entry crosses every link, and arrives within one crossing" {
  Baseline { traffic, coverage } = run(calm(100))
  expect traffic.total(:between_clusters) == Count { messages: 1600, bytes: 1600 * 304 }
  expect traffic.total(:inside_cluster) == Count {}
  expect coverage.entries == 100 and coverage.worst_delay <= 6
  expect 300 <= coverage.total_delay <= 600
}

test "it meets the same broken links, and never makes up for an outage" {
  Baseline { traffic, coverage } = run(Scenario { ..calm(100), cuts: cuts("r2@5..6") })
  expect traffic.total(:between_clusters).lost == 16
  expect coverage.entries == 20
}

test "it has the scenario's latency, and distance loses nothing" (latency: Latency) {
  Baseline { traffic, coverage } = run(Scenario { ..calm(10), latency })
  expect traffic.total(:between_clusters) == Count { messages: 160, bytes: 160 * 304 }
  expect coverage.entries == 10 and coverage.worst_delay <= latency.slowest
  expect coverage.total_delay >= 10 * latency.fastest
}

test "a cut spares the copies that are already on their way" {
  scenario = Scenario { ..calm(4), latency: ticks(50, 50), cuts: cuts("r2@1..100") }
  expect run(scenario).coverage == Coverage { entries: 4, total_delay: 200, worst_delay: 50 }
}
