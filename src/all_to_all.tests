import ./samples { calm, cuts }
import ./traffic { Count }

test "each entry crosses every link, and arrives within one crossing" {
  Baseline { traffic, coverage } = run(calm(100))
  expect traffic.total(:between_clusters) == Count { messages: 1600, bytes: 1600 * 304 }
  expect traffic.total(:inside_cluster) == Count {}
  expect coverage.entries == 100 and coverage.worst_delay <= 6
  expect 300 <= coverage.total_delay <= 600
}

test "it meets the same broken links, and never makes up for an outage" {
  Baseline { traffic, coverage } = run(Scenario { ..calm(100), cuts: cuts("r2@5..6") })
  expect traffic.total(:between_clusters).lost == 16
  expect coverage.entries == 20
}
