import ./clusters { Clusters }
import ./samples { calm, cuts }
import ./traffic { Kind }

// Runs a scenario, and expects the whole stream to be applied and discarded.
fn completed(scenario: Scenario) -> Simulator {
  var world = Simulator.new(scenario)
  expect world.run() == :complete
  expect world.delivered() == scenario.entries
  for id, receiver in world.receivers {
    if scenario.waits_for(:receiver(id)) { expect receiver.replica.applied == scenario.stream() }
  }

  world
}

fn Simulator.sent(self, kind: Kind) -> Int { @network.traffic.count(kind).messages }

test "when nothing goes wrong, each entry crosses once" {
  clusters = Clusters { senders: each(1, 4, 9), receivers: each(3, 7), max_liars: 1 }

  // At the higher rate, the stream overflows the window.
  world = completed(Scenario { ..calm(300), clusters, rate: each(4, 1000) })
  expect world.sent(:first) == 300 and world.sent(:resend) == 0 and world.sent(:repair) == 0
  expect world.sent(:share) == 300 * (clusters.receivers - 1)
  expect world.senders.all(sender => sender.backlog.discarded == 300)
  expect world.network.traffic.total(:between_clusters).lost == 0
}

test "an empty stream is complete at once" { expect completed(calm(0)).now == 0 }

test "the others take over from a sender that's cut off" {
  world = completed(Scenario { ..calm(100), cuts: cuts("s0") })
  expect world.sent(:resend) == 25
  expect world.senders[0].backlog.discarded == 0
}

test "the last entry is resent, though nothing follows to show the gap" {
  expect completed(Scenario { ..calm(1), cuts: cuts("s0-r0") }).sent(:resend) == 1
}

test "the stream resumes after the clusters lose touch" {
  _ = completed(Scenario { ..calm(400), cuts: cuts("s0@9..200 s1@9..200 s2@9..200 s3@9..200") })
}

test "if only one receiver can be reached, the run stalls and the senders keep everything" {
  var world = Simulator.new(Scenario { ..calm(8), cuts: cuts("r1 r2 r3"), give_up: 100 })
  expect world.run() == :stalled
  expect world.receivers[0].replica.applied.size == 1 and world.delivered() == 0
}

test "a receiver that comes back after the senders discarded everything catches up" {
  world = completed(Scenario { ..calm(300), cuts: cuts("r3@0..300") })
  expect world.sent(:repair) == 300
}

test "entries find their way along a chain of receivers" {
  _ = completed(Scenario { ..calm(100), cuts: cuts("r0-r2 r0-r3 r1-r3") })
}

test "one sender with links to two receivers is enough" {
  _ = completed(Scenario { ..calm(100), cuts: cuts("s0 s1 s2 s3-r0 s3-r1") })
}

test "the stream gets through when half of all messages are lost" {
  _ = completed(Scenario { ..calm(100), loss: 50, seed: each(1..=3) })
}
