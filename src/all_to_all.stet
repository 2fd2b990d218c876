// The protocol to compare with: every sender sends every entry to every receiver, once. There are
// no reports, so no sender ever learns what arrived.
import ./coverage { Coverage }
import ./message { Outgoing }
import ./network { Network }
import ./replica { Replica }
import ./scenario { Scenario }
import ./timing { Tick }
import ./traffic { Traffic }

pub data Baseline { traffic: Traffic, coverage: Coverage }

// It counts the receivers that the run which it's compared with counted when that `ended`.
pub fn run(scenario: Scenario, ended: Tick = 0) -> Baseline {
  // Each copy has the scenario's latency, and none is left behind past its tick.
  claim before Network.send(wire, _, _, tick) {
    wire.latency == scenario.latency and wire.is_clear_before(tick)
  }

  claim before Network.take_arrivals(wire, tick) { wire.is_clear_before(tick) }

  var unsent = Deque.of(scenario.stream()), network = scenario.network()
  var replicas = List.filled(scenario.clusters.receivers, Replica.new())
  var coverage = Coverage {}, now = 0
  while not (unsent.is_empty() and network.is_quiet()) {
    while unsent.first() is some(entry) and scenario.commit_time(entry.position) <= now {
      for receiver in 0..scenario.clusters.receivers {
        outgoing = Outgoing { to: :receiver(receiver), message: :entry(entry, :first) }
        for sender in 0..scenario.clusters.senders { network.send(:sender(sender), outgoing, now) }
      }

      unsent.pop_front()
    }

    for envelope in network.take_arrivals(now) {
      (:receiver(id), :entry(entry, _)) =
        (envelope.to, envelope.message) else panic("only entries are sent, and only to receivers")
      _ = replicas[id].accept(entry)
    }

    coverage.observe(scenario, replicas.map(replica => replica.applied.size), now, ended)
    now += 1
  }

  Baseline { traffic: network.traffic, coverage }
}
