// The protocol to compare with: every sender sends every entry to every receiver, once. There are
// no reports, so no sender ever learns what arrived.
import ./message { Outgoing }
import ./network { Network }
import ./replica { Replica }
import ./scenario { Scenario }
import ./timeline { Timeline }
import ./traffic { Traffic }

pub type Baseline {
  pub readonly traffic: Traffic,
  pub readonly replicas: List<Replica>,
  pub readonly timeline: Timeline,
}
  claim @timeline.matches(@replicas)

pub fn run(scenario: Scenario) -> Baseline {
  claim result.replicas.size == scenario.clusters.receivers

  // Each copy has the scenario's latency, and none is left behind past its tick.
  claim before Network.send(wire, _, _, tick) {
    wire.latency == scenario.latency and wire.is_clear_before(tick)
  }

  claim before Network.take_arrivals(wire, tick) { wire.is_clear_before(tick) }

  var unsent = Deque.of(scenario.stream()), network = scenario.network()
  var replicas = List.filled(scenario.clusters.receivers, Replica.new())
  var timeline = Timeline.new(scenario.clusters.receivers), now = 0
  while not (unsent.is_empty() and network.is_quiet()) {
    invariant timeline.matches(replicas)

    while unsent.first() is some(entry) and scenario.commit_time(entry.position) <= now {
      for receiver in 0..scenario.clusters.receivers {
        outgoing = Outgoing { to: :receiver(receiver), message: :entry(entry, :first) }
        for sender in 0..scenario.clusters.senders { network.send(:sender(sender), outgoing, now) }
      }

      unsent.pop_front()
    }

    for envelope in network.take_arrivals(now) {
      invariant timeline.matches(replicas)

      (:receiver(id), :entry(entry, _)) =
        (envelope.to, envelope.message) else panic("only entries are sent, and only to receivers")
      if replicas[id].accept(entry) is :new { timeline.record(id, replicas[id].applied.size, now) }
    }

    now += 1
  }

  Baseline { traffic: network.traffic, replicas, timeline }
}
