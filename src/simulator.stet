// Both clusters on the simulated network, and all that's guaranteed of a whole run. The type's
// claims and the lemmas hold at every moment, and those of `run` say how it ends. To follow a tick,
// read src/driver.stet.
import random { Rng }
import ./backlog { the_discarded_are_applied }
import ./clusters { Node }
import ./county { Entry, Position }
import ./message { Message, Outgoing }
import ./network { Envelope, Network }
import ./receiver { Receiver }
import ./scenario { Scenario, few_lie }
import ./sender { Sender }
import ./story { Story }
import ./tally { Truth }
import ./timeline { Timeline }
import ./timing { Tick }

part driver

pub type Ending =
  | complete
  | stalled
  // A sender discarded this entry before any honest receiver applied it. That takes too many liars.
  | unsafe(Position)

pub type Simulator {
  pub readonly scenario: Scenario,
  pub readonly stream: List<Entry>,
  pub readonly network: Network,
  pub readonly senders: List<Sender>,
  pub readonly receivers: List<Receiver>,
  pub readonly timeline: Timeline,
  pub readonly committed: Size = 0,
  pub readonly now: Tick = 0,
  pub readonly story: Story,
  liars_rng: Rng,
}
  claim @senders.size == @scenario.clusters.senders
  claim @receivers.size == @scenario.clusters.receivers
  claim every id, sender in @senders {
    sender.id == id and sender.backlog.tally.clusters == @scenario.clusters
  }

  // Every sender has the patience that the scenario's settings call for.
  claim every sender in @senders {
    sender.policy.patience
      == timing.patience(@scenario.clusters, @scenario.latency, @scenario.entries, @scenario.rate)
  }

  // The network has the latency that was asked for, and no message is left behind past its tick.
  claim @network.latency == @scenario.latency
  claim @network.is_clear_before(@now)

  claim @committed <= @stream.size
  claim every position, entry in @stream { entry.position == position and entry.is_genuine() }

  // No sender credits an honest receiver with more than it applied, and no report on its way will.
  claim every sender in @senders {
    every id, progress in sender.backlog.tally.confirmed { @could_confirm(id, progress) }
  }

  claim every envelope: Envelope {
    if @network.carries(envelope) { @could_send(envelope.from, envelope.message) }
  }

  // Whatever a node holds is what the county committed at that position.
  claim every sender in @senders {
    every position: Position {
      if sender.backlog.get(position) is some(entry) { @has_committed(entry) }
    }
  }

  claim every receiver in @receivers {
    every position: Position {
      if receiver.replica.get(position) is some(entry) { @has_committed(entry) }
    }
  }

  // The timeline has just the entries that each receiver has applied.
  claim @timeline.matches(@receivers.map(receiver => receiver.replica))

  claim every method { @scenario == old @scenario and @stream == old @stream }
  claim every method { @committed >= old @committed }

  // What a receiver has applied stays applied, so a report is still true when it arrives.
  claim every method {
    every id, receiver in old @receivers {
      receiver.replica.applied.is_prefix_of(@receivers[id].replica.applied)
    }
  }

// A liar could confirm anything.
spec fn Simulator.could_confirm(self, id: Size, progress: Size) -> Bool {
  @receivers.get(id) is some(receiver)
    and (@scenario.names_liar(id) or progress <= receiver.replica.applied.size)
}

spec fn Simulator.has_committed(self, entry: Entry) -> Bool {
  entry.position < @committed and @stream.get(entry.position) == entry
}

// An entry may have been altered in any way, but its certificate is a copy of a real one.
spec fn Simulator.could_send(self, from: Node, message: Message) -> Bool {
  match message {
    :report(report) => from is :receiver(id) and @could_confirm(id, report.progress)
    :entry(entry, _) => any original in @stream {
      @has_committed(original) and original.certificate == entry.certificate
    }
  }
}

// At every moment of a run, each receiver has applied the start of what the county has committed,
// in order and exactly once, and nothing else. That holds however many lie.
pub proof fn only_the_stream_is_applied(world: Simulator) {
  claim every receiver in world.receivers {
    receiver.replica.applied.is_prefix_of(world.stream[..world.committed])
  }
}

// True if a sender has discarded the entry, and no honest receiver has applied it.
spec fn Simulator.has_discarded_early(self, position: Position) -> Bool {
  @senders.any(sender => position < sender.backlog.discarded) and every id, receiver in @receivers {
    @scenario.names_liar(id) or position >= receiver.replica.applied.size
  }
}

spec fn Simulator.is_safe(self) -> Bool {
  every position: Position { not @has_discarded_early(position) }
}

// At every moment of a run, an honest receiver has applied all that any sender has discarded.
pub proof fn nothing_is_discarded_early(world: Simulator) {
  require world.scenario.has_few_liars()
  claim every sender in world.senders {
    any id, receiver in world.receivers {
      not world.scenario.names_liar(id)
        and receiver.replica.applied.size >= sender.backlog.discarded
    }
  }

  truths = range_list(0, world.receivers.size).map(id => Truth {
    is_lying: world.scenario.names_liar(id),
    applied: world.receivers[id].replica.applied.size,
  })

  few_lie(world.scenario, world.receivers.size)

  // No more receivers lie than the scenario names.
  prove truths.count(truth => truth.is_lying) <= world.scenario.liars.size

  // No honest receiver is credited with too much, so each sender's own proof applies.
  prove every sender in world.senders {
    any truth in truths {
      not truth.is_lying and truth.applied >= sender.backlog.discarded
    }
  } by {
    if sender.backlog.discarded > 0 {
      // Its last discarded entry had a quorum, and so a true confirmation.
      the_discarded_are_applied(sender.backlog, truths)
    }
  }
}

// True if the node has yet to discard the whole stream, or for a receiver, to apply it.
spec fn Simulator.is_unfinished(self, node: Node) -> Bool {
  match node {
    :sender(id) => @senders.get(id) is some(sender) and sender.backlog.discarded != @stream.size
    :receiver(id) => @receivers.get(id) is some(receiver) and receiver.replica.applied != @stream
  }
}

// True if every node that's counted now has finished.
spec fn Simulator.has_finished(self) -> Bool {
  every node: Node {
    not (@scenario.is_counted(node, @now) and @is_unfinished(node))
  }
}

pub fn Simulator.new(scenario: Scenario, follow: Position? = none) -> Simulator {
  claim result.scenario == scenario and result.stream == scenario.stream()
  claim result.is_safe()

  clusters = scenario.clusters
  patience = timing.patience(clusters, scenario.latency, scenario.entries, scenario.rate)
  Simulator {
    scenario,
    stream: scenario.stream(),
    network: scenario.network(),
    senders: List.filled_by(
      clusters.senders,
      id => Sender.new(clusters, patience, id, scenario.trial_period),
    ),
    receivers: List.filled_by(clusters.receivers, id => Receiver.new(clusters, id)),
    timeline: Timeline.new(clusters.receivers),
    story: Story.new(follow),
    liars_rng: scenario.rng(:lies),
  }
}

pub fn Simulator.run(edit self) -> Ending {
  // Every message goes through these steps of the driver, so their claims cover the whole run.
  claim never uses Sender.hear except [Simulator.deliver]
  claim never uses Network.send except [Simulator.send]
  claim never uses Network.take_arrivals except [Simulator.step]

  // It takes more liars than the clusters allow for to make a run unsafe.
  claim if @scenario.has_few_liars() { result is not :unsafe(_) }

  // However many lie, a run is called unsafe exactly if an entry was discarded early.
  claim if result is :unsafe(position) { @has_discarded_early(position) }
  claim if (old self).is_safe() and result is not :unsafe(_) { @is_safe() }

  // After an early discard nothing more arrives, so no receiver can hide it by catching up.
  claim never uses Receiver.hear except [Simulator.deliver]
  claim before Simulator.deliver(world, _) {
    if (old self).is_safe() { world.is_safe() }
  }

  // A run is complete only if every counted node has finished. Once they all have, it neither gives
  // up nor runs for another tick.
  claim if result is :complete { @has_finished() }
  claim if result is :stalled { not @has_finished() }
  claim before Simulator.step(world) { not world.has_finished() }

  // So it leaves no honest node behind that a message could still reach.
  claim every node: Node {
    if result is :complete and @is_unfinished(node) {
      (node is :receiver(id) and @scenario.names_liar(id)) or @scenario.is_out_of_reach(node, @now)
    }
  }

  @run_to_end()
}
