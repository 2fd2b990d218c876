// Runs both clusters on the simulated network, one tick at a time.
import random { Rng }
import ./clusters { Node }
import ./county { Entry, Position }
import ./coverage { Coverage }
import ./message { Outgoing }
import ./network { Envelope, Network }
import ./receiver { Receiver }
import ./scenario { Scenario }
import ./sender { Sender }
import ./story { Story }
import ./timing { Tick }

pub type Ending =
  | complete
  | stalled
  // A sender discarded this entry before any honest receiver applied it. That takes too many liars.
  | betrayed(Position)

pub type Simulator {
  pub readonly scenario: Scenario,
  pub readonly stream: List<Entry>,
  pub readonly network: Network,
  pub readonly senders: List<Sender>,
  pub readonly receivers: List<Receiver>,
  pub readonly coverage: Coverage = Coverage {},
  pub readonly committed: Size = 0,
  pub readonly now: Tick = 0,
  pub readonly story: Story,
  liars_rng: Rng,
}

pub fn Simulator.new(scenario: Scenario, follow: Position? = none) -> Simulator {
  clusters = scenario.clusters
  Simulator {
    scenario,
    stream: scenario.stream(),
    network: scenario.network(),
    senders: List.filled_by(clusters.senders, id => Sender.new(clusters, id)),
    receivers: List.filled_by(clusters.receivers, id => Receiver.new(clusters, id)),
    story: Story.new(follow),
    liars_rng: scenario.rng(:lies),
  }
}

pub fn Simulator.run(edit self) -> Ending {
  var idle_ticks = 0
  while not @is_complete() {
    if idle_ticks >= @scenario.give_up { return :stalled }

    before = @work_done()
    @step()
    if @delivered() > @best_honest_progress() { return :betrayed(@best_honest_progress()) }

    idle_ticks = if @work_done() > before { 0 } else { idle_ticks + 1 }
  }

  :complete
}

// How many entries a quorum has confirmed to at least one sender.
pub fn Simulator.delivered(self) -> Size {
  @senders.map(sender => sender.backlog.discarded).max() else panic("a cluster has a sender")
}

fn Simulator.best_honest_progress(self) -> Size {
  var best = 0
  for id, receiver in @receivers {
    if @scenario.is_honest(:receiver(id)) { best = max(best, receiver.replica.applied.size) }
  }

  best
}

fn Simulator.is_complete(self) -> Bool {
  for id, sender in @senders {
    if sender.backlog.discarded < @stream.size and @scenario.waits_for(:sender(id)) { return false }
  }

  @delivered() == @stream.size and @coverage.entries == @stream.size
}

// This grows whenever any node applies or discards an entry.
fn Simulator.work_done(self) -> Int {
  @senders.sum(sender => sender.backlog.discarded)
    + @receivers.sum(receiver => receiver.replica.applied.size)
}

fn Simulator.step(edit self) {
  @commit_due_entries()
  for envelope in @network.take_arrivals(@now) { @deliver(envelope) }
  for id in 0..@senders.size { @send(:sender(id), @senders[id].tick(@now)) }
  for id in 0..@receivers.size { @send(:receiver(id), @receivers[id].tick(@now)) }

  @coverage.observe(@scenario, @receivers.map(receiver => receiver.replica.applied.size), @now)
  @now += 1
}

fn Simulator.commit_due_entries(edit self) {
  while @committed < @stream.size and @scenario.commit_time(@committed) <= @now {
    for edit sender in @senders { sender.commit(@stream[@committed]) }
    @story.note_commit(@stream[@committed], @now)
    @committed += 1
  }
}

fn Simulator.deliver(edit self, envelope: Envelope) {
  Envelope { from, to, message } = envelope
  before = @progress(to)
  replies = match to {
    :receiver(id) => @receivers[id].hear(from, message)
    :sender(id) => {
      // A sender listens to nothing but the receivers' reports.
      (:receiver(author), :report(report)) = (from, message) else return
      @senders[id].hear(author, report, @now)
    }
  }

  @story.note_progress(to, before, @progress(to), @now)
  @send(to, replies)
}

fn Simulator.progress(self, node: Node) -> Size {
  match node {
    :sender(id) => @senders[id].backlog.discarded
    :receiver(id) => @receivers[id].replica.applied.size
  }
}

fn Simulator.send(edit self, from: Node, messages: [Outgoing]) {
  for truth in messages {
    var outgoing = truth
    if @scenario.lie_of(from) is some(lie) {
      outgoing.message = lie.distort(truth.message, edit @liars_rng) else continue
    }

    arrival = @network.send(from, outgoing, @now)
    @story.note_send(from, outgoing, arrival, @now)
  }
}
