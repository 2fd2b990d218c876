// Runs both clusters on the simulated network, one tick at a time.
import random { Rng }
import ./backlog { the_discarded_are_applied }
import ./clusters { Node }
import ./county { Entry, Position }
import ./message { Message, Outgoing }
import ./network { Envelope, Network }
import ./receiver { Receiver }
import ./scenario { Scenario, few_lie }
import ./sender { Sender }
import ./story { Story }
import ./tally { Truth }
import ./timeline { Timeline }
import ./timing { Tick }

pub type Ending =
  | complete
  | stalled
  // A sender discarded this entry before any honest receiver applied it. That takes too many liars.
  | unsafe(Position)

pub type Simulator {
  pub readonly scenario: Scenario,
  pub readonly stream: List<Entry>,
  pub readonly network: Network,
  pub readonly senders: List<Sender>,
  pub readonly receivers: List<Receiver>,
  pub readonly timeline: Timeline,
  pub readonly committed: Size = 0,
  pub readonly now: Tick = 0,
  pub readonly story: Story,
  liars_rng: Rng,
}
  claim @senders.size == @scenario.clusters.senders
  claim @receivers.size == @scenario.clusters.receivers
  claim every id, sender in @senders {
    sender.id == id and sender.backlog.tally.clusters == @scenario.clusters
  }

  // Every sender has the patience that the scenario's settings call for.
  claim every sender in @senders {
    sender.policy.patience
      == timing.patience(@scenario.clusters, @scenario.latency, @scenario.entries, @scenario.rate)
  }

  // The network has the latency that was asked for, and no message is left behind past its tick.
  claim @network.latency == @scenario.latency
  claim @network.is_clear_before(@now)

  claim @committed <= @stream.size
  claim every position, entry in @stream { entry.position == position and entry.is_genuine() }

  // No sender credits an honest receiver with more than it applied, and no report on its way will.
  claim every sender in @senders {
    every id, progress in sender.backlog.tally.confirmed { @could_confirm(id, progress) }
  }

  claim every envelope: Envelope {
    if @network.carries(envelope) { @could_send(envelope.from, envelope.message) }
  }

  // Whatever a node holds is what the county committed at that position.
  claim every sender in @senders {
    every position: Position {
      if sender.backlog.get(position) is some(entry) { @has_committed(entry) }
    }
  }

  claim every receiver in @receivers {
    every position: Position {
      if receiver.replica.get(position) is some(entry) { @has_committed(entry) }
    }
  }

  // The timeline has just the entries that each receiver has applied.
  claim @timeline.applied_at.size == @receivers.size
  claim every id, receiver in @receivers {
    @timeline.applied_at[id].size == receiver.replica.applied.size
  }

  claim every method { @scenario == old @scenario and @stream == old @stream }
  claim every method { @committed >= old @committed }

  // What a receiver has applied stays applied, so a report is still true when it arrives.
  claim every method {
    every id, receiver in old @receivers {
      receiver.replica.applied.is_prefix_of(@receivers[id].replica.applied)
    }
  }

// True if all that was due by the current tick has been taken off the network.
spec fn Simulator.has_drained_tick(self) -> Bool { @network.is_clear_before(@now + 1) }

// A liar could confirm anything.
spec fn Simulator.could_confirm(self, id: Size, progress: Size) -> Bool {
  @receivers.get(id) is some(receiver)
    and (@scenario.names_liar(id) or progress <= receiver.replica.applied.size)
}

spec fn Simulator.has_committed(self, entry: Entry) -> Bool {
  entry.position < @committed and @stream.get(entry.position) == entry
}

// An entry may have been altered in any way, but its certificate is a copy of a real one.
spec fn Simulator.could_send(self, from: Node, message: Message) -> Bool {
  match message {
    :report(report) => from is :receiver(id) and @could_confirm(id, report.progress)
    :entry(entry, _) => any original in @stream {
      @has_committed(original) and original.certificate == entry.certificate
    }
  }
}

// At every moment of a run, each receiver has applied the start of what the county has committed,
// in order and exactly once, and nothing else. That holds however many lie.
pub proof fn only_the_stream_is_applied(world: Simulator) {
  claim every receiver in world.receivers {
    receiver.replica.applied.is_prefix_of(world.stream[..world.committed])
  }
}

// True if a sender has discarded the entry, and no honest receiver has applied it.
spec fn Simulator.has_discarded_early(self, position: Position) -> Bool {
  @senders.any(sender => position < sender.backlog.discarded) and every id, receiver in @receivers {
    @scenario.names_liar(id) or position >= receiver.replica.applied.size
  }
}

spec fn Simulator.is_safe(self) -> Bool {
  every position: Position { not @has_discarded_early(position) }
}

// At every moment of a run, an honest receiver has applied all that any sender has discarded.
pub proof fn nothing_is_discarded_early(world: Simulator) {
  require world.scenario.has_few_liars()
  claim every sender in world.senders {
    any id, receiver in world.receivers {
      not world.scenario.names_liar(id)
        and receiver.replica.applied.size >= sender.backlog.discarded
    }
  }

  truths = range_list(0, world.receivers.size).map(id => Truth {
    is_lying: world.scenario.names_liar(id),
    applied: world.receivers[id].replica.applied.size,
  })

  few_lie(world.scenario, world.receivers.size)

  // No more receivers lie than the scenario names.
  prove truths.count(truth => truth.is_lying) <= world.scenario.liars.size

  // No honest receiver is credited with too much, so each sender's own proof applies.
  prove every sender in world.senders {
    any truth in truths {
      not truth.is_lying and truth.applied >= sender.backlog.discarded
    }
  } by {
    if sender.backlog.discarded > 0 {
      // Its last discarded entry had a quorum, and so a true confirmation.
      the_discarded_are_applied(sender.backlog, truths)
    }
  }
}

// True if every sender that's counted now has discarded the stream, and every such receiver has
// applied it.
spec fn Simulator.has_finished(self) -> Bool {
  (every id, sender in @senders {
    if @scenario.is_counted(:sender(id), @now) { sender.backlog.discarded == @stream.size }
  })
    and every id, receiver in @receivers {
      if @scenario.is_counted(:receiver(id), @now) { receiver.replica.applied.size == @stream.size }
    }
}

pub fn Simulator.new(scenario: Scenario, follow: Position? = none) -> Simulator {
  claim result.scenario == scenario and result.stream == scenario.stream()
  claim result.is_safe()

  clusters = scenario.clusters
  patience = timing.patience(clusters, scenario.latency, scenario.entries, scenario.rate)
  Simulator {
    scenario,
    stream: scenario.stream(),
    network: scenario.network(),
    senders: List.filled_by(
      clusters.senders,
      id => Sender.new(clusters, patience, id, scenario.trial_period),
    ),
    receivers: List.filled_by(clusters.receivers, id => Receiver.new(clusters, id)),
    timeline: Timeline.new(clusters.receivers),
    story: Story.new(follow),
    liars_rng: scenario.rng(:lies),
  }
}

pub fn Simulator.run(edit self) -> Ending {
  claim never uses Sender.hear except [Simulator.deliver]
  claim never uses Network.send except [Simulator.send]
  claim never uses Network.take_arrivals except [Simulator.step]

  // It takes more liars than the clusters allow for to make a run unsafe.
  claim if @scenario.has_few_liars() { result is not :unsafe(_) }

  // However many lie, a run is called unsafe exactly if an entry was discarded early.
  claim if result is :unsafe(position) { @has_discarded_early(position) }
  claim if (old self).is_safe() and result is not :unsafe(_) { @is_safe() }

  // After an early discard nothing more arrives, so no receiver can hide it by catching up.
  claim never uses Receiver.hear except [Simulator.deliver]
  claim before Simulator.deliver(world, _) {
    if (old self).is_safe() { world.is_safe() }
  }

  // A run isn't called complete while a counted node has any of the stream left to do.
  claim every id, sender in @senders {
    if result is :complete and @scenario.is_counted(:sender(id), @now) {
      sender.backlog.discarded == @stream.size
    }
  }

  claim every id, receiver in @receivers {
    if result is :complete and @scenario.is_counted(:receiver(id), @now) {
      receiver.replica.applied == @stream
    }
  }

  // So it leaves no honest node behind that a message could still reach.
  claim every id, sender in @senders {
    if result is :complete and sender.backlog.discarded != @stream.size {
      @scenario.is_out_of_reach(:sender(id), @now)
    }
  }

  claim every id, receiver in @receivers {
    if result is :complete and receiver.replica.applied != @stream {
      @scenario.names_liar(id) or @scenario.is_out_of_reach(:receiver(id), @now)
    }
  }

  // Once those nodes have all finished, it neither gives up nor runs for another tick.
  claim if result is :stalled { not @has_finished() }
  claim before Simulator.step(world) { not world.has_finished() }

  var idle_ticks = 0
  while not @is_complete() {
    if idle_ticks >= @scenario.give_up { return :stalled }

    before = @work_done()
    if @step() is some(position) {
      proof if @scenario.has_few_liars() { nothing_is_discarded_early(self) }
      return :unsafe(position)
    }

    idle_ticks = if @work_done() > before { 0 } else { idle_ticks + 1 }
  }

  :complete
}

// How many entries a quorum has confirmed to at least one sender.
pub fn Simulator.delivered(self) -> Size {
  claim every sender in @senders { sender.backlog.discarded <= result }
  claim any sender in @senders { sender.backlog.discarded == result }

  @senders.map(sender => sender.backlog.discarded).max() else panic("a cluster has a sender")
}

fn Simulator.best_honest_progress(self) -> Size {
  claim every id, receiver in @receivers {
    @scenario.names_liar(id) or receiver.replica.applied.size <= result
  }

  claim result == 0 or any id, receiver in @receivers {
    not @scenario.names_liar(id) and receiver.replica.applied.size == result
  }

  var best = 0
  for id, receiver in @receivers {
    if @scenario.is_honest(:receiver(id)) { best = max(best, receiver.replica.applied.size) }
  }

  best
}

fn Simulator.is_complete(self) -> Bool {
  claim result == @has_finished()

  for id, sender in @senders {
    if sender.backlog.discarded != @stream.size and @scenario.is_counted(:sender(id), @now) {
      return false
    }
  }

  for id, receiver in @receivers {
    if receiver.replica.applied.size != @stream.size and @scenario.is_counted(:receiver(id), @now) {
      return false
    }
  }

  true
}

// This grows whenever any node applies or discards an entry.
fn Simulator.work_done(self) -> Int {
  @senders.sum(sender => sender.backlog.discarded)
    + @receivers.sum(receiver => receiver.replica.applied.size)
}

// Runs one tick. Returns an entry that was discarded early in it, if any was.
fn Simulator.step(edit self) -> ignorable Position? {
  // No message arrives ahead of its tick.
  claim before Network.take_arrivals(_, tick) { tick == old @now }

  @commit_due_entries()
  discarded_early = @deliver_arrivals()
  @tick_nodes()
  @now += 1
  discarded_early
}

fn Simulator.commit_due_entries(edit self) {
  claim every id, sender in old @senders {
    @senders[id].backlog.discarded == sender.backlog.discarded
  }

  while @committed < @stream.size and @scenario.commit_time(@committed) <= @now {
    for edit sender in @senders { sender.commit(@stream[@committed]) }
    @story.note_commit(@stream[@committed], @now)
    @committed += 1
  }
}

// Hands over the messages that are due. It stops at an early discard, and returns that entry. The
// other messages are then dropped, as a later arrival could hide what happened.
fn Simulator.deliver_arrivals(edit self) -> Position? {
  claim @has_drained_tick()

  for envelope in @network.take_arrivals(@now) {
    invariant if (old self).is_safe() { @is_safe() }
    invariant @has_drained_tick()

    before = @progress(envelope.to)
    @deliver(envelope)
    if envelope.to is :sender(_) and @progress(envelope.to) > before {
      first_unapplied = @best_honest_progress()
      if @progress(envelope.to) > first_unapplied { return first_unapplied }
    }
  }

  none
}

fn Simulator.deliver(edit self, envelope: Envelope) {
  proved require @could_send(envelope.from, envelope.message)

  // A sender hears a report just as it arrived, under its author's name.
  claim before Sender.hear(sender, author, report, now) {
    envelope
        == Envelope { from: :receiver(author), to: :sender(sender.id), message: :report(report) }
      and now == old @now
  }

  // No other sender discards anything.
  claim every id, sender in old @senders {
    envelope.to == :sender(id) or @senders[id].backlog.discarded == sender.backlog.discarded
  }

  // What it applies is timed by the current tick.
  claim before Timeline.record(_, _, _, tick) { tick == old @now }

  // Replies are due at later ticks.
  claim if (old self).has_drained_tick() { @has_drained_tick() }

  Envelope { from, to, message } = envelope
  before = @progress(to)
  replies = match to {
    :receiver(id) => {
      answers = @receivers[id].hear(from, message)
      @timeline.record(id, @receivers[id].replica.applied.size, @now)
      answers
    }
    :sender(id) => {
      // A sender listens to nothing but the receivers' reports.
      (:receiver(author), :report(report)) = (from, message) else return
      @senders[id].hear(author, report, @now)
    }
  }

  @story.note_progress(to, before, @progress(to), @now)
  @send(to, replies)
}

// Has the senders make their first sends, and then has the receivers report.
fn Simulator.tick_nodes(edit self) {
  claim if (old self).has_drained_tick() { @has_drained_tick() }

  for id in 0..@senders.size {
    invariant if (old self).has_drained_tick() { @has_drained_tick() }

    @send(:sender(id), @senders[id].tick(@now))
  }

  for id in 0..@receivers.size {
    invariant if (old self).has_drained_tick() { @has_drained_tick() }

    @send(:receiver(id), @receivers[id].tick(@now))
  }
}

fn Simulator.progress(self, node: Node) -> Size {
  match node {
    :sender(id) => @senders[id].backlog.discarded
    :receiver(id) => @receivers[id].replica.applied.size
  }
}

fn Simulator.send(edit self, from: Node, messages: [Outgoing]) {
  proved require every truth in messages { @could_send(from, truth.message) }

  // Only a liar's messages are altered, and nobody's go out under another's name.
  claim before Network.send(_, author, outgoing, _) {
    author == from
      and (messages.has(outgoing) or (from is :receiver(id) and (old @scenario).names_liar(id)))
  }

  // Each one's time runs from the current tick.
  claim before Network.send(_, _, _, tick) { tick == old @now }
  claim if (old self).has_drained_tick() { @has_drained_tick() }

  for truth in messages {
    var outgoing = truth
    if @scenario.lie_of(from) is some(lie) {
      outgoing.message = lie.distort(truth.message, edit @liars_rng) else continue
    }

    arrival = @network.send(from, outgoing, @now)
    @story.note_send(from, outgoing, arrival, @now)
  }
}
