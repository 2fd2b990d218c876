// Drives a run, one tick at a time. What this code guarantees is in src/simulator.stet, and the
// claims here only build up to that.
part of simulator

fn Simulator.run_to_end(edit self) -> Ending {
  var idle_ticks = 0
  while not @is_complete() {
    if idle_ticks >= @scenario.give_up { return :stalled }

    before = @work_done()
    if @step() is some(position) {
      proof if @scenario.has_few_liars() { nothing_is_discarded_early(self) }
      return :unsafe(position)
    }

    idle_ticks = if @work_done() > before { 0 } else { idle_ticks + 1 }
  }

  :complete
}

// Runs one tick. Returns an entry that was discarded early in it, if any was.
fn Simulator.step(edit self) -> ignorable Position? {
  // No message arrives ahead of its tick.
  claim before Network.take_arrivals(_, tick) { tick == old @now }

  @commit_due_entries()
  discarded_early = @deliver_arrivals()
  @tick_nodes()
  @now += 1
  discarded_early
}

fn Simulator.commit_due_entries(edit self) {
  claim every id, sender in old @senders {
    @senders[id].backlog.discarded == sender.backlog.discarded
  }

  while @committed < @stream.size and @scenario.commit_time(@committed) <= @now {
    for edit sender in @senders { sender.commit(@stream[@committed]) }
    @story.note_commit(@stream[@committed], @now)
    @committed += 1
  }
}

// True if all that was due by the current tick has been taken off the network.
spec fn Simulator.has_drained_tick(self) -> Bool { @network.is_clear_before(@now + 1) }

// Hands over the messages that are due. It stops at an early discard, and returns that entry. The
// other messages are then dropped, as a later arrival could hide what happened.
fn Simulator.deliver_arrivals(edit self) -> Position? {
  claim @has_drained_tick()

  for envelope in @network.take_arrivals(@now) {
    invariant if (old self).is_safe() { @is_safe() }
    invariant @has_drained_tick()

    before = @progress(envelope.to)
    @deliver(envelope)
    if envelope.to is :sender(_) and @progress(envelope.to) > before {
      first_unapplied = @best_honest_progress()
      if @progress(envelope.to) > first_unapplied { return first_unapplied }
    }
  }

  none
}

fn Simulator.deliver(edit self, envelope: Envelope) {
  proved require @could_send(envelope.from, envelope.message)

  // A sender hears a report just as it arrived, under its author's name.
  claim before Sender.hear(sender, author, report, now) {
    envelope
        == Envelope { from: :receiver(author), to: :sender(sender.id), message: :report(report) }
      and now == old @now
  }

  // No other sender discards anything.
  claim every id, sender in old @senders {
    envelope.to == :sender(id) or @senders[id].backlog.discarded == sender.backlog.discarded
  }

  // What it applies is timed by the current tick.
  claim before Timeline.record(_, _, _, tick) { tick == old @now }

  // Replies are due at later ticks.
  claim if (old self).has_drained_tick() { @has_drained_tick() }

  Envelope { from, to, message } = envelope
  before = @progress(to)
  replies = match to {
    :receiver(id) => {
      answers = @receivers[id].hear(from, message)
      @timeline.record(id, @receivers[id].replica.applied.size, @now)
      answers
    }
    :sender(id) => {
      // A sender listens to nothing but the receivers' reports.
      (:receiver(author), :report(report)) = (from, message) else return
      @senders[id].hear(author, report, @now)
    }
  }

  @story.note_progress(to, before, @progress(to), @now)
  @send(to, replies)
}

// Has the senders make their first sends, and then has the receivers report.
fn Simulator.tick_nodes(edit self) {
  claim if (old self).has_drained_tick() { @has_drained_tick() }

  for id in 0..@senders.size {
    invariant if (old self).has_drained_tick() { @has_drained_tick() }

    @send(:sender(id), @senders[id].tick(@now))
  }

  for id in 0..@receivers.size {
    invariant if (old self).has_drained_tick() { @has_drained_tick() }

    @send(:receiver(id), @receivers[id].tick(@now))
  }
}

fn Simulator.send(edit self, from: Node, messages: [Outgoing]) {
  proved require every truth in messages { @could_send(from, truth.message) }

  // Only a liar's messages are altered, and nobody's go out under another's name.
  claim before Network.send(_, author, outgoing, _) {
    author == from
      and (messages.has(outgoing) or (from is :receiver(id) and (old @scenario).names_liar(id)))
  }

  // Each one's time runs from the current tick.
  claim before Network.send(_, _, _, tick) { tick == old @now }
  claim if (old self).has_drained_tick() { @has_drained_tick() }

  for truth in messages {
    var outgoing = truth
    if @scenario.lie_of(from) is some(lie) {
      outgoing.message = lie.distort(truth.message, edit @liars_rng) else continue
    }

    arrival = @network.send(from, outgoing, @now)
    @story.note_send(from, outgoing, arrival, @now)
  }
}

fn Simulator.is_complete(self) -> Bool {
  claim result == @has_finished()

  for id, sender in @senders {
    if sender.backlog.discarded != @stream.size and @scenario.is_counted(:sender(id), @now) {
      return false
    }
  }

  for id, receiver in @receivers {
    if receiver.replica.applied.size != @stream.size and @scenario.is_counted(:receiver(id), @now) {
      return false
    }
  }

  true
}

// This grows whenever any node applies or discards an entry.
fn Simulator.work_done(self) -> Int {
  @senders.sum(sender => sender.backlog.discarded)
    + @receivers.sum(receiver => receiver.replica.applied.size)
}

// How many entries a sender has discarded, or a receiver has applied.
fn Simulator.progress(self, node: Node) -> Size {
  match node {
    :sender(id) => @senders[id].backlog.discarded
    :receiver(id) => @receivers[id].replica.applied.size
  }
}

fn Simulator.best_honest_progress(self) -> Size {
  claim every id, receiver in @receivers {
    @scenario.names_liar(id) or receiver.replica.applied.size <= result
  }

  claim result == 0 or any id, receiver in @receivers {
    not @scenario.names_liar(id) and receiver.replica.applied.size == result
  }

  var best = 0
  for id, receiver in @receivers {
    if @scenario.is_honest(:receiver(id)) { best = max(best, receiver.replica.applied.size) }
  }

  best
}

// How many entries a quorum has confirmed to at least one sender.
pub fn Simulator.delivered(self) -> Size {
  claim every sender in @senders { sender.backlog.discarded <= result }
  claim any sender in @senders { sender.backlog.discarded == result }

  @senders.map(sender => sender.backlog.discarded).max() else panic("a cluster has a sender")
}
