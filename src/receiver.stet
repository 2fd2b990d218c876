// The rules that each honest node in the state's cluster follows.
import ./clusters { Clusters, Node }
import ./county { Entry, Position }
import ./message { Message, Outgoing }
import ./replica { Replica }
import ./report { Report, window }
import ./timing { Tick, repair_interval }

pub type Receiver {
  clusters: Clusters,
  id: Size,
  pub readonly replica: Replica,
  pub readonly forgeries_refused: Size = 0,
  // What this receiver had at the latest round of repairs, and at the round before that.
  latest_round: Report,
  previous_round: Report,
}
  // Nothing but an entry's arrival changes what's applied, and nothing undoes it.
  claim every method except [hear, accept] { identical(@replica, old @replica) }
  claim every method { (old @replica.applied).is_prefix_of(@replica.applied) }

pub fn Receiver.new(clusters: Clusters, id: Size) -> Receiver {
  require id < clusters.receivers
  claim every position: Position { not result.replica.has(position) }

  replica = Replica.new()
  empty = Report.of(replica)
  Receiver { clusters, id, replica, latest_round: empty, previous_round: empty }
}

pub fn Receiver.hear(edit self, from: Node, message: Message) -> List<Outgoing> {
  // It sends only entries that it holds, so it never passes on another's report as its own.
  claim every sent in result {
    sent.message is :entry(entry, _) and @replica.get(entry.position) == entry
  }

  // It holds nothing but the entries that it was sent.
  claim every position: Position {
    @replica.get(position) == (old @replica).get(position)
      or (message is :entry(entry, _) and @replica.get(position) == entry)
  }

  // A report changes nothing, and a genuine entry is never turned away.
  claim if message is :report(_) { identical(self, old self) }
  claim if message is :entry(entry, _) and entry.is_genuine() { @replica.has(entry.position) }

  match message {
    :entry(entry, _) => @accept(from, entry)
    :report(report) => @repair(from, report)
  }
}

// Reports to a different sender on each tick, and to a different peer in each round of repairs.
pub fn Receiver.tick(edit self, now: Tick) -> List<Outgoing> {
  // An honest receiver confirms exactly what it has applied.
  claim every sent in result {
    sent.message is :report(said) and said.progress == @replica.applied.size
  }

  // It complains only of entries that it really lacks.
  claim every sent in result {
    sent.message is :report(said) and every position: Position {
      if said.lacks(position) { not @replica.has(position) }
    }
  }

  report = Report.of(@replica)
  var listeners: List<Node> = [:sender((@id + now) % @clusters.senders)]
  if now % repair_interval == 0 {
    @previous_round = replace(edit @latest_round, report)
    listeners.push(@peer(now / repair_interval))
  }

  listeners.map(to => Outgoing { to, message: :report(report) })
}

// The senders discard an entry once a quorum has it, so the rest can only get it from a peer. An
// entry that came since the previous round is left out, as its share may still be on the way.
fn Receiver.repair(self, peer: Node, report: Report) -> List<Outgoing> {
  // Every gap that it can fill is filled, and one request costs at most a window of entries.
  claim result.size <= window and result.all(sent => sent.to == peer)
  claim every position: Position {
    if report.lacks(position) and @previous_round.holds(position) {
      any sent in result {
        sent.message is :entry(entry, _) and entry.position == position
      }
    }
  }

  var repairs = List<Outgoing>()
  for offset in 0..window {
    invariant every position: Position {
      if position < report.progress + offset
          and report.lacks(position)
          and @previous_round.holds(position) {
        any sent in repairs {
          sent.message is :entry(entry, _) and entry.position == position
        }
      }
    }

    // A liar's progress may be so high that its window runs past the last possible position.
    position = Position.of(report.progress + offset) else break
    if report.lacks(position) and @previous_round.holds(position) {
      entry = @replica.get(position) else panic("a replica never forgets an entry")
      repairs.push(Outgoing { to: peer, message: :entry(entry, :repair) })
    }
  }

  repairs
}

// Only the receiver that a sender chose passes an entry on, so it isn't echoed around the cluster.
fn Receiver.accept(edit self, from: Node, entry: Entry) -> List<Outgoing> {
  match @replica.accept(entry) {
    :new if from is :sender(_) => return @share(entry)
    :new | :repeated => {}
    :forged => @forgeries_refused += 1
  }

  []
}

fn Receiver.share(self, entry: Entry) -> List<Outgoing> {
  List.filled_by(@clusters.receivers - 1, turn => {
    Outgoing { to: @peer(turn), message: :entry(entry, :share) }
  })
}

// Counts around the other receivers, beginning with the next one.
fn Receiver.peer(self, turn: Size) -> Node {
  :receiver((@id + 1 + turn % (@clusters.receivers - 1)) % @clusters.receivers)
}
