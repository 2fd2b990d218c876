// The rules that each honest node in the state's cluster follows.
import ./clusters { Clusters, Node }
import ./county { Entry }
import ./message { Message, Outgoing }
import ./replica { Replica }
import ./report { Report }
import ./timing { Tick }

pub type Receiver {
  clusters: Clusters,
  id: Size,
  pub readonly replica: Replica,
  pub readonly forgeries_refused: Size = 0,
}

pub fn Receiver.new(clusters: Clusters, id: Size) -> Receiver {
  require id < clusters.receivers

  Receiver { clusters, id, replica: Replica.new() }
}

pub fn Receiver.hear(edit self, from: Node, message: Message) -> List<Outgoing> {
  match message {
    :entry(entry, _) => @accept(from, entry)
    :report(_) => []
  }
}

// Reports to a different sender on each tick.
pub fn Receiver.tick(self, now: Tick) -> List<Outgoing> {
  sender = (@id + now) % @clusters.senders
  [Outgoing { to: :sender(sender), message: :report(Report.of(@replica)) }]
}

// Only the receiver that a sender chose passes an entry on, so it isn't echoed around the cluster.
fn Receiver.accept(edit self, from: Node, entry: Entry) -> List<Outgoing> {
  match @replica.accept(entry) {
    :new if from is :sender(_) => return @share(entry)
    :new | :repeated => {}
    :forged => @forgeries_refused += 1
  }

  []
}

fn Receiver.share(self, entry: Entry) -> List<Outgoing> {
  List.filled_by(@clusters.receivers - 1, turn => {
    Outgoing { to: @peer(turn), message: :entry(entry, :share) }
  })
}

// Counts around the other receivers, beginning with the next one.
fn Receiver.peer(self, turn: Size) -> Node {
  :receiver((@id + 1 + turn % (@clusters.receivers - 1)) % @clusters.receivers)
}
