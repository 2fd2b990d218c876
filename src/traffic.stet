// Counts what's sent over the network.
import ./message { Message }
import ./report { window }

// Messages are never encoded, so these sizes are nominal.
const position_bytes = 8
const change_bytes = 200
const certificate_bytes = 96

pub type Distance = between_clusters | inside_cluster

pub table Kind | title: Str           | distance: Distance {
  first        | "first sends"        | :between_clusters
  resend       | "resends"            | :between_clusters
  report       | "reports to senders" | :between_clusters
  share        | "shares"             | :inside_cluster
  repair       | "repairs"            | :inside_cluster
  peer_report  | "reports to peers"   | :inside_cluster
}

pub table kind_of(message: Message, distance: Distance) -> Kind {
  :entry(_, :first)  | _                 => :first
  :entry(_, :resend) | _                 => :resend
  :entry(_, :share)  | _                 => :share
  :entry(_, :repair) | _                 => :repair
  :report(_)         | :between_clusters => :report
  :report(_)         | :inside_cluster   => :peer_report
}

fn size_in_bytes(message: Message) -> Int {
  match message {
    :entry(_, _) => position_bytes + change_bytes + certificate_bytes
    :report(_) => position_bytes + window / 8
  }
}

// The messages and bytes include those that were lost.
pub data Count { messages: Int = 0, lost: Int = 0, bytes: Int = 0 }

pub type Traffic { by_kind: List<Count> }

pub fn Traffic.new() -> Traffic { Traffic { by_kind: List.filled(Kind.all.size, Count {}) } }

pub fn Traffic.record(edit self, message: Message, distance: Distance, is_lost: Bool) {
  edit count = @by_kind[Int(kind_of(message, distance))]
  count.messages += 1
  count.lost += Int(is_lost)
  count.bytes += size_in_bytes(message)
}

pub fn Traffic.count(self, kind: Kind) -> Count { @by_kind[Int(kind)] }

pub fn Traffic.total(self, distance: Distance) -> Count {
  counts = Kind.all.filter(kind => kind.distance == distance).map(kind => @count(kind))
  Count {
    messages: counts.sum(count => count.messages),
    lost: counts.sum(count => count.lost),
    bytes: counts.sum(count => count.bytes),
  }
}
