// What the nodes assume about time. If it's wrong, they send more than they need to, but no entry
// is lost.
import ./clusters { Clusters }

pub type Tick = Size

pub const last_tick: Tick = 1 << 56

// How many ticks a message takes, if it arrives at all.
pub table Distance | fastest: Tick | slowest: Tick {
  between_clusters | 3             | 6
  inside_cluster   | 1             | 2
}

// How long after an attempt begins a gap may only mean that the entry is still on its way.
pub fn patience(clusters: Clusters) -> Int {
  crossing = Distance.between_clusters
  round_trip = 2 * crossing.slowest + Distance.inside_cluster.slowest

  // Each receiver reports to one sender at a time, so the sender whose turn it is may learn of its
  // turn this much later than another does.
  skew = clusters.senders + crossing.slowest - crossing.fastest
  round_trip + skew
}

// How often a receiver asks a peer to fill its gaps. This leaves time for the last answer to come.
pub const repair_interval = 2 * Distance.inside_cluster.slowest
