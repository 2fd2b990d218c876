// What the nodes assume about time. If it's wrong, they send more than they need to, but no entry
// is lost.
import ./clusters { Clusters }
import ./latency { peer_latency, usual_latency }

pub type Tick = Size

pub const last_tick: Tick = 1 << 56

pub type Distance = between_clusters | inside_cluster

// How long after an attempt begins a gap may only mean that the entry is still on its way.
pub fn patience(clusters: Clusters) -> Int {
  crossing = usual_latency
  round_trip = 2 * crossing.slowest + peer_latency.slowest

  // Each receiver reports to one sender at a time, so the sender whose turn it is may learn of its
  // turn this much later than another does.
  skew = clusters.senders + crossing.slowest - crossing.fastest
  round_trip + skew
}

// How often a receiver asks a peer to fill its gaps. This leaves time for the last answer to come.
pub const repair_interval = 2 * peer_latency.slowest
