// What the nodes assume about time. If it's wrong, they send more than they need to, but no entry
// is discarded early.
import ./clusters { Clusters, Positive }
import ./latency { Latency, peer_latency, usual_latency }
import ./report { window }

pub type Tick = Size

pub const last_tick: Tick = Size.largest()

// How long after an attempt begins a gap may only mean that the entry is still on its way. That's
// the usual patience, unless the clusters are so far apart that it could resend what was never
// lost.
pub fn patience(clusters: Clusters, latency: Latency, entries: Size, rate: Positive) -> Int {
  // The usual patience is never shortened, and is kept at the usual latency and at any that's near
  // it.
  claim result >= clusters.senders + 17
  claim if 3 * latency.slowest - latency.fastest <= 17 { result == clusters.senders + 17 }

  // No entry is overdue before it could have crossed, been shared and been reported.
  claim result > 2 * latency.slowest

  usual = round_trip(usual_latency) + clusters.senders + usual_latency.spread()

  // Each receiver reports to one sender at a time, so one sender may hear of progress this much
  // later than another does. If entries queue, it puts them in flight that much later too.
  report_lag = clusters.senders - 1
  may_queue = entries > window and window / rate < round_trip(latency) + report_lag
  skew = if may_queue and clusters.senders > 1 { report_lag + latency.spread() } else { 0 }

  // A receiver last reports a gap on the tick before the entry reaches it.
  max(usual, round_trip(latency) - 1 + skew)
}

// The longest that it takes for an entry to cross and be shared, and for a report to come back.
fn round_trip(latency: Latency) -> Int { 2 * latency.slowest + peer_latency.slowest }

// How often a receiver asks a peer to fill its gaps. This leaves time for the last answer to come.
pub const repair_interval = 2 * peer_latency.slowest
