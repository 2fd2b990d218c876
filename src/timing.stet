// What the nodes assume about time. If it's wrong, they send more than they need to, but no entry
// is discarded early.
import ./clusters { Clusters, Positive }
import ./latency { Latency, peer_latency, usual_latency }
import ./report { window }

pub type Tick = Size

pub const last_tick: Tick = Size.largest()

// How long after an attempt begins a gap may only mean that the entry is still on its way. That's
// the usual patience, unless the clusters are so far apart that it could resend what wasn't lost.
// Below, the latency is A..B, as in NOTES.md.
pub fn patience(clusters: Clusters, latency: Latency, entries: Size, rate: Positive) -> Int {
  // The usual patience is never shortened.
  claim result >= clusters.senders + 17

  // It's kept at the usual latency and at any that's near it. Even with skew, the latest report of
  // a gap comes after (2B + 1) + (senders - 1 + B - A) ticks, which is senders + 3B - A.
  claim if 3 * latency.slowest - latency.fastest <= 17 { result == clusters.senders + 17 }

  // No entry is overdue before it could have crossed, been shared and been reported.
  claim result > 2 * latency.slowest

  // A receiver last reports a gap on the tick before the entry reaches it, so this is 2B + 1.
  latest_gap = round_trip(latency) - 1
  max(usual_patience(clusters), latest_gap + skew(clusters, latency, entries, rate))
}

// This is senders + 17. At the usual latency, it allows 14 ticks for a round trip, one for each
// sender's turn to hear a report, and 3 for how much faster one report may be than another.
fn usual_patience(clusters: Clusters) -> Int {
  round_trip(usual_latency) + clusters.senders + usual_latency.spread()
}

// How much later one sender may put an entry in flight than another does: senders - 1 + B - A, or
// 0 if they all do so as it's committed. An entry that queues has to wait for news of progress.
fn skew(clusters: Clusters, latency: Latency, entries: Size, rate: Positive) -> Int {
  // Each receiver reports to one sender at a time, so the last has its turn this much later.
  report_lag = clusters.senders - 1

  // Entries may queue if the county commits more than a window of them while one is in flight,
  // which is up to 2B + senders + 1 ticks. This divides, as `rate` times that could overflow.
  longest_flight = round_trip(latency) + report_lag
  may_queue = entries > window and window / rate < longest_flight
  if may_queue and clusters.senders > 1 { report_lag + latency.spread() } else { 0 }
}

// The longest that it takes for an entry to cross and be shared, and for a report to come back.
// That's 2B + 2.
fn round_trip(latency: Latency) -> Int { 2 * latency.slowest + peer_latency.slowest }

// How often a receiver asks a peer to fill its gaps. This leaves time for the last answer to come.
pub const repair_interval = 2 * peer_latency.slowest
