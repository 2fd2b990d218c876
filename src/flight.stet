// Decides when an entry that's on its way has been lost.
import ./clusters { Clusters }
import ./county { Position }
import ./timing { Tick, patience }

pub type Flight {
  pub readonly position: Position,
  pub readonly attempt: Size,
  began: Tick,
  // The receivers that still lacked the entry after this attempt should have reached them.
  complainers: Set<Size>,
}

pub fn Flight.new(position: Position, now: Tick) -> Flight {
  Flight { position, attempt: 0, began: now, complainers: Set() }
}

// Notes that a receiver lacks the entry. Returns true if that begins the next attempt.
pub fn Flight.complain(edit self, clusters: Clusters, receiver: Size, now: Tick) -> Bool {
  spec witnesses = (old @complainers).size + Int(not (old @complainers).has(receiver))
  claim result == (now - old @began > patience(clusters) and witnesses > clusters.max_liars)
  claim @attempt == old @attempt + Int(result)
  claim if result { @complainers.is_empty() and @began == now }

  // No receiver can bring about a resend by itself, or complain in another's name.
  claim if result {
    any other in old @complainers { other != receiver }
  }

  claim every other in @complainers { other == receiver or (old @complainers).has(other) }

  if now - @began <= patience(clusters) { return false }

  @complainers.add(receiver)
  if @complainers.size < clusters.quorum() { return false }

  @attempt += 1
  @began = now
  @complainers.clear()
  true
}
