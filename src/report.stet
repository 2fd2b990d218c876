// A receiver's acknowledgment: how far it has got without a break, and what gaps come after that.
import ./county { Position }
import ./replica { Replica }

// How many entries a report describes beyond its progress. Senders keep no more than this in
// flight, since they wouldn't hear about a gap any further on.
pub const window = 256

pub data Report {
  // How many entries the receiver has applied.
  progress: Size,
  // Which of the next entries it doesn't have.
  gaps: [Bool; window],
}

pub fn Report.of(replica: Replica) -> Report {
  claim result.progress == replica.applied.size
  claim every offset in 0..window {
    result.gaps[offset] == not replica.has(result.progress + offset)
  }

  // It never complains of an entry that the replica has, or vouches for one that it hasn't.
  claim every position: Position {
    if replica.has(position) { not result.lacks(position) } else { not result.holds(position) }
  }

  // It complains of each missing entry that's within its window.
  claim every position: Position {
    if position < result.progress + window and not replica.has(position) { result.lacks(position) }
  }

  progress = replica.applied.size
  var gaps = [true; window]
  for offset in 0..window { gaps[offset] = not replica.has(progress + offset) }
  Report { progress, gaps }
}

// The gaps go on past the last entry that arrived. That's how senders learn that the end of the
// stream was lost, when no later entry can give it away.
pub fn Report.lacks(self, position: Position) -> Bool { @gaps.get(position - @progress) == true }

// Beyond its window, a report neither holds nor lacks an entry.
pub fn Report.holds(self, position: Position) -> Bool {
  position < @progress or @gaps.get(position - @progress) == false
}
