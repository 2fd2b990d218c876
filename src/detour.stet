// Decides which of an entry's attempts a sender skips.
import ./clusters { Clusters }
import ./county { Position }
import ./experience { Experience }
import ./rotation

// How many entries there are from the start of one lap of trials to the start of the next.
pub type TrialPeriod = Int where it >= 1

pub data Detours { clusters: Clusters, period: TrialPeriod, experience: Experience }

pub fn Detours.new(clusters: Clusters, period: TrialPeriod) -> Detours {
  Detours { clusters, period, experience: Experience.new() }
}

// A lap of entries in a row begins on every link once, so each link gets a chance to show that it
// has healed.
fn Detours.is_trial(self, position: Position) -> Bool { position % @period < @clusters.lap() }

// After one lap nothing is skipped, since the avoided links may be the only ones that still work.
fn Detours.skips(self, position: Position, attempt: Size) -> Bool {
  if attempt >= @clusters.lap() or (attempt == 0 and @is_trial(position)) { return false }
  @experience.avoids(rotation.route(@clusters, position, attempt))
}

// Returns the first attempt, from this one on, that isn't skipped.
pub fn next_attempt(detours: Detours?, position: Position, from: Size) -> Size {
  var attempt = from
  while detours is some(rules) and rules.skips(position, attempt) { attempt += 1 }
  attempt
}
