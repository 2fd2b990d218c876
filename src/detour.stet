// Decides which of an entry's attempts a sender skips.
import ./clusters { Clusters }
import ./county { Position }
import ./experience { Experience, were_last_missed }
import ./rotation

// How many entries there are from the start of one lap of trials to the start of the next.
pub type TrialPeriod = Int where it >= 1

pub data Detours { clusters: Clusters, period: TrialPeriod, experience: Experience }

pub fn Detours.new(clusters: Clusters, period: TrialPeriod) -> Detours {
  Detours { clusters, period, experience: Experience.new() }
}

// A lap of entries in a row begins on every link once, so each link gets a chance to show that it
// has healed.
fn Detours.is_trial(self, position: Position) -> Bool { position % @period < @clusters.lap() }

// After one lap nothing is skipped, since the avoided links may be the only ones that still work.
fn Detours.skips(self, position: Position, attempt: Size) -> Bool {
  if attempt >= @clusters.lap() or (attempt == 0 and @is_trial(position)) { return false }
  @experience.avoids(rotation.route(@clusters, position, attempt))
}

pub spec fn first_unskipped(detours: Detours?, position: Position, from: Int) -> Int {
  decreases Size.largest() - from
  claim result >= from

  rules = detours else return from
  attempt = Size.of(from) else return from
  lap = rules.clusters.senders * rules.clusters.receivers
  is_skipped = attempt < lap
    and (attempt > 0 or position % rules.period >= lap)
    and were_last_missed(
      rules.experience.weighed(),
      rotation.route(rules.clusters, position, attempt),
      2,
    )
  if is_skipped { first_unskipped(detours, position, from + 1) } else { from }
}

pub spec fn knows_no_miss(detours: Detours?) -> Bool {
  rules = detours else return true
  rules.experience.has_no_miss()
}

// Returns the first attempt, from this one on, that isn't skipped.
pub fn next_attempt(detours: Detours?, position: Position, from: Size) -> Size {
  claim result == first_unskipped(detours, position, from)

  // Whatever a sender has learned, it makes every attempt from the second lap on.
  claim if detours is some(rules) {
    result <= max(from, rules.clusters.senders * rules.clusters.receivers)
  }

  // A sender that doesn't learn, or has learned of no miss, skips nothing.
  claim if knows_no_miss(detours) { result == from }

  var attempt = from
  while detours is some(rules) and rules.skips(position, attempt) {
    invariant first_unskipped(detours, position, attempt)
      == first_unskipped(detours, position, from)

    attempt += 1
  }

  attempt
}
