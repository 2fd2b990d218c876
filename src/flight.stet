// Decides when an entry that's on its way is missed, and so needs another attempt.
import ./clusters { Clusters }
import ./county { Position }
import ./detour { Detours, first_unskipped, knows_no_miss, next_attempt }
import ./experience { Outcome }
import ./rotation
import ./timing { Tick }

// What one sender goes by, for all of its flights.
pub data Policy {
  clusters: Clusters,
  // How many ticks an attempt lasts before it can be overdue.
  patience: Int,
  // This is none for a sender that doesn't learn.
  detours: Detours? = none,
}

// Notes how these flights fared, once they've ended, if the sender learns. It's inline because
// only the sender can prove what `note` requires, which is that they're next in the stream.
pub inline fn Policy.learn_from(edit self, landed: [Flight]) {
  if edit @detours is some(detours) {
    detours.experience.note(landed.map(flight => flight.outcome(@clusters)))
  }
}

pub type Flight {
  pub readonly position: Position,
  // The attempt that was the entry's first send. Any before it were skipped.
  pub readonly first_attempt: Size,
  pub readonly attempt: Size,
  pub readonly began: Tick,
  // The receivers that still lacked the entry after this attempt should have reached them.
  pub readonly complainers: Set<Size>,
}
  claim @first_attempt <= @attempt

pub fn Flight.new(policy: Policy, position: Position, now: Tick) -> Flight {
  claim result.attempt == first_unskipped(policy.detours, position, 0) and not result.is_missed()

  attempt = next_attempt(policy.detours, position, 0)
  Flight { position, first_attempt: attempt, attempt, began: now, complainers: Set() }
}

// True if a quorum has ever reported the entry overdue.
pub fn Flight.is_missed(self) -> Bool { @attempt > @first_attempt }

pub fn Flight.outcome(self, clusters: Clusters) -> Outcome {
  link = rotation.route(clusters, @position, @first_attempt)
  Outcome { position: @position, link, is_missed: @is_missed() }
}

pub spec fn Flight.is_overdue(self, policy: Policy, now: Tick) -> Bool {
  now - @began > policy.patience
}

// True if the entry is overdue, and with this receiver more have complained than could be lying.
pub spec fn Flight.reaches_quorum(self, policy: Policy, receiver: Size, now: Tick) -> Bool {
  witnesses = @complainers.size + Int(not @complainers.has(receiver))
  @is_overdue(policy, now) and witnesses > policy.clusters.max_liars
}

// A complaint counts once the entry is overdue, in its author's name, and for one attempt.
pub spec fn Flight.follows_complaint(
  self,
  before: Flight,
  policy: Policy,
  receiver: Size,
  now: Tick,
) -> Bool {
  if not before.is_overdue(policy, now) { return identical(self, before) }
  if @first_attempt != before.first_attempt { return false }
  if before.reaches_quorum(policy, receiver, now) {
    return @attempt == first_unskipped(policy.detours, @position, before.attempt + 1)
      and @began == now
      and @complainers.is_empty()
  }

  @attempt == before.attempt and @began == before.began and every other: Size {
    @complainers.has(other) == (other == receiver or before.complainers.has(other))
  }
}

pub spec fn Flight.has_honest_witness(self, receiver: Size, liars: [Size]) -> Bool {
  not liars.has(receiver) or any other in @complainers { not liars.has(other) }
}

// Whoever the liars are, it takes an honest receiver's complaint to reach a quorum.
pub proof fn an_honest_receiver_complained(
  flight: Flight,
  policy: Policy,
  receiver: Size,
  now: Tick,
  liars: [Size],
) {
  require flight.reaches_quorum(policy, receiver, now), liars.size <= policy.clusters.max_liars

  about flight.reaches_quorum(policy, receiver, now), flight.has_honest_witness(receiver, liars)
  claim flight.has_honest_witness(receiver, liars)

  if not flight.has_honest_witness(receiver, liars) {
    earlier = flight.complainers.keys()
    witnesses = if flight.complainers.has(receiver) { earlier } else { earlier + [receiver] }
    pigeonhole(witnesses, id => id, liars)
  }
}

// Notes that a receiver lacks the entry. Returns true if that begins the next attempt.
pub fn Flight.complain(edit self, policy: Policy, receiver: Size, now: Tick) -> Bool {
  claim result == (old self).reaches_quorum(policy, receiver, now)
  claim @follows_complaint(old self, policy, receiver, now) and @position == old @position

  // No receiver can bring about a resend by itself. This doesn't go through the spec functions
  // above, so that a slip in them can't allow it.
  claim if result {
    any other in old @complainers { other != receiver }
  }

  if now - @began <= policy.patience { return false }

  @complainers.add(receiver)
  if @complainers.size < policy.clusters.quorum() { return false }

  @attempt = next_attempt(policy.detours, @position, @attempt + 1)
  @began = now
  @complainers.clear()
  true
}
