// The rules that each node in the county's cluster follows. Every sender watches every entry, so
// the next in line can take over a missed one without the senders talking to each other.
import ./backlog { Backlog }
import ./clusters { Clusters }
import ./county { Entry, Position }
import ./detour { Detours, TrialPeriod, first_unskipped, knows_no_miss }
import ./experience { Outcome }
import ./flight { Flight, Policy }
import ./message { Outgoing, Purpose }
import ./report { Report, window }
import ./rotation
import ./timing { Tick }

pub type Sender {
  pub readonly policy: Policy,
  pub readonly id: Size,
  pub readonly backlog: Backlog,
  flights: List<Flight> = [],
  // How many first sends and resends it has made.
  pub readonly copies_sent: Size = 0,
}
  claim @backlog.tally.clusters == @policy.clusters
  claim every method { @id == old @id and @policy.clusters == old @policy.clusters }
  claim every method { @policy.patience == old @policy.patience }

  // The entries in flight are the first that it keeps, up to one window of them.
  claim @flights.size <= window and @launched() <= @backlog.committed()
  claim every at, flight in @flights { flight.position == @backlog.discarded + at }

  // No entry is launched twice.
  claim every method { @launched() >= old @launched() }

  // Nothing but a report confirms or discards an entry.
  claim every method except [hear, discard_delivered] {
    @backlog.tally == old @backlog.tally and @backlog.discarded == old @backlog.discarded
  }

  // Nor does anything else count as a complaint, or begin another attempt.
  claim every method except [hear, discard_delivered, take_complaints] {
    every at, flight in @flights {
      if (old @flights).get(at) is some(before) {
        identical(flight, before)
      } else {
        not flight.is_missed() and flight.complainers.is_empty()
      }
    }
  }

  // It learns of an entry once that's discarded, and weighs none within a window of the next
  // launch.
  claim @outcomes().all(outcome => outcome.position < @backlog.discarded)
  claim if @policy.detours is some(detours) {
    detours.experience.has_weighed_only_before(@launched())
  }

  claim if @policy.detours is some(detours) { detours.clusters == @policy.clusters }
  claim every method { @policy.detours?.period == (old @policy.detours)?.period }

  // Nothing but a report makes an entry missed.
  claim every method except [hear, discard_delivered] { @outcomes() == (old self).outcomes() }

pub fn Sender.new(
  clusters: Clusters,
  patience: Int,
  id: Size,
  trial_period: TrialPeriod? = none,
) -> Sender {
  require id < clusters.senders
  claim result.id == id and result.backlog.tally.clusters == clusters
  claim result.policy.patience == patience
  claim result.backlog.committed() == 0
  claim result.backlog.tally.confirmed.all(progress => progress == 0)
  claim result.policy.detours?.period == trial_period
  claim every position: Position { not result.has_missed(position) }

  detours = trial_period.map(period => Detours.new(clusters, period))
  Sender { policy: Policy { clusters, patience, detours }, id, backlog: Backlog.new(clusters) }
}

spec fn Sender.flight_at(self, position: Position) -> Flight? {
  @flights.get(position - @backlog.discarded)
}

spec fn Sender.outcomes(self) -> [Outcome] {
  detours = @policy.detours else return []
  detours.experience.history
}

spec fn Sender.has_missed(self, position: Position) -> Bool {
  (@flight_at(position) is some(flight) and flight.is_missed())
    or any outcome in @outcomes() { outcome.position == position and outcome.is_missed }
}

// How many entries are in flight or discarded.
fn Sender.launched(self) -> Int { @backlog.discarded + @flights.size }

pub fn Sender.commit(edit self, entry: Entry) {
  // The entry is kept, after those that were kept already.
  claim @backlog.committed() == entry.position + 1 and @backlog.get(entry.position) == entry
  claim every position in 0..entry.position {
    @backlog.get(position) == (old @backlog).get(position)
  }

  claim identical(@policy.detours, old @policy.detours)

  @backlog.add(entry)
}

// Puts as many entries in flight as the window allows, and sends this sender's part of them.
pub fn Sender.tick(edit self, now: Tick) -> List<Outgoing> {
  claim identical(@backlog, old @backlog)
  claim every sent in result {
    sent.message is :entry(entry, :first) and @backlog.get(entry.position) == entry
  }

  // The window is filled, and each entry that's launched is sent once, by the sender whose turn it
  // is.
  claim @launched() == min(@backlog.committed(), @backlog.discarded + window)
  claim every flight in @flights[old @flights.size..] { flight.began == now }
  claim result == @flights[old @flights.size..].flat_map(
    flight => (old self).duty(flight.position, flight.attempt, :first)
  )

  // Its turns are the usual ones until it has learned of a miss.
  claim if knows_no_miss(old @policy.detours) {
    every flight in @flights[old @flights.size..] { flight.attempt == 0 }
  }

  // Each entry is routed by all the outcomes that are at least a window before it.
  claim before Flight.new(policy, position, _) {
    policy.detours?.period == (old @policy.detours)?.period
      and if policy.detours is some(rules) {
        rules.experience.history == (old self).outcomes()
          and rules.experience.has_weighed_exactly_before(position)
      }
  }

  // Nothing is weighed ahead of a launch that's yet to come.
  claim if (old @policy.detours, @policy.detours) is (some(before), some(after)) {
    if @launched() == old @launched() {
      after.experience.weighed() == before.experience.weighed()
    } else {
      after.experience.has_weighed_exactly_before(@launched() - 1)
    }
  }

  var outgoing = List<Outgoing>()
  end = min(@backlog.committed(), @backlog.discarded + window)
  for position in @launched()..end {
    invariant outgoing == @flights[old @flights.size..].flat_map(
      earlier => (old self).duty(earlier.position, earlier.attempt, :first)
    )

    if edit @policy.detours is some(detours) { detours.experience.weigh_before(position) }
    flight = Flight.new(@policy, position, now)
    if @own_turn(flight) is some(send) { outgoing.push(send) }
    @flights.push(flight)
  }

  @copies_sent += outgoing.size
  outgoing
}

// Discards what the report makes delivered, and returns the resends that fall to this sender.
pub fn Sender.hear(edit self, receiver: Size, report: Report, now: Tick) -> List<Outgoing> {
  // A report confirms no more than it says, and for nobody but its author.
  claim every other, before in old @backlog.tally.confirmed {
    @backlog.tally.confirmed.get(other)
      == if other == receiver { max(before, report.progress) } else { before }
  }

  // What it still keeps is unchanged, and it sends nothing else.
  claim every position: Position {
    @backlog.get(position) is none or @backlog.get(position) == (old @backlog).get(position)
  }

  claim every sent in result {
    sent.message is :entry(entry, :resend) and @backlog.get(entry.position) == entry
  }

  // A report is its author's complaint about each entry that it lacks, and about no other.
  claim every flight in @flights {
    (old self).flight_at(flight.position) is some(before)
      and if report.lacks(flight.position) {
        flight.follows_complaint(before, @policy, receiver, now)
      } else {
        identical(flight, before)
      }
  }

  // It resends just the entries for which this report completes a quorum of complaints, each once,
  // and only in its turn.
  claim result == (old @flights).last_items(@flights.size)
    .flat_map(flight => @resend(flight, receiver, report, now))

  // Whoever the liars are, nothing is resent unless an honest receiver has reported it overdue.
  claim every liars: List<Size> {
    if liars.size <= @policy.clusters.max_liars {
      every sent in result {
        sent.message is :entry(entry, _)
          and report.lacks(entry.position)
          and (old self).flight_at(entry.position) is some(flight)
          and flight.has_honest_witness(receiver, liars)
      }
    }
  }

  // Nor does any entry become missed, so false reports alone never make it avoid a link.
  claim every liars: List<Size>, position: Position {
    if liars.size <= @policy.clusters.max_liars
        and @has_missed(position)
        and not (old self).has_missed(position) {
      report.lacks(position)
        and (old self).flight_at(position) is some(flight)
        and flight.is_overdue(@policy, now)
        and flight.has_honest_witness(receiver, liars)
    }
  }

  // It learns how the entries that it discards from flight had fared, and nothing else.
  claim if @policy.detours is not none {
    @outcomes()
      == (old self).outcomes() + (old @flights)[..old @flights.size - @flights.size].map(
        flight => flight.outcome(@policy.clusters)
      )
  }

  // None of them is weighed yet, so it avoids the links that it did.
  claim if (old @policy.detours, @policy.detours) is (some(before), some(after)) {
    after.experience.weighed() == before.experience.weighed()
  }

  @discard_delivered(receiver, report.progress)
  @take_complaints(receiver, report, now)
}

// Records a receiver's progress, and ends the flight of each entry that this makes delivered.
fn Sender.discard_delivered(edit self, receiver: Size, progress: Size) {
  first_kept = @backlog.discarded
  @backlog.confirm(receiver, progress)

  // A sender that lags behind its cluster may discard entries that it never launched.
  landed = min(@backlog.discarded - first_kept, @flights.size)
  @policy.learn_from(@flights[..landed])
  @flights.remove_range(0, landed)
}

// Takes each gap in the report as a complaint, and returns the resends that fall to this sender.
fn Sender.take_complaints(edit self, receiver: Size, report: Report, now: Tick) -> List<Outgoing> {
  spec remaining = @flights
  spec settled = self
  var outgoing = List<Outgoing>()
  for at in 0..@flights.size {
    // A complaint changes only its own flight, so each is judged as it was before this report.
    invariant every later in at..@flights.size { identical(@flights[later], remaining[later]) }
    invariant outgoing
      == remaining[..at].flat_map(flight => settled.resend(flight, receiver, report, now))

    if not report.lacks(@flights[at].position) { continue }
    is_missed = @flights[at].complain(@policy, receiver, now)
    if is_missed and @own_turn(@flights[at]) is some(resend) { outgoing.push(resend) }
  }

  @copies_sent += outgoing.size
  outgoing
}

spec fn Sender.resend(
  self,
  flight: Flight,
  receiver: Size,
  report: Report,
  now: Tick,
) -> [Outgoing] {
  is_missed = report.lacks(flight.position) and flight.reaches_quorum(@policy, receiver, now)
  if is_missed
      and Size.of(first_unskipped(@policy.detours, flight.position, flight.attempt + 1))
        is some(next) {
    @duty(flight.position, next, :resend)
  } else {
    []
  }
}

// What this sender has to send for an attempt: one copy if it's its turn, and otherwise nothing.
spec fn Sender.duty(self, position: Position, attempt: Size, purpose: Purpose) -> [Outgoing] {
  route = rotation.route(@policy.clusters, position, attempt)
  if route.sender != @id { return [] }

  entry = @backlog.get(position) else return []
  [Outgoing { to: :receiver(route.receiver), message: :entry(entry, purpose) }]
}

// Returns none if the flight's current attempt is another sender's job.
fn Sender.own_turn(self, flight: Flight) -> Outgoing? {
  route = rotation.route(@policy.clusters, flight.position, flight.attempt)
  if route.sender != @id { return none }

  entry = @backlog.get(flight.position) else panic("a flight ends when its entry is discarded")
  purpose: Purpose = if flight.is_missed() { :resend } else { :first }
  Outgoing { to: :receiver(route.receiver), message: :entry(entry, purpose) }
}
