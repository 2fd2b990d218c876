// The committed entries that a sender still has to keep. Only this module discards one.
import ./clusters { Clusters }
import ./county { Entry, Position }
import ./tally { Tally, Truth, an_honest_receiver_has_it, could_be_true }

pub type Backlog {
  pub readonly tally: Tally,
  // How many entries are gone from the start of the stream.
  pub readonly discarded: Size,
  kept: Deque<Entry>,
}
  claim @discarded == 0 or @tally.is_delivered(@discarded - 1)
  claim every at, entry in @kept { entry.position == @discarded + at }

// However the liars lie, one honest receiver has applied everything that a sender has discarded.
pub proof fn the_discarded_are_applied(backlog: Backlog, truths: [Truth]) {
  require could_be_true(truths, backlog.tally), backlog.discarded > 0
  claim any truth in truths { not truth.is_lying and truth.applied >= backlog.discarded }

  // Entries are applied in order, so whoever has the last one has them all.
  an_honest_receiver_has_it(backlog.tally, truths, backlog.discarded - 1)
}

pub fn Backlog.new(clusters: Clusters) -> Backlog {
  Backlog { tally: Tally.new(clusters), discarded: 0, kept: Deque() }
}

pub fn Backlog.committed(self) -> Int { @discarded + @kept.size }

pub fn Backlog.get(self, position: Position) -> Entry? {
  claim (result is not none) == (@discarded <= position < @committed())
  claim if result is some(entry) { entry.position == position }

  @kept.get(position - @discarded)
}

pub fn Backlog.add(edit self, entry: Entry) {
  require entry.position == @committed()
  claim @committed() == old @committed() + 1 and @get(entry.position) == entry
  claim @discarded == old @discarded and @tally == old @tally
  claim every position in 0..entry.position { @get(position) == (old self).get(position) }

  @kept.push_back(entry)
}

// Records a receiver's progress, and discards whatever that makes delivered.
pub fn Backlog.confirm(edit self, receiver: Size, progress: Size) {
  require receiver < @tally.clusters.receivers
  claim @committed() == old @committed() and @discarded >= old @discarded
  claim @discarded == @committed() or not @tally.is_delivered(@discarded)

  // The entries that remain are unchanged.
  claim every position: Position {
    position < @discarded or @get(position) == (old self).get(position)
  }

  claim @tally.clusters == old @tally.clusters
  claim every other, before in old @tally.confirmed {
    @tally.confirmed.get(other) == if other == receiver { max(before, progress) } else { before }
  }

  @tally.record(receiver, progress)
  while not @kept.is_empty() and @tally.is_delivered(@discarded) {
    @kept.pop_front()
    @discarded += 1
  }
}
