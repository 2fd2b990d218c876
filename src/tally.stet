// Decides what has been delivered, from the progress that receivers report.
import ./clusters { Clusters }
import ./county { Position }

pub type Tally {
  pub readonly clusters: Clusters,
  // For each receiver, the most entries that it has ever said that it applied.
  pub readonly confirmed: List<Size>,
}
  claim @confirmed.size == @clusters.receivers

pub fn Tally.new(clusters: Clusters) -> Tally {
  claim result.clusters == clusters and result.confirmed.all(progress => progress == 0)

  Tally { clusters, confirmed: List.filled(clusters.receivers, 0) }
}

// Reports can overtake each other, so a lower one takes nothing back.
pub fn Tally.record(edit self, receiver: Size, progress: Size) {
  require receiver < @clusters.receivers
  claim @clusters == old @clusters

  // A receiver speaks only for itself.
  claim @confirmed
    == (old @confirmed).with_item_at(receiver, max((old @confirmed)[receiver], progress))

  @confirmed[receiver] = max(@confirmed[receiver], progress)
}

pub fn Tally.is_delivered(self, position: Position) -> Bool {
  claim result == (@confirmed.count(progress => progress > position) > @clusters.max_liars)

  @confirmed.count(progress => progress > position) >= @clusters.quorum()
}

// What a sender can't see about a receiver.
pub data Truth { is_lying: Bool, applied: Size }

// True if the liars are few enough, and no honest receiver has confirmed more than it applied. It
// puts no limit on what the liars have said.
pub spec fn could_be_true(truths: [Truth], tally: Tally) -> Bool {
  truths.size == tally.confirmed.size
    and truths.count(truth => truth.is_lying) <= tally.clusters.max_liars
    and every receiver, truth in truths {
      truth.is_lying or tally.confirmed[receiver] <= truth.applied
    }
}

// A delivered entry has more confirmations than there are liars, so one of them is true.
pub proof fn an_honest_receiver_has_it(tally: Tally, truths: [Truth], position: Position) {
  require could_be_true(truths, tally), tally.is_delivered(position)
  claim any truth in truths { not truth.is_lying and truth.applied > position }
}
