// Records when each receiver applied each entry. Which receivers are counted isn't known until a
// run has ended, so nothing is measured before then.
import ./scenario { Scenario }
import ./timing { Tick }

// By receiver, and then by position.
pub type Timeline { pub readonly applied_at: List<List<Tick>> }

pub fn Timeline.new(receivers: Size) -> Timeline {
  Timeline { applied_at: List.filled(receivers, List<Tick>()) }
}

// Notes that the receiver has now applied this many entries in all.
pub fn Timeline.record(edit self, id: Size, applied: Size, now: Tick) {
  @applied_at[id].grow_to(applied, now)
}

// Returns the delay of each entry that's applied everywhere, in the stream's order. It counts the
// receivers that were counted when this protocol's run `ended`.
pub fn Timeline.delays(self, scenario: Scenario, ended: Tick) -> List<Int> {
  var delays = List.filled(scenario.entries, 0)
  for id, ticks in @applied_at {
    if not scenario.waits_for(:receiver(id), ended) { continue }

    delays.truncate(ticks.size)
    for position, edit delay in delays {
      delay = max(delay, ticks[position] - scenario.commit_time(position))
    }
  }

  delays
}
