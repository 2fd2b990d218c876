// Records when each receiver applied each entry. Which receivers are counted isn't known until a
// run has ended, so nothing is measured before then.
import ./county { Position }
import ./replica { Replica }
import ./scenario { Scenario }
import ./timing { Tick }

// By receiver, and then by position.
pub type Timeline { pub readonly applied_at: List<List<Tick>> }

// True if it has just the entries that each of these receivers has applied.
pub spec fn Timeline.matches(self, replicas: [Replica]) -> Bool {
  @applied_at.size == replicas.size
    and every id, replica in replicas { @applied_at[id].size == replica.applied.size }
}

pub fn Timeline.new(receivers: Size) -> Timeline {
  Timeline { applied_at: List.filled(receivers, List<Tick>()) }
}

// Notes that the receiver has now applied this many entries in all.
pub fn Timeline.record(edit self, id: Size, applied: Size, now: Tick) {
  // Entries that are new get this tick, and the others keep theirs.
  claim every position, tick in @applied_at[id] {
    tick == ((old @applied_at)[id].get(position) else now)
  }

  claim every other, ticks in old @applied_at { other == id or @applied_at[other] == ticks }

  @applied_at[id].grow_to(applied, now)
}

// Returns the delay of each entry that's applied everywhere, in the stream's order. It counts the
// receivers that were counted when this protocol's run `ended`.
pub fn Timeline.delays(self, scenario: Scenario, ended: Tick) -> List<Int> {
  // An entry is applied everywhere exactly when every counted receiver has applied it.
  claim every position: Position {
    (position < result.size)
      == (position < scenario.entries and every id, ticks in @applied_at {
        if scenario.is_counted(:receiver(id), ended) { position < ticks.size }
      })
  }

  // No counted receiver applied it later than its delay says, and one of them applied it just then.
  claim every position, delay in result {
    every id, ticks in @applied_at {
      if scenario.is_counted(:receiver(id), ended) {
        ticks[position] <= scenario.commit_time(position) + delay
      }
    }
  }

  claim every position, delay in result {
    delay == 0 or any id, ticks in @applied_at {
      scenario.is_counted(:receiver(id), ended)
        and ticks[position] == scenario.commit_time(position) + delay
    }
  }

  var delays = List.filled(scenario.entries, 0)
  for id, ticks in @applied_at {
    if not scenario.is_counted(:receiver(id), ended) { continue }

    delays.truncate(ticks.size)
    for position, edit delay in delays {
      delay = max(delay, ticks[position] - scenario.commit_time(position))
    }
  }

  delays
}
