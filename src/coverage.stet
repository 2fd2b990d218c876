// Measures how much of the stream has been applied by every receiver that a run waits for, and how
// long after its commit each entry got that far.
import ./scenario { Scenario }
import ./timing { Tick }

pub data Coverage { entries: Size = 0, total_delay: Int = 0, worst_delay: Int = 0 }

// `progress` has the number of entries that each receiver has applied. The receivers that count are
// those that a run waits for at `judged_at`.
pub fn Coverage.observe(
  edit self,
  scenario: Scenario,
  progress: [Size],
  now: Tick,
  judged_at: Tick,
) {
  claim every id, applied in progress {
    if scenario.waits_for(:receiver(id), judged_at) { @entries <= applied }
  }

  var least = scenario.entries
  for id, applied in progress {
    if scenario.waits_for(:receiver(id), judged_at) { least = min(least, applied) }
  }

  for position in @entries..least {
    delay = now - scenario.commit_time(position)
    @total_delay += delay
    @worst_delay = max(@worst_delay, delay)
  }

  @entries = least
}
