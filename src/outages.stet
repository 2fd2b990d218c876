// When one link, or one whole node, is cut. It answers by a binary search.
import ./timing { Tick, last_tick }

// `until` is the first tick after the outage, and is past `last_tick` if that never comes.
data Outage { from: Tick, until: Int }

// They're in the order that they begin. Each is stretched to last as long as any before it, so the
// latest one that has begun speaks for them all.
pub type Outages { by_start: List<Outage> = [] }

pub fn Outages.new() -> Outages { Outages {} }

pub fn Outages.add(edit self, from: Tick, healed: Tick?) {
  var until: Int = healed else last_tick + 1
  if @by_start.last() is some(previous) {
    if from < previous.from { panic("outages are added in the order that they begin") }
    until = max(until, previous.until)
  }

  @by_start.push(Outage { from, until })
}

// True if a single outage lasts through all the ticks from `first` to `last`.
pub fn Outages.span(self, first: Tick, last: Tick) -> Bool {
  begun = @by_start.partition_point(outage => outage.from <= first)
  begun > 0 and last < @by_start[begun - 1].until
}
