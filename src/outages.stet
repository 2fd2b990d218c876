// When one link, or one whole node, is cut. It answers by a binary search.
import ./timing { Tick, last_tick }

// `until` is the first tick after the outage, and is past `last_tick` if that never comes.
data Outage { from: Tick, until: Int }

// They're in the order that they begin. Each is stretched to last as long as any before it, so the
// latest one that has begun speaks for them all.
pub type Outages { by_start: List<Outage> }
  claim every i in 0..@by_start.size, j in i..@by_start.size {
    @by_start[i].from <= @by_start[j].from and @by_start[i].until <= @by_start[j].until
  }

// True if a single outage has begun by the `first` tick, and hasn't healed by the `last`.
pub spec fn Outages.have_one_spanning(self, first: Tick, last: Tick) -> Bool {
  any outage in @by_start { outage.from <= first and last < outage.until }
}

pub fn Outages.new() -> Outages {
  claim every first: Tick, last: Tick { not result.have_one_spanning(first, last) }

  Outages { by_start: [] }
}

pub fn Outages.add(edit self, from: Tick, healed: Tick?) {
  claim every first: Tick, last: Tick {
    @have_one_spanning(first, last)
      == ((old self).have_one_spanning(first, last)
        or (from <= first and not (healed is some(tick) and tick <= last)))
  }

  var until: Int = healed else last_tick + 1
  if @by_start.last() is some(previous) {
    if from < previous.from { panic("outages are added in the order that they begin") }
    until = max(until, previous.until)
  }

  @by_start.push(Outage { from, until })
}

pub fn Outages.span(self, first: Tick, last: Tick) -> Bool {
  claim result == @have_one_spanning(first, last)

  begun = @by_start.partition_point(outage => outage.from <= first)
  begun > 0 and last < @by_start[begun - 1].until
}
