// What one sender has learned about the links, from the entries that it put in flight.
import ./county { Position }
import ./report { window }
import ./rotation { Route }

// How an entry fared, and the link of its first send.
pub data Outcome { position: Position, link: Route, is_missed: Bool }

pub type Experience {
  // Every outcome that it was ever told, for the proofs alone.
  pub readonly history: ProofOnly<List<Outcome>> = proof_only([]),
  // The last of those, which are too recent to weigh.
  recent: Deque<Outcome> = Deque(),
  // How many entries in a row each link has missed. A link whose last entry arrived isn't here.
  streaks: Map<Route, Size> = Map(),
}
  claim is_in_stream_order(@history)
  claim @recent.size <= @history.size
  claim every at, outcome in @recent { outcome == @history[@history.size - @recent.size + at] }
  claim every link: Route { (@streaks.get(link) else 0) == streak(@weighed(), link) }

// The outcomes that are old enough to decide which links are avoided.
pub spec fn Experience.weighed(self) -> [Outcome] {
  @history[..max(@history.size - @recent.size, 0)]
}

pub spec fn is_in_stream_order(outcomes: [Outcome]) -> Bool {
  every later in 0..outcomes.size, earlier in 0..later {
    outcomes[earlier].position < outcomes[later].position
  }
}

spec fn streak(outcomes: [Outcome], link: Route) -> Int {
  claim result >= 0
  claim (result >= 1) == were_last_missed(outcomes, link, 1)
  claim (result >= 2) == were_last_missed(outcomes, link, 2)

  last = outcomes.last() else return 0
  before = streak(outcomes[..outcomes.size - 1], link)
  if last.link != link { before } else if last.is_missed { before + 1 } else { 0 }
}

// True if the link has this many outcomes, and that many of its last were all missed.
pub spec fn were_last_missed(outcomes: [Outcome], link: Route, count: Int) -> Bool {
  own = outcomes.filter(outcome => outcome.link == link)
  own.size >= count and every at in own.size - count..own.size { own[at].is_missed }
}

// True if every entry that's weighed is at least a window before this one.
pub spec fn Experience.has_weighed_only_before(self, next: Int) -> Bool {
  every outcome in @weighed() { outcome.position + window <= next }
}

// True if all such entries are weighed, and no others.
pub spec fn Experience.has_weighed_exactly_before(self, next: Int) -> Bool {
  every at, outcome in @history {
    (at < @weighed().size) == (outcome.position + window <= next)
  }
}

pub spec fn Experience.has_no_miss(self) -> Bool {
  every outcome in @history { not outcome.is_missed }
}

pub fn Experience.new() -> Experience {
  claim result.history.is_empty()

  Experience {}
}

pub fn Experience.note(edit self, outcomes: [Outcome]) {
  proved require is_in_stream_order(outcomes)
  proved require every before in @history, outcome in outcomes {
    before.position < outcome.position
  }

  claim @history == old @history + outcomes and @weighed() == (old self).weighed()

  for outcome in outcomes { @recent.push_back(outcome) }
  @history = proof_only(@history + outcomes)
}

// Weighs the entries that are at least a window before the one that's about to be put in flight.
// Senders discard an entry at different times, but this way they weigh it at the same point in the
// stream, and so mostly agree on each entry's link.
pub fn Experience.weigh_before(edit self, next: Position) {
  claim @history == old @history
  claim if (old self).has_weighed_only_before(next) { @has_weighed_exactly_before(next) }

  while @recent.first() is some(outcome) and outcome.position + window <= next {
    if outcome.is_missed {
      @streaks.get_or_insert(outcome.link, 0) += 1
    } else {
      @streaks.swap_remove(outcome.link)
    }

    @recent.pop_front()
  }
}

pub fn Experience.avoids(self, link: Route) -> Bool {
  claim result == were_last_missed(@weighed(), link, 2)

  // No link is blamed for another's losses, or for none.
  claim if result {
    any outcome in @history { outcome.link == link and outcome.is_missed }
  }

  @streaks.get(link) is some(misses) and misses >= 2
}

pub fn Experience.avoided(self) -> List<Route> {
  claim every link: Route { result.has(link) == @avoids(link) }

  @streaks.keys().filter(link => @avoids(link))
}
