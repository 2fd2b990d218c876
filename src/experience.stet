// What one sender has learned about the links, from the entries that it put in flight.
import ./county { Position }
import ./report { window }
import ./rotation { Route }

// How an entry fared, and the link of its first send.
pub data Outcome { position: Position, link: Route, is_missed: Bool }

pub type Experience {
  // The outcomes that are too recent to count, in stream order.
  pub readonly recent: Deque<Outcome> = Deque(),
  // How many entries in a row each link has missed. A link whose last entry arrived isn't here.
  streaks: Map<Route, Size> = Map(),
}

pub fn Experience.new() -> Experience { Experience {} }

pub fn Experience.note(edit self, outcome: Outcome) { @recent.push_back(outcome) }

// Counts the entries that are at least a window before the one that's about to be put in flight.
// Senders discard an entry at different times, but this way they count it at the same point in the
// stream, and so mostly agree on each entry's link.
pub fn Experience.count_before(edit self, next: Position) {
  while @recent.first() is some(outcome) and outcome.position + window <= next {
    if outcome.is_missed {
      @streaks.get_or_insert(outcome.link, 0) += 1
    } else {
      @streaks.swap_remove(outcome.link)
    }

    @recent.pop_front()
  }
}

pub fn Experience.avoids(self, link: Route) -> Bool {
  @streaks.get(link) is some(misses) and misses >= 2
}

pub fn Experience.avoided(self) -> List<Route> { @streaks.keys().filter(link => @avoids(link)) }
