// One receiver's copy of the state's register. Entries may come in any order, and any number of
// times.
import ./address { Address, Resident }
import ./county { Entry, Position }

pub type Arrival = new | repeated | forged

pub type Replica {
  pub readonly applied: List<Entry>,
  pub readonly addresses: Map<Resident, Address>,
  // Entries that came before one that precedes them.
  waiting: Map<Position, Entry>,
}
  // What's applied is the county's stream from its start, with nothing skipped or repeated.
  claim every position, entry in @applied { entry.position == position and entry.is_genuine() }
  claim every position, entry in @waiting { entry.position == position and entry.is_genuine() }

  // No entry is left waiting once its turn has come.
  claim every position, _ in @waiting { position > @applied.size }

  // Nobody is registered at an address that a later applied entry moved them from.
  claim every resident: Resident {
    @addresses.get(resident) == latest_address(@applied, resident)
  }

spec fn latest_address(entries: [Entry], resident: Resident) -> Address? {
  last = try entries.last()
  if last.change.resident == resident { return last.change.address }
  latest_address(entries[..entries.size - 1], resident)
}

pub fn Replica.new() -> Replica {
  claim result.applied.is_empty()
  claim every position: Position { not result.has(position) }

  Replica { applied: [], addresses: Map(), waiting: Map() }
}

pub fn Replica.get(self, position: Position) -> Entry? {
  @applied.get(position) else @waiting.get(position)
}

pub fn Replica.has(self, position: Position) -> Bool { @get(position) is not none }

// Keeps a new, genuine entry, and applies every entry that's now next in line.
pub fn Replica.accept(edit self, entry: Entry) -> Arrival {
  claim (result == :forged) == not entry.is_genuine()
  claim (result == :new) == (entry.is_genuine() and not (old self).has(entry.position))
  claim if result == :new {
    @has(entry.position) and not @has(@applied.size)
  } else {
    identical(self, old self)
  }

  // It gains this entry if it's new, and is otherwise holding just what it held.
  claim every position: Position {
    @get(position)
      == if result == :new and position == entry.position {
        entry
      } else {
        (old self).get(position)
      }
  }

  // What was applied stays applied.
  claim @applied.size >= old @applied.size
  claim every position, earlier in old @applied { @applied.get(position) == earlier }

  if not entry.is_genuine() { return :forged }
  if @has(entry.position) { return :repeated }

  @waiting[entry.position] = entry
  while @waiting.swap_remove(@applied.size) is some(next) {
    invariant every position: Position {
      (@applied.get(position) else @waiting.get(position))
        == if position == entry.position { entry } else { (old self).get(position) }
    }

    invariant every position, _ in @waiting { position >= @applied.size }

    @addresses[next.change.resident] = next.change.address
    @applied.push(next)
  }

  :new
}
