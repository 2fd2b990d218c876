// Who sends each entry to whom. Every sender works this out alone, and gets the same answer.
// A round is one turn of each sender. A lap is one round for each receiver, and tries every link.
import ./clusters { Clusters }
import ./county { Position }

pub data Route { sender: Size, receiver: Size }

// An entry's attempts are numbered from 0, including any that a detour skips. The senders take the
// entries in turn, and each moves on to the next receiver every time. Each further attempt moves on
// to the next sender and the next receiver. After each round the receivers shift by one, so that
// every link is tried in the end.
pub fn route(clusters: Clusters, position: Position, attempt: Size) -> Route {
  claim result.sender < clusters.senders and result.receiver < clusters.receivers

  steps = receiver_steps(clusters, position) + receiver_steps(clusters, attempt)
  Route { sender: (position + attempt) % clusters.senders, receiver: steps % clusters.receivers }
}

// How many of the stream's first entries fall to this sender.
pub spec fn share_of(clusters: Clusters, sender: Size, entries: Size) -> Int {
  range_list(0, entries).count(position => route(clusters, Position(position), 0).sender == sender)
}

// Wherever the stream ends, no sender's part is more than one entry larger than another's.
pub proof fn shares_are_even(clusters: Clusters, one: Size, other: Size, entries: Size) {
  require one < clusters.senders, other < clusters.senders
  claim share_of(clusters, one, entries) <= share_of(clusters, other, entries) + 1

  // Each gets one entry for every whole round, and at most one from the last round.
  exact_share(clusters, one, entries)
  exact_share(clusters, other, entries)
}

proof fn exact_share(clusters: Clusters, sender: Size, entries: Size) {
  require sender < clusters.senders
  claim share_of(clusters, sender, entries)
    == entries / clusters.senders + Int(sender < entries % clusters.senders)

  if entries > 0 { exact_share(clusters, sender, entries - 1) }
}

// Each lap of an entry's attempts tries every link. So a lap that has no skips misses none.
pub proof fn every_link_is_tried(clusters: Clusters, position: Position, laps: Size, link: Route) {
  spec lap = clusters.senders * clusters.receivers

  require link.sender < clusters.senders, link.receiver < clusters.receivers
  require (laps + 1) * clusters.senders * clusters.receivers <= Size.largest()

  claim any attempt in laps * lap..(laps + 1) * lap {
    route(clusters, position, Size(attempt)) == link
  }

  // The turn within a round picks the sender, and then the round picks the receiver.
  turn = (link.sender - position).floor_mod(clusters.senders)
  round = (link.receiver - receiver_steps(clusters, position) - turn).floor_mod(clusters.receivers)
  attempt = (laps * clusters.receivers + round) * clusters.senders + turn
  prove attempt / clusters.senders == laps * clusters.receivers + round
    and attempt % clusters.senders == turn
  prove route(clusters, position, Size(attempt)).receiver == link.receiver
}

// One step for each whole round, and one for each turn in the current round.
fn receiver_steps(clusters: Clusters, turns: Size) -> Int {
  turns / clusters.senders + turns % clusters.senders
}
