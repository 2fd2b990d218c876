// Who sends each entry to whom. Every sender works this out alone, and gets the same answer.
import ./clusters { Clusters }
import ./county { Position }

pub data Route { sender: Size, receiver: Size }

// Attempt 0 is an entry's first sending. The senders take the entries in turn, and each moves on to
// the next receiver every time. A resend moves on to the next sender and the next receiver. After
// each lap of the senders the receivers shift by one, so that every pair is tried in the end.
pub fn route(clusters: Clusters, position: Position, attempt: Size) -> Route {
  claim result.sender < clusters.senders and result.receiver < clusters.receivers

  steps = receiver_steps(clusters, position) + receiver_steps(clusters, attempt)
  Route { sender: (position + attempt) % clusters.senders, receiver: steps % clusters.receivers }
}

// One step for each whole lap of the senders, and one for each turn in the current lap.
fn receiver_steps(clusters: Clusters, turns: Size) -> Int {
  turns / clusters.senders + turns % clusters.senders
}
