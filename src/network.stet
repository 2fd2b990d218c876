// The simulated network. It delays, reorders and loses messages, but never alters one or misnames
// its author.
import random { Rng }
import ./clusters { Node }
import ./cut { Cut }
import ./message { Message, Outgoing }
import ./timing { Distance, Tick }
import ./traffic { Traffic }

pub type Percent = Int where 0 <= it <= 100

pub data Envelope { from: Node, to: Node, message: Message }

pub type Network {
  loss: Percent,
  cuts: List<Cut>,
  rng: Rng,
  by_arrival: Map<Tick, List<Envelope>>,
  pub readonly traffic: Traffic,
}

pub fn Network.new(loss: Percent, cuts: [Cut], take rng: Rng) -> Network {
  Network { loss, cuts: copy cuts, rng, by_arrival: Map(), traffic: Traffic.new() }
}

// Returns when the message will arrive, or none if it's lost.
pub fn Network.send(edit self, from: Node, outgoing: Outgoing, now: Tick) -> ignorable Tick? {
  Outgoing { to, message } = outgoing
  distance = distance_between(from, to)
  is_lost = @cuts.any(cut => cut.blocks(from, to, now)) or @rng.below(100) < @loss
  @traffic.record(message, distance, is_lost)
  if is_lost { return none }

  arrival = now + @rng.between(distance.fastest, distance.slowest)
  @by_arrival.get_or_insert(arrival, []).push(Envelope { from, to, message })
  arrival
}

pub fn Network.take_arrivals(edit self, now: Tick) -> List<Envelope> {
  @by_arrival.swap_remove(now) else []
}

pub fn Network.is_quiet(self) -> Bool { @by_arrival.is_empty() }

fn distance_between(a: Node, b: Node) -> Distance {
  if (a is :sender(_)) == (b is :sender(_)) { :inside_cluster } else { :between_clusters }
}
