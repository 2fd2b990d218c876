// The simulated network. It delays, reorders and loses messages, but never alters one or misnames
// its author.
import random { Rng }
import ./clusters { Node }
import ./cut_index { CutIndex }
import ./latency { Latency, peer_latency }
import ./message { Message, Outgoing }
import ./timing { Tick }
import ./traffic { Distance, Traffic }

pub type Percent = Int where 0 <= it <= 100

pub data Envelope { from: Node, to: Node, message: Message }

pub type Network {
  // Between the clusters.
  pub readonly latency: Latency,
  loss: Percent,
  cuts: CutIndex,
  rng: Rng,
  by_arrival: Map<Tick, List<Envelope>>,
  pub readonly traffic: Traffic,
}
  claim every method { @latency == old @latency }

// True if the envelope is on its way.
pub spec fn Network.carries(self, envelope: Envelope) -> Bool {
  any _, due in @by_arrival { due.has(envelope) }
}

pub spec fn Network.due_at(self, tick: Tick) -> [Envelope] {
  due = @by_arrival.get(tick) else return []
  due
}

// True if no message is still waiting for an earlier tick.
pub spec fn Network.is_clear_before(self, tick: Int) -> Bool {
  every earlier: Tick { earlier >= tick or @due_at(earlier).is_empty() }
}

pub fn Network.new(latency: Latency, loss: Percent, take cuts: CutIndex, take rng: Rng) -> Network {
  claim every envelope: Envelope { not result.carries(envelope) }
  claim every tick: Tick { result.due_at(tick).is_empty() }
  claim result.latency == latency

  Network { latency, loss, cuts, rng, by_arrival: Map(), traffic: Traffic.new() }
}

// Returns when the message will arrive, or none if it's lost.
pub fn Network.send(edit self, from: Node, outgoing: Outgoing, now: Tick) -> ignorable Tick? {
  // The message travels unaltered, under its author's name, to nobody but its recipient.
  spec sent = Envelope { from, to: outgoing.to, message: outgoing.message }
  claim every envelope: Envelope {
    @carries(envelope)
      == ((old self).carries(envelope) or (result is not none and envelope == sent))
  }

  // It's due once, at the tick that's returned, and no other message is moved.
  claim every tick: Tick {
    @due_at(tick)
      == if result == tick { (old self).due_at(tick) + [sent] } else { (old self).due_at(tick) }
  }

  // The latency holds in both directions between the clusters, and nowhere else.
  claim if result is some(tick) {
    match (from, outgoing.to) {
      (:sender(_), :receiver(_)) | (:receiver(_), :sender(_)) => {
        @latency.fastest <= tick - now <= @latency.slowest
      }
      else => 1 <= tick - now <= 2
    }
  }

  // Nothing is sent into a tick that has already begun.
  claim if (old self).is_clear_before(now + 1) { @is_clear_before(now + 1) }

  // Apart from `--loss`, a message is lost exactly if a cut blocks its link, whatever the latency.
  claim if @loss == 0 {
    (result is none) == @cuts.all.any(cut => cut.blocks(from, outgoing.to, now))
  }

  Outgoing { to, message } = outgoing
  distance = distance_between(from, to)
  is_lost = @cuts.blocks(from, to, now) or @rng.below(100) < @loss
  @traffic.record(message, distance, is_lost)
  if is_lost { return none }

  delays = if distance is :between_clusters { @latency } else { peer_latency }
  arrival = now + @rng.between(delays.fastest, delays.slowest)
  @by_arrival.get_or_insert(arrival, []).push(Envelope { from, to, message })
  arrival
}

pub fn Network.take_arrivals(edit self, now: Tick) -> List<Envelope> {
  // Nothing arrives, now or later, that wasn't on its way.
  claim every envelope in result { (old self).carries(envelope) }
  claim every envelope: Envelope {
    if @carries(envelope) { (old self).carries(envelope) }
  }

  // Just what's due now arrives, and the rest stays due when it was.
  claim result == (old self).due_at(now) and @due_at(now).is_empty()
  claim every tick: Tick { tick == now or @due_at(tick) == (old self).due_at(tick) }
  claim if (old self).is_clear_before(now) { @is_clear_before(now + 1) }

  @by_arrival.swap_remove(now) else []
}

pub fn Network.is_quiet(self) -> Bool { @by_arrival.is_empty() }

fn distance_between(a: Node, b: Node) -> Distance {
  if (a is :sender(_)) == (b is :sender(_)) { :inside_cluster } else { :between_clusters }
}
