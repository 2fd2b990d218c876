// How many ticks a message takes, if it arrives at all.

pub type Delay = Int where 1 <= it <= 1000

// Both ends are included.
pub data Latency { fastest: Delay, slowest: Delay } where fastest <= slowest

pub fn Latency.spread(self) -> Int { @slowest - @fastest }

// Between the clusters, unless a run asks for another.
pub const usual_latency = Latency { fastest: 3, slowest: 6 }

// Inside a cluster, however far away the other one is.
pub const peer_latency = Latency { fastest: 1, slowest: 2 }
