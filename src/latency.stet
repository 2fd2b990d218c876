// How many ticks a message takes, if it arrives at all. It's written as `3..6`, or `5` for `5..5`.

pub type Delay = Int where 1 <= it <= 1000

// Both ends are included.
pub data Latency { fastest: Delay, slowest: Delay } where fastest <= slowest

pub fn Latency.spread(self) -> Int { @slowest - @fastest }

// Between the clusters, unless a run asks for another.
pub const usual_latency = Latency { fastest: 3, slowest: 6 }

// Inside a cluster, however far away the other one is.
pub const peer_latency = Latency { fastest: 1, slowest: 2 }

pub Latency is Shown {
  fn text(self) -> Text { "{@fastest}..{@slowest}" }
}

pub Latency is FromText {
  misfit = "must look like 5 or 3..6, from 1 to 1000 ticks, with the smaller number first"

  fn read(text: Str) -> Latency? {
    (first, second) = text.cut_text("..")
    fastest = try parse_delay(first)
    slowest = try parse_delay(second else first)
    if fastest <= slowest { Latency { fastest, slowest } } else { none }
  }
}

fn parse_delay(digits: Str) -> Delay? { Delay.of(try digits.parse_digits(10)) }
