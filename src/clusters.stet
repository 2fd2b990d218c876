// What every node knows about the two clusters before the stream begins.

// Any Size but 0. The bound is `Size.largest()`, written as a number because the command line's
// help and errors can only describe a plain range.
pub type Positive = Int where 1 <= it <= 1 << 56

pub data Clusters {
  senders: Positive,
  receivers: Positive,
  // How many receivers could be lying. Nobody knows which, or whether any really are.
  max_liars: Positive,
} where can_outvote(receivers, max_liars)

// The honest receivers have to make a quorum by themselves, since the liars may say nothing.
pub fn can_outvote(receivers: Size, max_liars: Size) -> Bool { receivers - max_liars > max_liars }

// Any group of receivers this large has an honest one in it.
pub fn Clusters.quorum(self) -> Int { @max_liars + 1 }

// How many links join a sender to a receiver. The rotation takes this many turns to try them all.
pub fn Clusters.lap(self) -> i128 { i128(@senders) * @receivers }

pub type Node = sender(Size) | receiver(Size)

pub Node is Shown {
  fn text(self) -> Text {
    match self {
      :sender(id) => "s{id}"
      :receiver(id) => "r{id}"
    }
  }
}

pub fn Node.parse(text: Str) -> Node? {
  if text.strip_prefix("s") is some(digits) { return :sender(try parse_size(digits)) }
  :receiver(try parse_size(try text.strip_prefix("r")))
}

pub fn parse_size(digits: Str) -> Size? { Size.of(try digits.parse_digits(10)) }

pub fn Clusters.has(self, node: Node) -> Bool {
  match node {
    :sender(id) => id < @senders
    :receiver(id) => id < @receivers
  }
}
