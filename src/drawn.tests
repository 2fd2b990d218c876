// Types for the inputs that tests generate. Their ranges are small so that values often coincide.
import ./clusters { Node, Positive }
import ./cut { Cut }

pub type OneOfTwo = Int where 0 <= it <= 1
pub type Few = Int where 0 <= it <= 3
pub type Dozens = Int where 0 <= it <= 40
pub type Thousands = Int where 0 <= it <= 2000

// A link, or all of a node's links. Its nodes may have any numbers.
pub data DrawnLink { node: Node, other: Node? }

// Cuts it for this many ticks, or for good, after mapping its nodes into clusters of these sizes.
pub fn DrawnLink.cut(
  self,
  senders: Positive,
  receivers: Positive,
  from: Size,
  ticks: Size?,
) -> Cut {
  Cut {
    node: member(@node, senders, receivers),
    other: @other.map(other => member(other, senders, receivers)),
    from,
    healed: ticks.map(length => from + length),
  }
}

fn member(node: Node, senders: Positive, receivers: Positive) -> Node {
  match node {
    :sender(id) => :sender(id % senders)
    :receiver(id) => :receiver(id % receivers)
  }
}
