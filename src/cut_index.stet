// All of a run's cuts. Every message has to be checked against them, so they're filed by node and
// by link, and a question never goes through the whole list.
import ./clusters { Node }
import ./cut { Cut }
import ./outages { Outages }
import ./timing { Tick, last_tick }

// The cuts that name a node first: those of the whole node, and those of each of its links.
data NodeCuts { whole: Outages, links: Map<Node, Outages> }

pub type CutIndex { pub readonly all: List<Cut>, by_node: Map<Node, NodeCuts> }
  // Each cut is filed under its own node or link, and nothing else is.
  claim every node: Node, other: Node?, first: Tick, last: Tick {
    is_filed(@by_node, node, other, first, last) == is_listed(@all, node, other, first, last)
  }

spec fn is_filed(
  by_node: Map<Node, NodeCuts>,
  node: Node,
  other: Node?,
  first: Tick,
  last: Tick,
) -> Bool {
  own = by_node.get(node) else return false
  far = other else return own.whole.have_one_spanning(first, last)
  own.links.get(far) is some(link) and link.have_one_spanning(first, last)
}

spec fn is_listed(cuts: [Cut], node: Node, other: Node?, first: Tick, last: Tick) -> Bool {
  any cut in cuts {
    cut.node == node
      and cut.other == other
      and cut.from <= first
      and not (cut.healed is some(tick) and tick <= last)
  }
}

pub fn CutIndex.new(all: [Cut]) -> CutIndex {
  claim result.all == all

  in_order = all.sorted_by(cut => cut.from)
  var by_node = Map<Node, NodeCuts>()
  for at, cut in in_order {
    invariant every node: Node, other: Node?, first: Tick, last: Tick {
      is_filed(by_node, node, other, first, last)
        == is_listed(in_order[..at], node, other, first, last)
    }

    edit own = by_node.get_or_insert(cut.node, NodeCuts { whole: Outages.new(), links: Map() })
    if cut.other is some(other) {
      own.links.get_or_insert(other, Outages.new()).add(cut.from, cut.healed)
    } else {
      own.whole.add(cut.from, cut.healed)
    }
  }

  CutIndex { all: copy all, by_node }
}

pub fn CutIndex.blocks(self, a: Node, b: Node, now: Tick) -> Bool {
  claim result == @all.any(cut => cut.blocks(a, b, now))

  // A cut that blocks the link is filed in one of these four places.
  prove is_filed(@by_node, a, none, now, now) == is_listed(@all, a, none, now, now)
  prove is_filed(@by_node, b, none, now, now) == is_listed(@all, b, none, now, now)
  prove is_filed(@by_node, a, b, now, now) == is_listed(@all, a, b, now, now)
  prove is_filed(@by_node, b, a, now, now) == is_listed(@all, b, a, now, now)
  @blocks_from_end(a, b, now) or @blocks_from_end(b, a, now)
}

// True if a cut that names `node` first blocks its link to `other`. That's either a cut of the
// whole node, or one of just that link.
fn CutIndex.blocks_from_end(self, node: Node, other: Node, now: Tick) -> Bool {
  own = @by_node.get(node) else return false
  own.whole.span(now, now) or (own.links.get(other) is some(link) and link.span(now, now))
}

pub fn CutIndex.has_isolated_for_good(self, node: Node, now: Tick) -> Bool {
  claim result == @all.any(cut => cut.has_isolated_for_good(node, now))

  // Only a cut that never heals lasts through the last tick.
  prove is_filed(@by_node, node, none, now, last_tick)
    == is_listed(@all, node, none, now, last_tick)
  @by_node.get(node) is some(own) and own.whole.span(now, last_tick)
}
