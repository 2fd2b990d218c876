// All of a run's cuts. Every message has to be checked against them, so they're filed by node and
// by link, and a question never goes through the whole list.
import ./clusters { Node }
import ./cut { Cut }
import ./outages { Outages }
import ./timing { Tick, last_tick }

// The cuts that name a node first: those of the whole node, and those of each of its links.
data NodeCuts { whole: Outages, links: Map<Node, Outages> }

pub type CutIndex { pub readonly all: List<Cut>, by_slot: List<NodeCuts> }

// The nodes are in a list and not a map, so that one with no cuts costs no hashing.
fn slot(node: Node) -> Int {
  match node {
    :sender(id) => 2 * id
    :receiver(id) => 2 * id + 1
  }
}

pub fn CutIndex.new(all: [Cut]) -> CutIndex {
  var by_slot = List<NodeCuts>()
  for cut in all.sorted_by(cut => cut.from) {
    by_slot.grow_to(slot(cut.node) + 1, NodeCuts { whole: Outages.new(), links: Map() })
    edit own = by_slot[slot(cut.node)]
    if cut.other is some(other) {
      own.links.get_or_insert(other, Outages.new()).add(cut.from, cut.healed)
    } else {
      own.whole.add(cut.from, cut.healed)
    }
  }

  CutIndex { all: copy all, by_slot }
}

pub fn CutIndex.blocks(self, a: Node, b: Node, now: Tick) -> Bool {
  @part(a, b, now) or @part(b, a, now)
}

// This only looks at the cuts that name `node` first.
fn CutIndex.part(self, node: Node, other: Node, now: Tick) -> Bool {
  own = @by_slot.get(slot(node)) else return false
  own.whole.span(now, now) or (own.links.get(other) is some(link) and link.span(now, now))
}

pub fn CutIndex.has_isolated_for_good(self, node: Node, now: Tick) -> Bool {
  @by_slot.get(slot(node)) is some(own) and own.whole.span(now, last_tick)
}
