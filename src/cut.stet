// A broken link, written as `s0-r1`, or all of a node's links, written as `s0`. It lasts for the
// whole run, unless ticks follow it, as in `s0@10..50` or `s0@10..`.
import ./clusters { Node, parse_size }
import ./timing { Tick }

pub data Cut {
  node: Node,
  // None stands for every other node.
  other: Node? = none,
  from: Tick = 0,
  healed: Tick? = none,
}

// These two define what a cut means, for claims and tests. A run asks src/cut_index.stet instead,
// which is proved to give the same answers. A cut works in both directions.
pub spec fn Cut.blocks(self, a: Node, b: Node, now: Tick) -> Bool {
  if now < @from or (@healed is some(tick) and now >= tick) { return false }
  other = @other else return a == @node or b == @node
  (a, b) == (@node, other) or (b, a) == (@node, other)
}

pub spec fn Cut.has_isolated_for_good(self, node: Node, now: Tick) -> Bool {
  @node == node and @other is none and @healed is none and @from <= now
}

pub Cut is Shown {
  fn text(self) -> Text {
    link = if @other is some(other) { "{@node}-{other}" } else { "{@node}" }
    if @healed is some(tick) { return "{link}@{@from}..{tick}" }
    if @from > 0 { "{link}@{@from}.." } else { link }
  }
}

pub Cut is FromText {
  misfit = "must look like s0, s0-r1, r0-r1@10.. or r2@10..50"

  fn read(text: Str) -> Cut? {
    (link, ticks) = text.cut('@')
    (near, far) = link.cut('-')
    var cut = Cut { node: try Node.parse(near) }
    if far is some(name) { cut.other = try Node.parse(name) }
    if ticks is some(range) {
      (from, some(healed)) = range.cut_text("..") else return none
      cut.from = try parse_size(from)
      if not healed.is_empty() { cut.healed = try parse_size(healed) }
    }

    cuts_nothing = cut.other == cut.node or (cut.healed is some(tick) and tick <= cut.from)
    if cuts_nothing { none } else { cut }
  }
}
