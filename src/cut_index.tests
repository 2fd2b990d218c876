import ./drawn { DrawnLink }
import ./samples { cuts }

type Early = Int where 0 <= it <= 9

test "the answers are those of the plain list, in any order and with any overlap" (
  drawn: List<(DrawnLink, Early, Early?)>,
) {
  list = drawn.map(((link, from, ticks)) => link.cut(2, 2, from, ticks))
  filed = CutIndex.new(list)
  nodes = [0, 1, 2].flat_map(id => [Node.sender(id), Node.receiver(id)])
  claim every now in 0..20, a in nodes, b in nodes {
    filed.blocks(a, b, now) == any cut in list { cut.blocks(a, b, now) }
  }

  claim every now in 0..20, node in nodes {
    filed.has_isolated_for_good(node, now)
      == any cut in list { cut.has_isolated_for_good(node, now) }
  }
}

test "a cut that heals at the last possible tick isn't for good" {
  expect not cuts("r0@0..{last_tick}").has_isolated_for_good(:receiver(0), last_tick)
  expect cuts("r0@{last_tick}..").has_isolated_for_good(:receiver(0), last_tick)
}

test "a node is isolated for good only once that very cut has begun" {
  filed = cuts("r3@1000.. r3@0..1000")
  expect not filed.has_isolated_for_good(:receiver(3), 999)
  expect filed.has_isolated_for_good(:receiver(3), 1000)
}
