import ./samples { parse_cut }

test "a cut prints as it was written" {
  text = each("s0", "r12", "s0-r1", "r0-r1@10..", "r2@0..50")
  expect "{parse_cut(text)}" == text
}

test "what isn't a cut is refused" {
  text = each("", "s", "x1", "s-1", "s0-", "s0-s0", "s0@", "s0@5", "s0@..5", "s0@5..5", "s0@1..x")
  expect Cut.read(text) is none
}

test "a link is cut in both directions, from its first tick until it heals" {
  cut = parse_cut("s0-r1@10..20")
  claim every now in 0..30 {
    cut.blocks(:sender(0), :receiver(1), now) == (10 <= now < 20)
  }

  claim every now in 0..30 {
    cut.blocks(:receiver(1), :sender(0), now) == (10 <= now < 20)
  }

  claim every now in 0..30 { not cut.blocks(:sender(0), :receiver(0), now) }
  claim every now in 0..30 { not cut.blocks(:receiver(0), :receiver(1), now) }
}

test "a node that's cut off loses all of its links, and no others" {
  cut = parse_cut("r1")
  claim cut.blocks(:sender(3), :receiver(1), 0) and cut.blocks(:receiver(1), :receiver(2), 99)
  claim not cut.blocks(:sender(1), :receiver(2), 0)
}
