test "a latency reads back as it was printed" (latency: Latency) {
  expect Latency.read("{latency}") == latency
}

test "one number stands for both ends" {
  ticks = each(1, 5, 1000)
  expect Latency.read("{ticks}") == Latency { fastest: ticks, slowest: ticks }
}

expect Latency.read("1..1000") == Latency { fastest: 1, slowest: 1000 }
expect Latency.read(each("0", "0..4", "6..3", "1001", "5..1001", "99999999999999999999")) is none
expect Latency.read(each("", "..", "5..", "..5", "1...5", "1..2..3", "-3", "2.5", "3 ..6")) is none
