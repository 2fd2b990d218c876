import ./samples { stream }

test "committed entries are numbered from 0, and are genuine" {
  entries = stream(3)
  expect entries.map(entry => entry.position) == [0, 1, 2]
  expect entries.all(entry => entry.is_genuine())
}

test "a certificate covers no other change, and no other position" {
  entries = stream(2)
  expect not Entry { ..entries[0], change: entries[1].change }.is_genuine()
  expect not Entry { ..entries[0], position: 1 }.is_genuine()
  expect not Entry { ..entries[0], certificate: entries[1].certificate }.is_genuine()
}
