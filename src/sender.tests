import ./samples { four_by_four, stream }

fn sender_with(id: Size, entries: [Entry]) -> Sender {
  var sender = Sender.new(four_by_four, id)
  for entry in entries { sender.commit(entry) }
  sender
}

fn stuck_at(progress: Size) -> Report { Report { progress, gaps: [true; window] } }

fn sent(entry: Entry, purpose: Purpose, receiver: Size) -> Outgoing {
  Outgoing { to: :receiver(receiver), message: :entry(entry, purpose) }
}

test "a sender sends its own part once, to one receiver after another" {
  entries = stream(10)
  var sender = sender_with(1, entries)
  expect sender.tick(0)
    == [sent(entries[1], :first, 1), sent(entries[5], :first, 2), sent(entries[9], :first, 3)]
  expect sender.tick(1).is_empty()
}

test "the window moves on only as entries are delivered" {
  entries = stream(2 * window)
  var sender = sender_with(0, entries)
  expect sender.tick(0).size == window / 4

  _ = sender.hear(0, stuck_at(window), 1)
  expect sender.tick(1).is_empty()

  _ = sender.hear(1, stuck_at(1), 2)
  expect sender.tick(2) == [sent(entries[window], :first, 0)]
}

test "the next sender in line resends a gap that two receivers report, and nothing else" {
  entries = stream(8)
  id = each(0..4)
  var sender = sender_with(id, entries), report = Report { progress: 2, gaps: [false; window] }
  report.gaps[0] = true
  _ = sender.tick(0)

  expect sender.hear(0, report, 50).is_empty()
  resends = sender.hear(1, report, 50)
  expect resends == if id == 3 { [sent(entries[2], :resend, 3)] } else { [] }
}

test "a delivered entry isn't sent, whoever complains" {
  var sender = sender_with(each(0..4), stream(4))
  if each(true, false) { _ = sender.tick(0) }
  for receiver in [0, 1] { _ = sender.hear(receiver, stuck_at(4), 1) }

  expect sender.tick(2).is_empty()
  for receiver in [2, 3] { expect sender.hear(receiver, stuck_at(0), 50).is_empty() }
}
