import ./samples { four_by_four, stream, usual_patience }

fn sender_with(id: Size, entries: [Entry], trial_period: TrialPeriod? = none) -> Sender {
  var sender = Sender.new(four_by_four, usual_patience, id, trial_period)
  for entry in entries { sender.commit(entry) }
  sender
}

fn stuck_at(progress: Size) -> Report { Report { progress, gaps: [true; window] } }

fn sent(entry: Entry, purpose: Purpose, receiver: Size) -> Outgoing {
  Outgoing { to: :receiver(receiver), message: :entry(entry, purpose) }
}

test "a sender sends its own part once, to one receiver after another" {
  entries = stream(10)
  var sender = sender_with(1, entries)
  expect sender.tick(0)
    == [sent(entries[1], :first, 1), sent(entries[5], :first, 2), sent(entries[9], :first, 3)]
  expect sender.tick(1).is_empty()
}

test "the window moves on only as entries are delivered" {
  entries = stream(2 * window)
  var sender = sender_with(0, entries)
  expect sender.tick(0).size == window / 4

  _ = sender.hear(0, stuck_at(window), 1)
  expect sender.tick(1).is_empty()

  _ = sender.hear(1, stuck_at(1), 2)
  expect sender.tick(2) == [sent(entries[window], :first, 0)]
}

test "the next sender in line resends a gap that two receivers report, and nothing else" {
  entries = stream(8)
  id = each(0..4)
  var sender = sender_with(id, entries), report = Report { progress: 2, gaps: [false; window] }
  report.gaps[0] = true
  _ = sender.tick(0)

  expect sender.hear(0, report, 50).is_empty()
  resends = sender.hear(1, report, 50)
  expect resends == if id == 3 { [sent(entries[2], :resend, 3)] } else { [] }
}

test "a delivered entry isn't sent, whoever complains" {
  var sender = sender_with(each(0..4), stream(4))
  if each(true, false) { _ = sender.tick(0) }
  for receiver in [0, 1] { _ = sender.hear(receiver, stuck_at(4), 1) }

  expect sender.tick(2).is_empty()
  for receiver in [2, 3] { expect sender.hear(receiver, stuck_at(0), 50).is_empty() }
}

// Has two receivers confirm this many entries.
fn Sender.settle(edit self, progress: Size, now: Tick) {
  for receiver in [0, 1] {
    _ = @hear(receiver, Report { progress, gaps: [false; window] }, now)
  }
}

// Has these receivers report that they lack these entries, and returns the resends.
fn Sender.miss(edit self, receivers: [Size], positions: [Position], now: Tick) -> List<Outgoing> {
  var report = Report { progress: @backlog.discarded, gaps: [false; window] }
  for position in positions { report.gaps[position - report.progress] = true }
  receivers.flat_map(receiver => @hear(receiver, report, now))
}

fn Sender.avoided(self) -> List<rotation.Route> {
  (@policy.detours else panic("the test's sender learns")).experience.avoided()
}

// A sender with one window in flight, which takes detours.
fn learner(id: Size, entries: [Entry]) -> Sender {
  var sender = sender_with(id, entries, trial_period: 1000)
  _ = sender.tick(0)
  sender
}

const s0_r0 = rotation.Route { sender: 0, receiver: 0 }

test "a sender that has seen a link miss twice makes the next attempt the first send" {
  entries = stream(window + 17)
  id = each(0..4)
  var sender = learner(id, entries)
  _ = sender.miss([0, 1], [0, 16], 50)

  // Entry 16 isn't weighed until entry 272 is put in flight, so entry 256 still goes by s0-r0.
  sender.settle(16, 51)
  expect sender.tick(51).has(sent(entries[256], :first, 0)) == (id == 0)
  sender.settle(17, 52)
  expect sender.avoided().is_empty()

  expect sender.tick(52) == if id == 1 { [sent(entries[272], :first, 1)] } else { [] }
  expect sender.avoided() == [s0_r0]
  expect sender.miss([0, 1], [272], 52 + 21).is_empty()
  expect sender.miss([0, 1], [272], 52 + 22)
    == if id == 2 { [sent(entries[272], :resend, 2)] } else { [] }
}

test "a miss is weighed only for the first send's link, and a resend skips what's avoided by then" {
  // Entry 19 tries s3-r3, s0-r0 and then s1-r1.
  entries = stream(window + 17)
  var sender = learner(1, entries)
  for now in [50, 100, 150] { _ = sender.miss([0, 1], [3], now) }
  _ = sender.miss([0, 1], [0, 16], 150)
  sender.settle(17, 151)
  _ = sender.tick(151)
  expect sender.avoided() == [s0_r0]
  expect sender.miss([0, 1], [19], 152) == [sent(entries[19], :resend, 1)]
}

test "one receiver's complaints teach a sender nothing" {
  var sender = learner(0, stream(2 * window))
  for now in 50..60 { _ = sender.miss([3], List.filled_by(window, n => n), now) }
  sender.settle(window, 60)
  _ = sender.tick(60)
  expect sender.avoided().is_empty()
}

test "entries that a lagging sender never put in flight aren't weighed" {
  var sender = learner(0, stream(4 * window))
  _ = sender.miss([0, 1], [window - 32, window - 16], 50)
  sender.settle(3 * window, 51)
  _ = sender.tick(51)
  expect sender.avoided() == [s0_r0]
}
