import ./message { Purpose }
import ./samples { four_by_four, stream }

test "an entry from a sender is shared with every other receiver, once" {
  entry = stream(1)[0]
  var receiver = Receiver.new(four_by_four, 2)
  shared = receiver.hear(:sender(0), :entry(entry, :first))
  expect shared.map(outgoing => outgoing.to) == [:receiver(3), :receiver(0), :receiver(1)]
  expect shared.all(outgoing => outgoing.message == :entry(entry, :share))

  expect receiver.hear(:sender(1), :entry(entry, :resend)).is_empty()
  expect receiver.replica.applied == [entry]
}

test "an entry from a peer is applied but not passed on, whatever the peer calls it" {
  entry = stream(1)[0]
  var receiver = Receiver.new(four_by_four, 2)
  expect receiver.hear(:receiver(0), :entry(entry, each(Purpose.all))).is_empty()
  expect receiver.replica.applied == [entry]
}

test "a forgery is neither applied nor shared" {
  entries = stream(2)
  var receiver = Receiver.new(four_by_four, 2)
  forgery = Entry { ..entries[0], change: entries[1].change }
  expect receiver.hear(:sender(0), :entry(forgery, :first)).is_empty()
  expect receiver.replica.applied.is_empty() and receiver.forgeries_refused == 1
}

test "reports go to each sender in turn" {
  var receiver = Receiver.new(four_by_four, 2)
  _ = receiver.hear(:sender(0), :entry(stream(1)[0], :first))
  for now, sender in [2, 3, 0, 1, 2] {
    outgoing = receiver.tick(now)[0]
    expect outgoing.to == :sender(sender)
    expect outgoing.message is :report(Report { progress: 1, .. })
  }
}

test "each round of repairs asks the next peer" {
  var receiver = Receiver.new(four_by_four, 2), asked = List<Node>()
  for now in 0..4 * repair_interval {
    asked += receiver.tick(now).map(outgoing => outgoing.to).filter(to => to is :receiver(_))
  }

  expect asked == [:receiver(3), :receiver(0), :receiver(1), :receiver(3)]
}

test "a peer's gaps are filled, even with entries that still wait, once a share is overdue" {
  entries = stream(4)
  var receiver = Receiver.new(four_by_four, 2)
  for position in [0, 1, 3] {
    _ = receiver.hear(:sender(0), :entry(entries[position], :first))
  }

  request = Message.report(Report { progress: 1, gaps: [true; window] })
  _ = receiver.tick(0)
  expect receiver.hear(:receiver(0), request).is_empty()

  _ = receiver.tick(repair_interval)
  expect receiver.hear(:receiver(0), request)
    == [1, 3].map(at => Outgoing { to: :receiver(0), message: :entry(entries[at], :repair) })
}

test "a peer that claims the highest possible progress gets nothing" {
  var receiver = Receiver.new(four_by_four, 2)
  boast = Report { progress: Size.largest(), gaps: [true; window] }
  expect receiver.hear(:receiver(0), :report(boast)).is_empty()
}
