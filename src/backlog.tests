import ./samples { four_by_four, stream }

type Receiver = Int where 0 <= it < 4
type Progress = Int where 0 <= it <= 8

fn backlog_of(entries: [Entry]) -> Backlog {
  var backlog = Backlog.new(four_by_four)
  for entry in entries { backlog.add(entry) }
  backlog
}

test "a receiver that claims everything discards nothing by itself" {
  entries = stream(3)
  var backlog = backlog_of(entries)
  backlog.confirm(each(0..4), Size.largest())
  expect backlog.discarded == 0 and backlog.get(0) == entries[0]
}

test "a sender that lags behind its cluster discards only what it has had" {
  entries = stream(3)
  var backlog = backlog_of(entries[..1])
  backlog.confirm(0, 3)
  backlog.confirm(1, 3)
  expect backlog.discarded == 1

  backlog.add(entries[1])
  backlog.confirm(2, 0)
  expect backlog.discarded == 2
}

test "an entry is kept until two receivers have confirmed it" (reports: [(Receiver, Progress)]) {
  entries = stream(6)
  var backlog = backlog_of(entries), witnesses = List.filled(entries.size, Set<Int>())
  for (receiver, progress) in reports {
    backlog.confirm(receiver, progress)
    for position, entry in entries {
      if position < progress { witnesses[position].add(receiver) }
      expect backlog.get(position) == if witnesses[position].size < 2 { entry } else { none }
    }
  }
}
