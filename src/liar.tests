// The other tests show that the nodes withstand these lies, which means little unless they're told.
import ./samples { stream }

const true_report = Message.report(Report { progress: 200, gaps: [false; window] })

fn true_entry() -> Message { :entry(stream(1)[0], :share) }

fn told(lie: Lie, truth: Message) -> Message? {
  var rng = random.new(1)
  lie.distort(truth, edit rng)
}

test "a boaster confirms everything, and passes nothing on" {
  expect told(:boast, true_report) is some(:report(said)) and said.progress == Size.largest()
  expect told(:boast, true_entry()) is none
}

test "a denier complains of entries that it has, and passes them on" {
  expect told(:deny, true_report) is some(:report(said)) and said.lacks(199) and said.lacks(200)
  expect told(:deny, true_entry()) == true_entry()
}

test "a forger alters entries, and reports truly" {
  expect told(:forge, true_entry()) is some(:entry(entry, :share)) and not entry.is_genuine()
  expect told(:forge, true_report) == true_report
}

test "a mute says nothing" { expect told(:mute, each(true_report, true_entry())) is none }

test "an erratic liar boasts, denies, forges, keeps quiet and tells the truth" {
  var rng = random.new(1)
  reports = List.filled_by(100, _ => Lie.erratic.distort(true_report, edit rng))
  expect reports.has(told(each(Lie.boast, :deny, :mute), true_report)) and reports.has(true_report)

  entries = List.filled_by(100, _ => Lie.erratic.distort(true_entry(), edit rng))
  expect entries.any(said => said is some(:entry(entry, _)) and not entry.is_genuine())
}
