import ./drawn { OneOfTwo }

const link = Route { sender: 1, receiver: 2 }

fn after(fates: [Bool]) -> Experience {
  var experience = Experience.new()
  for position, is_missed in fates { experience.note([Outcome { position, link, is_missed }]) }
  experience.weigh_before(fates.size + window)
  experience
}

test "a link is avoided while its last two entries were both missed" {
  expect not after([]).avoids(link) and not after([true]).avoids(link)
  expect after([true, true]).avoided() == [link] and after([false, true, true, true]).avoids(link)
  expect not after([true, false, true]).avoids(link)
  expect after([true, true, true, false]).avoided().is_empty()
}

test "an entry is weighed once the one that's a window later, or any after that, is next" {
  var experience = Experience.new()
  for position in [3, 19] {
    experience.note([Outcome { position, link, is_missed: true }])
  }

  experience.weigh_before(19 + 255)
  expect not experience.avoids(link)

  experience.weigh_before(19 + each(256, 257, 5000))
  expect experience.avoids(link)
}

type Gap = Int where 0 <= it <= 200
data Step { skipped: Gap, sender: OneOfTwo, receiver: OneOfTwo, is_missed: Bool }

test "each link is judged by the last two entries that are weighed for it" (steps: List<Step>) {
  var experience = Experience.new(), outcomes = List<Outcome>(), position = 0
  for Step { skipped, sender, receiver, is_missed } in steps {
    position += 1 + skipped
    experience.weigh_before(position)
    taken = Route { sender, receiver }
    weighed =
      outcomes.filter(earlier => earlier.link == taken and position - earlier.position >= 256)
    is_bad = weighed.last_items(2).count(earlier => earlier.is_missed) == 2
    expect experience.avoids(taken) == is_bad and experience.avoided().has(taken) == is_bad

    outcome = Outcome { position, link: taken, is_missed }
    experience.note([outcome])
    outcomes.push(outcome)
  }
}
