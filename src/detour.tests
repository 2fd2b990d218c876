import ./experience { Outcome }
import ./report { window }
import ./rotation { Route }
import ./samples { four_by_four }

const every_link = List.filled_by(16, n => Route { sender: n / 4, receiver: n % 4 })

fn avoiding(links: [Route]) -> Detours {
  var detours = Detours.new(four_by_four, 1000)
  for position, link in links + links {
    detours.experience.note([Outcome { position, link, is_missed: true }])
  }

  detours.experience.weigh_before(2 * links.size + window)
  detours
}

test "nothing is skipped while no link is avoided" {
  from = each(0..40)
  expect next_attempt(avoiding([]), each(0, 500), from) == from
}

test "attempts on avoided links are skipped, and no others" {
  // Entry 512 tries s0-r0, s1-r1, s2-r2, s3-r3 and then s0-r1.
  detours = avoiding([0, 1, 3].map(id => Route { sender: id, receiver: id }))
  expect [0, 1, 2, 3, 4].map(from => next_attempt(detours, 512, from)) == [2, 2, 2, 4, 4]
}

test "if every link is avoided, the attempts begin after one lap, and none is skipped from there" {
  from = each(0..50)
  expect next_attempt(avoiding(every_link), 500, from) == max(from, 16)
}

test "one lap of entries in each period are trials, and their resends skip as usual" {
  detours = avoiding(every_link)
  trials = List.filled_by(2000, n => n).filter(position => next_attempt(detours, position, 0) == 0)
  expect trials == List.filled_by(16, n => n) + List.filled_by(16, n => 1000 + n)
  expect trials.all(position => next_attempt(detours, position, 1) == 16)
}
