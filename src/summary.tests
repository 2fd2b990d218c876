import ./all_to_all
import ./clusters { Positive }
import ./cut { Cut }
import ./samples { calm }
import ./scenario { Scenario }

// Returns what the command would print, and the tick at which the run ended.
fn outcome_of(scenario: Scenario) -> (Text, Size) {
  var world = Simulator.new(scenario)
  ending = world.run()
  (describe(world, ending, all_to_all.run(scenario, world.now)), world.now)
}

type Dozens = Int where 0 <= it <= 40
type Id = Int where 0 <= it <= 3
data LateCrash { seed: Int, entries: Dozens, loss: Dozens, is_sender: Bool, id: Id, after: Dozens }

test "a crash that would come after the run has ended changes nothing that's printed" (
  late: LateCrash,
) {
  scenario = Scenario { ..calm(late.entries), seed: late.seed, loss: late.loss }
  (expected, end) = outcome_of(scenario)
  node: Node = if late.is_sender { :sender(late.id) } else { :receiver(late.id) }
  crash = Cut { node, from: end + 1 + late.after }
  expect outcome_of(Scenario { ..scenario, cuts: [crash] }) == (expected, end)
}

fn named(senders: Positive, receivers: Positive, links: [(Size, Size)]) -> Text {
  routes = links.map(((sender, receiver)) => Route { sender, receiver })
  name_links(Clusters { senders, receivers, max_liars: 1 }, Set.of(routes))
}

test "whole senders are named first, then whole receivers, and then the links that are left" {
  expect named(3, 3, []) == "none"
  expect named(3, 3, [(0, 2), (2, 0), (2, 1), (2, 2), (1, 0), (0, 0)]) == "s2, r0, s0-r2"
  expect named(1, 3, [(0, 2), (0, 1), (0, 0)]) == "s0, r0, r1, r2"
}

test "names are in numeric order" {
  expect named(12, 12, [(10, 1), (2, 11), (2, 3)]) == "s2-r3, s2-r11, s10-r1"
  expect named(1, 12, [(0, 10), (0, 9)]) == "r9, r10"
  expect named(12, 3, [10, 9].flat_map(id => List.filled_by(3, other => (Size(id), other))))
    == "s9, s10"
}
