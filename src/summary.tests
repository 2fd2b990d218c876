import ./all_to_all
import ./cut { Cut }
import ./samples { calm }
import ./scenario { Scenario }

// Returns what the command would print, and the tick at which the run ended.
fn outcome_of(scenario: Scenario) -> (Text, Size) {
  var world = Simulator.new(scenario)
  ending = world.run()
  (describe(world, ending, all_to_all.run(scenario, world.now)), world.now)
}

type Dozens = Int where 0 <= it <= 40
type Id = Int where 0 <= it <= 3
data LateCrash { seed: Int, entries: Dozens, loss: Dozens, is_sender: Bool, id: Id, after: Dozens }

test "a crash that would come after the run has ended changes nothing that's printed" (
  late: LateCrash,
) {
  scenario = Scenario { ..calm(late.entries), seed: late.seed, loss: late.loss }
  (expected, end) = outcome_of(scenario)
  node: Node = if late.is_sender { :sender(late.id) } else { :receiver(late.id) }
  crash = Cut { node, from: end + 1 + late.after }
  expect outcome_of(Scenario { ..scenario, cuts: [crash] }) == (expected, end)
}
