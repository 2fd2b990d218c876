// Everything that decides how a simulated run goes. The same scenario always gives the same run.
import random
import ./address
import ./clusters { Clusters, Node, Positive }
import ./county { County, Entry, Position }
import ./cut_index { CutIndex }
import ./detour { TrialPeriod }
import ./latency { Latency, usual_latency }
import ./liar { Liar, Lie }
import ./network { Network, Percent }
import ./timing { Tick }

pub data Scenario {
  clusters: Clusters,
  entries: Size,
  // How many entries the county commits on each tick.
  rate: Positive,
  seed: Int,
  // How many ticks a message takes between the clusters.
  latency: Latency = usual_latency,
  loss: Percent = 0,
  cuts: CutIndex = CutIndex.new([]),
  // There may be more of these than the clusters allow for, to show what goes wrong then.
  liars: List<Liar> = [],
  // How many ticks without progress end the run.
  give_up: Positive,
  // The senders take detours only if this is given.
  trial_period: TrialPeriod? = none,
}

// Each has its own random numbers, so that adding a fault doesn't change the county's stream.
pub type Chance = changes | links | lies

pub fn Scenario.rng(self, chance: Chance) -> random.Rng { random.stream(@seed, Int(chance)) }

pub fn Scenario.stream(self) -> List<Entry> {
  claim result.size == @entries
  claim every position, entry in result { entry.position == position and entry.is_genuine() }

  var source = County.new(), rng = @rng(:changes)
  List.filled_by(@entries, _ => source.commit(address.made_up_change(edit rng)))
}

pub fn Scenario.commit_time(self, position: Position) -> Tick { position / @rate }

pub fn Scenario.network(self) -> Network { Network.new(@latency, @loss, @cuts, @rng(:links)) }

pub spec fn Scenario.names_liar(self, id: Int) -> Bool {
  any liar in @liars { liar.receiver == id }
}

pub spec fn Scenario.has_few_liars(self) -> Bool { @liars.size <= @clusters.max_liars }

// Each of the scenario's liars accounts for at most one receiver.
pub proof fn few_lie(scenario: Scenario, receivers: Size) {
  claim range_list(0, receivers).count(id => scenario.names_liar(id)) <= scenario.liars.size

  lying = range_list(0, receivers).filter(id => scenario.names_liar(id))
  pigeonhole(lying, id => id, scenario.liars.map(liar => Int(liar.receiver)))
}

pub fn Scenario.lie_of(self, node: Node) -> Lie? {
  claim (result is not none) == (node is :receiver(id) and @names_liar(id))

  @liars.first_where(liar => node == :receiver(liar.receiver))?.lie
}

pub fn Scenario.is_honest(self, node: Node) -> Bool { @lie_of(node) is none }

// True if every message to or from the node is lost, from this tick on.
pub spec fn Scenario.is_out_of_reach(self, node: Node, now: Tick) -> Bool {
  every other: Node, later: Tick {
    later < now or any cut in @cuts.all { cut.blocks(node, other, later) }
  }
}

// True if the node is counted after this many ticks. A liar is left out, and so is a node once it's
// cut off for good, as if it had crashed. This decides the ending, the rows and the delays.
pub fn Scenario.is_counted(self, node: Node, now: Tick) -> Bool {
  claim result
    == (not (node is :receiver(id) and @names_liar(id)) and every cut in @cuts.all {
      cut.node != node or cut.other is not none or cut.healed is not none or now < cut.from
    })

  @is_honest(node) and not @cuts.has_isolated_for_good(node, now)
}
