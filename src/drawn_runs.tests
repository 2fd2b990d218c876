// The kinds of run that src/simulator.tests generates: a Storm, a Lull and a Siege.
import random
import ./clusters { Clusters, Node }
import ./cut { Cut }
import ./cut_index { CutIndex }
import ./drawn { Dozens, DrawnLink, Few }
import ./liar { Liar, Lie }
import ./network { Percent }
import ./report { window }
import ./samples { calm }
import ./scenario { Scenario }

pub data Outage { link: DrawnLink, from: Dozens, ticks: Dozens }

fn cuts_for(outages: [Outage], clusters: Clusters) -> List<Cut> {
  Clusters { senders, receivers, .. } = clusters
  outages.map(outage => outage.link.cut(senders, receivers, outage.from, outage.ticks))
}

// A short run with liars, crashed senders, outages and loss.
pub data Storm {
  seed: Int,
  entries: Dozens,
  loss: Dozens,
  crashed_senders: Few,
  spare_senders: Few,
  spare_receivers: Few,
  lie: Lie,
  second_lie: Lie?,
  outages: List<Outage>,
}

pub fn Storm.scenario(self) -> Scenario {
  var liars: List<Liar> = [Liar { receiver: 1, lie: @lie }]
  if @second_lie is some(lie) { liars.push(Liar { receiver: 4, lie }) }
  clusters = Clusters {
    senders: 1 + @crashed_senders + @spare_senders,
    receivers: 2 * liars.size + 1 + @spare_receivers,
    max_liars: liars.size,
  }

  crashes = List.filled_by(@crashed_senders, id => Cut { node: :sender(id), from: 3 * id })
  outages = cuts_for(@outages, clusters)
  cuts = CutIndex.new(crashes + outages)
  Scenario { ..calm(@entries), clusters, seed: @seed, loss: @loss, liars, cuts }
}

// A run with sound links, in which any liars only report false gaps.
pub data Lull {
  seed: Int,
  rate: Dozens,
  spare_senders: Dozens,
  spare_liars: Few,
  has_deniers: Bool,
}

pub fn Lull.scenario(self) -> Scenario {
  max_liars = 1 + @spare_liars
  clusters = Clusters { senders: 1 + @spare_senders, receivers: 2 * max_liars + 1, max_liars }
  deniers = if @has_deniers { max_liars } else { 0 }
  liars = List.filled_by(deniers, receiver => Liar { receiver, lie: :deny })
  Scenario { ..calm(2 * window), clusters, liars, seed: @seed, rate: 1 + @rate }
}

pub type Fault = lies(Lie) | crashes(Dozens)
pub type Faults = List<Fault> where it.size <= 3
pub type Overflow = Int where 1 <= it <= 2 * window

// A storm that leaves little more than what NOTES.md's rule 5 asks for: one sender with links to a
// quorum of sound receivers, and a chain of links through all the sound receivers.
pub data Siege {
  seed: Int,
  // How far the stream goes past one window.
  overflow: Overflow,
  is_committed_at_once: Bool,
  loss: Dozens,
  spare_senders: Few,
  spare_receivers: Few,
  faults: Faults,
  // The share of all the other links that break for good.
  breakage: Percent,
  outages: List<Outage>,
}

fn links_of(clusters: Clusters) -> List<(Node, Node)> {
  var links = List<(Node, Node)>()
  for id in 0..clusters.receivers {
    for sender in 0..clusters.senders { links.push((:sender(sender), :receiver(id))) }
    for peer in 0..id { links.push((:receiver(peer), :receiver(id))) }
  }

  links
}

// Returns the scenario, and the sender that keeps its links.
pub fn Siege.scenario(self) -> (Scenario, Size) {
  max_liars = max(@faults.size, 1)
  receivers = 2 * max_liars + 1 + @spare_receivers
  clusters = Clusters { senders: 1 + @spare_senders, receivers, max_liars }
  rate = if @is_committed_at_once { 3 * window } else { 4 }
  var scenario = Scenario { ..calm(window + @overflow), clusters, rate, seed: @seed, loss: @loss }
  var broken = cuts_for(@outages, clusters)

  var rng = random.new(@seed), ids = List.filled_by(receivers, id => id)
  rng.shuffle(edit ids)
  for at, fault in @faults {
    match fault {
      :lies(lie) => scenario.liars.push(Liar { receiver: ids[at], lie })
      :crashes(from) => broken.push(Cut { node: :receiver(ids[at]), from })
    }
  }

  survivor = rng.below(clusters.senders)
  sound = ids[@faults.size..].map(id => Node.receiver(id))
  var lifelines = sound[..clusters.quorum()].map(node => (Node.sender(survivor), node))
  for at in 1..sound.size { lifelines.push((sound[at - 1], sound[at])) }

  for (a, b) in links_of(clusters) {
    if lifelines.has((a, b)) or lifelines.has((b, a)) or rng.below(100) >= @breakage { continue }
    broken.push(Cut { node: a, other: b, from: rng.below(40) })
  }

  scenario.cuts = CutIndex.new(broken)
  (scenario, survivor)
}
