// Describes a finished run.
import unicode
import ./all_to_all { Baseline }
import ./clusters { Clusters, Node }
import ./rotation { Route }
import ./scenario { Scenario }
import ./simulator { Ending, Simulator }
import ./traffic { Count, Distance, Kind, Traffic }

pub fn describe(world: Simulator, ending: Ending, baseline: Baseline) -> Text {
  // The rows and both columns leave out the nodes that the run left out when it ended.
  claim before Scenario.is_counted(scenario, _, tick) {
    scenario == world.scenario and tick == world.now
  }

  sections = [
    world.story.text,
    verdict(world, ending),
    node_table(world),
    traffic_table(world.network.traffic),
    comparison(world, baseline),
  ]
  sections.filter(section => not section.is_empty()).join("\n")
}

fn verdict(world: Simulator, ending: Ending) -> Text {
  elapsed = ticks(world.now)
  headline = match ending {
    :complete => "Complete after {elapsed}."
    :stalled => "Gave up after {elapsed}, with no progress for {ticks(world.scenario.give_up)}."
    :unsafe(position) => {
      "UNSAFE after {elapsed}: entry {position} was discarded before any honest receiver applied it."
    }
  }

  delivered = "{world.delivered().with_commas()} of {world.scenario.entries.with_commas()}"
  quorum = world.scenario.clusters.quorum()
  var text =
    "{headline}\nEntries delivered (confirmed by at least {quorum} receivers): {delivered}\n"
  if world.scenario.trial_period is not none {
    text += "Links avoided: {name_links(world.scenario.clusters, avoided_links(world))}\n"
  }

  text
}

fn avoided_links(world: Simulator) -> Set<Route> {
  var links = Set<Route>()
  for id, sender in world.senders {
    if sender.policy.detours is some(detours)
        and world.scenario.is_counted(:sender(id), world.now) {
      links.extend(detours.experience.avoided())
    }
  }

  links
}

// A node's name stands for all of its links.
fn name_links(clusters: Clusters, links: Set<Route>) -> Text {
  if links.is_empty() { return "none" }

  var by_sender = List.filled(clusters.senders, 0), by_receiver = List.filled(clusters.receivers, 0)
  for link in links {
    by_sender[link.sender] += 1
    by_receiver[link.receiver] += 1
  }

  var names = List<Text>()
  for id, count in by_sender {
    if count == clusters.receivers { names.push("{Node.sender(id)}") }
  }

  for id, count in by_receiver {
    if count == clusters.senders { names.push("{Node.receiver(id)}") }
  }

  for Route { sender, receiver } in links.keys().sorted_by(link => (link.sender, link.receiver)) {
    if by_sender[sender] < clusters.receivers and by_receiver[receiver] < clusters.senders {
      names.push("{Node.sender(sender)}-{Node.receiver(receiver)}")
    }
  }

  names.join(", ")
}

fn ticks(count: Size) -> Text {
  if count == 1 { "1 tick" } else { "{count.with_commas()} ticks" }
}

fn node_table(world: Simulator) -> Text {
  var rows = List<List<Text>>()
  for id, sender in world.senders {
    discarded = sender.backlog.discarded
    kept = sender.backlog.committed() - discarded
    var state = "discarded {discarded.with_commas()}, keeps {kept.with_commas()}"
    if sender.policy.detours is not none { state += ", sent {sender.copies_sent.with_commas()}" }
    rows.push([label(world, :sender(id)), state])
  }

  for id, receiver in world.receivers {
    applied = receiver.replica.applied.size.with_commas()
    var state = "applied {applied}, has {receiver.replica.addresses.size} on the register"
    if receiver.forgeries_refused > 0 {
      state += ", refused {receiver.forgeries_refused.with_commas()} as forged"
    }

    rows.push([label(world, :receiver(id)), state])
  }

  unicode.format_table(rows, [])
}

fn label(world: Simulator, node: Node) -> Text {
  if world.scenario.lie_of(node) is some(lie) { return "{node} (liar: {lie.name})" }
  if world.scenario.is_counted(node, world.now) { "{node}" } else { "{node} (cut off)" }
}

fn traffic_table(traffic: Traffic) -> Text {
  var rows: List<List<Text>> = [["Traffic", "messages", "lost", "bytes"]]
  for distance in Distance.all {
    rows.push(count_row(place(distance), traffic.total(distance)))
    for kind in Kind.all {
      if kind.distance == distance { rows.push(count_row("  {kind.title}", traffic.count(kind))) }
    }
  }

  unicode.format_table(rows, [:left, :right, :right, :right])
}

table place(distance: Distance) -> Str {
  :between_clusters => "between clusters"
  :inside_cluster   => "among receivers"
}

fn count_row(title: Str, count: Count) -> List<Text> {
  [title, count.messages.with_commas(), count.lost.with_commas(), count.bytes.with_commas()]
}

// The delay of each entry that's applied everywhere, in this protocol and in all to all.
fn compared_delays(world: Simulator, baseline: Baseline) -> (List<Int>, List<Int>) {
  // An entry is applied everywhere exactly when every counted receiver has applied it.
  claim every position in 0..world.scenario.entries {
    (position < result.0.size) == every id, receiver in world.receivers {
      if world.scenario.is_counted(:receiver(id), world.now) {
        position < receiver.replica.applied.size
      }
    }
  }

  claim every position in 0..world.scenario.entries {
    (position < result.1.size) == every id, replica in baseline.replicas {
      if world.scenario.is_counted(:receiver(id), world.now) { position < replica.applied.size }
    }
  }

  (
    world.timeline.delays(world.scenario, world.now),
    baseline.timeline.delays(world.scenario, world.now),
  )
}

fn comparison(world: Simulator, baseline: Baseline) -> Text {
  (our_delays, their_delays) = compared_delays(world, baseline)
  ours = measures(world.network.traffic, our_delays)
  theirs = measures(baseline.traffic, their_delays)
  var rows: List<List<Text>> = [["Compared", "this protocol", "all to all"]]
  for at, (title, value) in ours { rows.push([title, value, theirs[at].1]) }
  unicode.format_table(rows, [:left, :right, :right])
}

fn measures(traffic: Traffic, delays: [Int]) -> List<(Text, Text)> {
  copies = traffic.count(:first).messages + traffic.count(:resend).messages
  crossing = traffic.total(:between_clusters)
  [
    ("entries applied everywhere", delays.size.with_commas()),
    ("copies between clusters", copies.with_commas()),
    ("messages between clusters", crossing.messages.with_commas()),
    ("bytes between clusters", crossing.bytes.with_commas()),
    ("bytes among receivers", traffic.total(:inside_cluster).bytes.with_commas()),
    ("delay in ticks, mean / worst", mean_and_worst(delays)),
  ]
}

fn mean_and_worst(delays: [Int]) -> Text {
  worst = delays.max() else return "-"
  mean = F64(delays.sum()) / F64(delays.size)
  "{mean.to_fixed(1)} / {worst}"
}
