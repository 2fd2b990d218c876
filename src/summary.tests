import random { Rng }
import ./all_to_all
import ./clusters { Positive }
import ./cut { Cut }
import ./cut_index { CutIndex }
import ./drawn { Dozens, Few }
import ./liar { Liar, Lie }
import ./message { Outgoing }
import ./samples { calm }
import ./scenario { Scenario }

// Returns what the command would print, and the tick at which the run ended.
fn outcome_of(scenario: Scenario) -> (Text, Size) {
  var world = Simulator.new(scenario)
  ending = world.run()
  (describe(world, ending, all_to_all.run(scenario)), world.now)
}

data LateCrash { seed: Int, entries: Dozens, loss: Dozens, is_sender: Bool, id: Few, after: Dozens }

test "a crash that would come after the run has ended changes nothing that's printed" (
  late: LateCrash,
) {
  scenario = Scenario { ..calm(late.entries), seed: late.seed, loss: late.loss }
  (expected, end) = outcome_of(scenario)
  node: Node = if late.is_sender { :sender(late.id) } else { :receiver(late.id) }
  crash = Cut { node, from: end + 1 + late.after }
  expect outcome_of(Scenario { ..scenario, cuts: CutIndex.new([crash]) }) == (expected, end)
}

// A short run with outages, broken links, crashes, liars and loss, which may end in any way. Only
// r4 never crashes or lies.
fn trouble(edit rng: Rng) -> Scenario {
  fastest = rng.between(1, 20)
  var scenario = Scenario {
    clusters: Clusters { senders: 2, receivers: 5, max_liars: 1 },
    entries: rng.below(7),
    rate: rng.between(1, 3),
    seed: rng.below(1000),
    latency: samples.ticks(fastest, fastest + rng.below(30)),
    loss: 10 * rng.below(2),
    give_up: rng.between(1, 150),
  }

  var cuts = List<Cut>()
  for id in 0..4 {
    node = Node.receiver(id)
    from = rng.below(60)
    if rng.below(4) == 0 { cuts.push(Cut { node, from: from / 20, healed: from + 1 }) }

    if rng.below(4) == 0 { cuts.push(Cut { node, other: :receiver(id + 1) }) }
    if rng.below(6) == 0 { cuts.push(Cut { node, from }) }
    if rng.below(6) == 0 { cuts.push(Cut { node: :sender(id % 2), from }) }
    if rng.below(4) == 0 {
      scenario.liars.push(Liar { receiver: id, lie: Lie.all[rng.below(Lie.all.size)] })
    }
  }

  scenario.cuts = CutIndex.new(cuts)
  scenario
}

// Some such runs, each as it's drawn, and then with a node crashing at each tick around its end.
fn troubles(seed: Int) -> List<Scenario> {
  var rng = random.new(seed), scenarios = List<Scenario>()
  for _ in 0..8 {
    plain = trouble(edit rng)
    scenarios.push(plain)

    end = outcome_of(plain).1
    node: Node = if rng.below(4) == 0 { :sender(1) } else { :receiver(3) }
    for from in max(end - 1, 0)..=end + 1 {
      scenarios.push(Scenario {
        ..plain,
        cuts: CutIndex.new(plain.cuts.all + [Cut { node, from }]),
      })
    }
  }

  scenarios
}

// What follows is a slow model of the report, which shares no code with the measurements.

fn is_counted(scenario: Scenario, node: Node, ticks_run: Size) -> Bool {
  not scenario.liars.any(liar => node == :receiver(liar.receiver))
    and not scenario.cuts.all.any(
      cut => cut == Cut { node, from: cut.from } and cut.from <= ticks_run
    )
}

// For each entry, the tick at which each node applied or discarded it, if it did.
type History = List<Map<Node, Int>>

// Reads it from each entry's story.
fn history_of_this_protocol(scenario: Scenario) -> History {
  List.filled_by(scenario.entries, position => {
    var world = Simulator.new(scenario, follow: position), done = Map<Node, Int>()
    _ = world.run()
    for line in world.story.text.lines() {
      if line.ends_with("applies it") or line.ends_with("discards it") {
        words = line.words().list()
        node = Node.parse(words[2]) else panic("a node is named")
        done[node] = words[1].trim_suffix(":").to_int() else panic("a tick is given")
      }
    }

    done
  })
}

// An entry is applied once its first copy has come, and the entry before it has been applied.
fn history_of_all_to_all(scenario: Scenario) -> History {
  var network = scenario.network(), history = History()
  for position, entry in scenario.stream() {
    var applied = Map<Node, Int>()
    for id in 0..scenario.clusters.receivers {
      outgoing = Outgoing { to: :receiver(id), message: :entry(entry, :first) }
      var arrivals = List<Int>()
      for sender in 0..scenario.clusters.senders {
        arrival = network.send(:sender(sender), outgoing, position / scenario.rate) else continue
        arrivals.push(arrival)
      }

      first_copy = arrivals.min() else continue
      previous = if position == 0 {
        0
      } else {
        history[position - 1].get(outgoing.to) else continue
      }

      applied[outgoing.to] = max(first_copy, previous)
    }

    history.push(applied)
  }

  history
}

// What a column should show as applied everywhere, and as the delay.
fn column_for(scenario: Scenario, history: History, ticks_run: Size) -> (Text, Text) {
  receivers = List.filled_by(scenario.clusters.receivers, id => Node.receiver(id))
  counted = receivers.filter(node => is_counted(scenario, node, ticks_run))
  var waits = List<Int>()
  for position, applied in history {
    times = counted.filter_map(node => applied.get(node))
    if times.size == counted.size and times.max() is some(last) {
      waits.push(last - position / scenario.rate)
    }
  }

  worst = waits.max() else return ("0", "-")
  ("{waits.size}", "{(F64(waits.sum()) / F64(waits.size)).to_fixed(1)} / {worst}")
}

// The cells of the report's row that begins with this.
fn row(report: Str, start: Str) -> List<Text> {
  line = report.lines().first_where(line => line.starts_with(start)) else panic("it has that row")
  line.split_text("  ").filter(cell => not cell.is_blank()).map(cell => "{cell.trim()}")
}

fn column(report: Str, at: Size) -> (Text, Text) {
  (row(report, "entries applied everywhere")[at], row(report, "delay in ticks")[at])
}

test "the ending, the rows and both columns go by the nodes that are counted at the end" (
  seed: Int,
) {
  set_time_limit(120s)
  nodes = [Node.sender(0), :sender(1)] + List.filled_by(5, id => Node.receiver(id))
  for scenario in troubles(seed) {
    (report, end) = outcome_of(scenario)
    for node in nodes {
      expect (row(report, "{node} ")[0] == "{node}") == is_counted(scenario, node, end)
    }

    history = history_of_this_protocol(scenario)
    for ticks_run in 0..=end {
      counted = nodes.filter(node => is_counted(scenario, node, ticks_run))
      has_finished =
        history.all(done => counted.all(node => done.get(node) is some(tick) and tick < ticks_run))
      expect has_finished == (ticks_run == end and report.starts_with("Complete"))
    }

    expect column(report, 1) == column_for(scenario, history, end)
    expect column(report, 2) == column_for(scenario, history_of_all_to_all(scenario), end)
  }
}

fn named(senders: Positive, receivers: Positive, links: [(Size, Size)]) -> Text {
  routes = links.map(((sender, receiver)) => Route { sender, receiver })
  name_links(Clusters { senders, receivers, max_liars: 1 }, Set.of(routes))
}

test "whole senders are named first, then whole receivers, and then the links that are left" {
  expect named(3, 3, []) == "none"
  expect named(3, 3, [(0, 2), (2, 0), (2, 1), (2, 2), (1, 0), (0, 0)]) == "s2, r0, s0-r2"
  expect named(1, 3, [(0, 2), (0, 1), (0, 0)]) == "s0, r0, r1, r2"
}

test "names are in numeric order" {
  expect named(12, 12, [(10, 1), (2, 11), (2, 3)]) == "s2-r3, s2-r11, s10-r1"
  expect named(1, 12, [(0, 10), (0, 9)]) == "r9, r10"
  expect named(12, 3, [10, 9].flat_map(id => List.filled_by(3, other => (Size(id), other))))
    == "s9, s10"
}
