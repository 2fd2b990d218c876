import ./clusters { Clusters }
import ./detour { TrialPeriod }
import ./drawn { Dozens, Thousands }
import ./drawn_runs { Lull, Siege, Storm }
import ./latency { Latency, usual_latency }
import ./liar { Liar, Lie }
import ./report { window }
import ./rotation { Route }
import ./samples { calm, cuts, ticks }
import ./traffic { Kind }

// Runs a scenario, and expects the whole stream to be applied and discarded.
fn completed(scenario: Scenario) -> Simulator {
  var world = Simulator.new(scenario)
  expect world.run() == :complete
  expect world.delivered() == scenario.entries
  world.expect_stream_applied()
  world
}

// Expects every counted receiver to have applied the scenario's whole stream.
fn Simulator.expect_stream_applied(self) {
  for id, receiver in @receivers {
    if @scenario.is_counted(:receiver(id), @now) {
      expect receiver.replica.applied == @scenario.stream()
    }
  }
}

fn Simulator.delays(self) -> List<Int> { @timeline.delays(@scenario, @now) }

fn Simulator.sent(self, kind: Kind) -> Int { @network.traffic.count(kind).messages }

// The shortest period that the clusters allow, lengthened by this much.
fn period_for(clusters: Clusters, slack: Size) -> TrialPeriod { Int(clusters.lap()) + 1 + slack }

// Runs a scenario with and without detours, and expects the same messages to arrive on every tick.
fn expect_no_change(scenario: Scenario, period: TrialPeriod) {
  var plain = Simulator.new(scenario)
  var learning = Simulator.new(Scenario { ..scenario, trial_period: period })
  while not plain.is_complete() {
    expect plain.now < scenario.give_up
    plain.step()
    learning.step()
    var plain_wire = copy plain.network, learning_wire = copy learning.network
    expect learning_wire.take_arrivals(plain.now) == plain_wire.take_arrivals(plain.now)
    expect Kind.all.all(kind => learning.sent(kind) == plain.sent(kind))
  }

  expect learning.is_complete()
  expect learning.senders.all(
    sender => sender.policy.detours?.experience.avoided().is_empty() == true
  )
}

// ---- When nothing goes wrong ----

test "an empty stream is complete at once" { expect completed(calm(0)).now == 0 }

test "when nothing goes wrong, each entry crosses once" {
  clusters = Clusters { senders: each(1, 4, 9), receivers: each(3, 7), max_liars: 1 }

  // At the higher rate, the stream overflows the window.
  world = completed(Scenario { ..calm(300), clusters, rate: each(4, 1000) })
  expect world.sent(:first) == 300 and world.sent(:resend) == 0 and world.sent(:repair) == 0
  expect world.sent(:share) == 300 * (clusters.receivers - 1)
  expect world.senders.all(sender => sender.backlog.discarded == 300)
  expect world.network.traffic.total(:between_clusters).lost == 0
}

// One copy of an entry that got from a sender to a receiver.
data Crossing { sender: Size, receiver: Size, position: Size }

// Runs a scenario to its end, and returns what the network really carried between the clusters.
fn crossings_in(scenario: Scenario) -> List<Crossing> {
  var world = Simulator.new(scenario), crossings = List<Crossing>()
  while not world.is_complete() {
    expect world.now < scenario.give_up
    var wire = copy world.network
    for Envelope { from, to, message } in wire.take_arrivals(world.now) {
      if (from, to, message) is (:sender(sender), :receiver(receiver), :entry(entry, _)) {
        crossings.push(Crossing { sender, receiver, position: entry.position })
      }
    }

    world.step()
  }

  expect world.sent(:first) + world.sent(:resend) == crossings.size
  crossings
}

fn spread(loads: [Int]) -> Int { (loads.max() else 0) - (loads.min() else 0) }

test "when nothing goes wrong, every sender and every link really carries an even share" {
  clusters = Clusters { senders: each(1, 4, 7), receivers: each(3, 4), max_liars: 1 }
  entries = 2 * window + 1
  crossings = crossings_in(Scenario { ..calm(entries), clusters, rate: each(10, 1000) })
  expect crossings.map(crossing => crossing.position).sorted() == List.filled_by(entries, n => n)

  var by_sender = List.filled(clusters.senders, 0)
  var by_link = List.filled(clusters.senders * clusters.receivers, 0)
  for Crossing { sender, receiver, .. } in crossings {
    by_sender[sender] += 1
    by_link[sender * clusters.receivers + receiver] += 1
  }

  expect spread(by_sender) <= 1 and spread(by_link) <= 1
}

// ---- Cuts and loss ----

test "the others take over from a sender that's cut off" {
  world = completed(Scenario { ..calm(100), cuts: cuts("s0") })
  expect world.sent(:resend) == 25
  expect world.senders[0].backlog.discarded == 0
}

test "the last entry is resent, though nothing follows to show the gap" {
  expect completed(Scenario { ..calm(1), cuts: cuts("s0-r0") }).sent(:resend) == 1
}

test "the stream resumes after the clusters lose touch" {
  _ = completed(Scenario { ..calm(400), cuts: cuts("s0@9..200 s1@9..200 s2@9..200 s3@9..200") })
}

test "a receiver that comes back after the senders discarded everything catches up" {
  world = completed(Scenario { ..calm(300), cuts: cuts("r3@0..300") })
  expect world.sent(:repair) == 300
}

test "entries find their way along a chain of receivers" {
  _ = completed(Scenario { ..calm(100), cuts: cuts("r0-r2 r0-r3 r1-r3") })
}

test "one sender with links to two receivers is enough" {
  _ = completed(Scenario { ..calm(100), cuts: cuts("s0 s1 s2 s3-r0 s3-r1") })
}

test "the stream gets through when half of all messages are lost" {
  _ = completed(Scenario { ..calm(100), loss: 50, seed: each(1..=3) })
}

// ---- Giving up ----

test "if only one receiver can be reached, the run stalls and the senders keep everything" {
  var world = Simulator.new(Scenario { ..calm(8), cuts: cuts("r1 r2 r3"), give_up: 100 })
  expect world.run() == :stalled
  expect world.receivers[0].replica.applied.size == 1 and world.delivered() == 0
}

test "a node that's stranded by broken links is counted, so the run stalls" {
  links = each("s0-r0 s0-r1 s0-r2", "r3-s0 r3-s1 r3-s2 r3-s3 r3-r0 r3-r1 r3-r2")
  var world = Simulator.new(Scenario { ..calm(8), cuts: cuts(links), give_up: 100 })
  expect world.run() == :stalled and world.delivered() == 8
}

test "a run gives up just that many ticks after any node last applied or discarded an entry" {
  // In the first run a sender is the last to make progress, and in the second a receiver is.
  links = each("s0-r0 s0-r1 s0-r2", "s0-r0 s0-r1 s0-r2 r3@0..70")
  scenario = Scenario { ..calm(8), cuts: cuts(links), give_up: 100 }
  nodes = [0, 1, 2, 3].flat_map(id => [Node.sender(id), Node.receiver(id)])
  var watched = Simulator.new(scenario), latest_progress = 0
  while watched.now < 300 {
    before = nodes.map(node => watched.progress(node))
    watched.step()
    if nodes.map(node => watched.progress(node)) != before { latest_progress = watched.now }
  }

  var world = Simulator.new(scenario)
  expect world.run() == :stalled and world.now == latest_progress + 100
}

// ---- Liars ----

fn with_liar(lie: Lie) -> Scenario { Scenario { ..calm(96), liars: [Liar { receiver: 0, lie }] } }

test "each entry that a liar keeps to itself is resent once" {
  lie = each(Lie.boast, :forge, :mute)
  world = completed(with_liar(lie))
  expect world.sent(:resend) == 96 / 4
  expect (world.receivers[1].forgeries_refused > 0) == (lie is :forge)
}

test "false gaps cause no resends" { expect completed(with_liar(:deny)).sent(:resend) == 0 }

test "senders that hear only the liar discard nothing" {
  var world = Simulator.new(Scenario { ..with_liar(:boast), cuts: cuts("r1 r2 r3"), give_up: 100 })
  expect world.run() == :stalled and world.delivered() == 0
}

test "what the liar and one honest receiver confirmed still reaches the others" {
  liars = [Liar { receiver: 1, lie: :boast }]
  var world = Simulator.new(Scenario { ..calm(1), liars, cuts: cuts("r2@0..100 r3@0..100") })
  while world.now < 100 { world.step() }
  expect world.senders.all(sender => sender.backlog.discarded == 1)
  expect world.receivers[2..].all(receiver => receiver.replica.applied.is_empty())

  expect world.run() == :complete
  expect world.sent(:repair) == 2 and world.sent(:resend) == 0
}

test "two liars make a run unsafe, unless the clusters allow for two" {
  liars = [Liar { receiver: 0, lie: :boast }, Liar { receiver: 1, lie: :boast }]
  var world = Simulator.new(Scenario { ..calm(96), liars })
  expect world.run() == :unsafe(0)

  clusters = Clusters { senders: 4, receivers: 5, max_liars: 2 }
  _ = completed(Scenario { ..calm(96), liars, clusters })
}

test "a receiver that crashes as the only honest holder of an entry takes that entry with it" {
  liars = [Liar { receiver: 1, lie: :boast }]
  scenario = Scenario { ..calm(1), liars, cuts: cuts("r0-r2@0..20 r0-r3@0..20 r0@20..") }
  var world = Simulator.new(Scenario { ..scenario, give_up: 200 })
  expect world.run() == :stalled and world.delivered() == 1
  expect world.receivers.map(receiver => receiver.replica.applied.size) == [1, 1, 0, 0]

  // The stream survives if the clusters allow for the crash as if it were another liar.
  _ = completed(Scenario {
    ..scenario,
    clusters: Clusters { senders: 4, receivers: 5, max_liars: 2 },
  })
}

// ---- Latency ----

test "latency causes no resend and no detour, even where the usual patience is just too short" {
  set_time_limit(120s)
  (latency, senders, rate) = each(
    (ticks(9, 9), 1, 4),
    (ticks(10, 10), 4, 1000),
    (ticks(9, 10), 4, 12),
    (ticks(1, 10), 4, 1000),
    (ticks(11, 11), 4, 4),
    (ticks(50, 50), 4, 4),
    (ticks(1, 1000), 4, 4),
    (ticks(1000, 1000), 4, 4),
  )

  clusters = Clusters { senders, receivers: 4, max_liars: 1 }
  liars = List.filled(each(0, 1), Liar { receiver: 1, lie: :deny })
  scenario = Scenario { ..calm(3 * window), clusters, latency, rate, liars }
  world = completed(scenario)
  expect world.sent(:first) == 3 * window and world.sent(:resend) == 0

  // At the greatest latency, each window takes over 2,000 ticks.
  expect_no_change(Scenario { ..scenario, give_up: 7000 }, 2000)
}

test "far apart, the others still take over from a sender that's cut off" {
  latency = each(ticks(50, 50), ticks(40, 60), ticks(1000, 1000))
  world = completed(Scenario { ..calm(each(100, 600)), latency, cuts: cuts("s0") })
  expect world.sent(:resend) == world.stream.size / 4
}

// ---- Detours ----

test "senders that learn stop waiting for one that's cut off" {
  set_time_limit(120s)
  (rate, mean_delay) = each((4, "8.3"), (12, "11.4"))
  world = completed(Scenario { ..calm(20_000), rate, cuts: cuts("s0"), trial_period: 2000 })
  expect world.sent(:resend) == 104
  expect (F64(world.delays().sum()) / 20_000.0).to_fixed(1) == mean_delay
}

test "entries arrive by a sender that avoids its only links, while the others disagree" {
  // s0 learns to avoid r0 and r1 while s1 is away. Then it's left alone, with just those two links.
  links = "s0-r0@0..300 s0-r1@0..300 s1@0..250 s0-r2@300.. s0-r3@300.. s1@300.. s2@300.. s3@300.."
  scenario = Scenario { ..calm(2000), cuts: cuts(links), trial_period: 5000, seed: each(1..=3) }
  var world = Simulator.new(scenario)
  while world.now < 300 { world.step() }
  opinions =
    world.senders.map(sender => Set.of(sender.policy.detours?.experience.avoided() else []))
  expect [0, 1].all(receiver => opinions[0].has(Route { sender: 0, receiver }))
  expect opinions[0] != opinions[1]

  expect world.run() == :complete and world.delays().size == 2000
}

test "the stream resumes after the senders have come to avoid every link" {
  outage =
    cuts("r0-r1@10..400 r0-r2@10..400 r0-r3@10..400 r1-r2@10..400 r1-r3@10..400 r2-r3@10..400")
  var world = Simulator.new(Scenario { ..calm(2000), cuts: outage, trial_period: 5000 })
  while world.senders.any(sender => sender.policy.detours?.experience.avoided().size != 16) {
    expect world.now < 1000
    world.step()
  }

  expect world.run() == :complete and world.delays().size == 2000
}

// ---- Generated runs, from src/drawn_runs.tests ----

test "the stream survives any mix of liars, crashed senders, outages and loss" (storm: Storm) {
  _ = completed(storm.scenario())
}

test "nothing is resent while the links are sound, at any width and despite false gaps" (
  lull: Lull,
) {
  set_time_limit(120s)
  world = completed(lull.scenario())
  expect world.sent(:first) == 2 * window and world.sent(:resend) == 0
}

test "nothing is resent while the links are sound, at any latency" (lull: Lull, latency: Latency) {
  set_time_limit(120s)
  world = completed(Scenario { ..lull.scenario(), latency })
  expect world.sent(:first) == 2 * window and world.sent(:resend) == 0
}

test "detours change no message while the links are sound, despite false gaps" (
  lull: Lull,
  slack: Thousands,
) {
  set_time_limit(120s)

  // It takes two laps of entries, and a window after them, before a link can be avoided.
  var scenario = lull.scenario()
  scenario.entries += 2 * Int(scenario.clusters.lap())
  expect_no_change(scenario, period_for(scenario.clusters, slack))
}

// A sender that's stranded by broken links would stall `run`, so this waits only for the survivor.
fn outlast(siege: Siege, slack: Size? = none, latency: Latency = usual_latency) {
  (plain, survivor) = siege.scenario()
  trial_period = slack.map(extra => period_for(plain.clusters, extra))

  // Each resend waits longer the further apart the clusters are.
  give_up = plain.give_up * latency.slowest.ceil_div(usual_latency.slowest)
  scenario = Scenario { ..plain, trial_period, latency, give_up }
  var world = Simulator.new(scenario), latest_progress = 0
  while world.senders[survivor].backlog.discarded < scenario.entries
      or world.delays().size < scenario.entries {
    before = world.work_done()
    world.step()
    if world.work_done() > before { latest_progress = world.now }
    expect world.now - latest_progress < scenario.give_up
  }

  world.expect_stream_applied()

  copies = world.sent(:first) + world.sent(:resend)
  expect world.senders.sum(sender => sender.copies_sent) == copies
  if siege.breakage == 0 { expect world.run() == :complete }
}

test "a stream that overflows the window outlasts crashes, liars and broken links" (siege: Siege) {
  set_time_limit(120s)
  outlast(siege)
}

test "a stream with detours outlasts crashes, liars and broken links" (
  siege: Siege,
  slack: Thousands,
) {
  set_time_limit(120s)
  outlast(siege, slack)
}

test "a stream outlasts crashes, liars and broken links at other latencies" (
  siege: Siege,
  slack: Thousands?,
  least: Dozens,
  extra: Dozens,
) {
  set_time_limit(120s)
  outlast(siege, slack, ticks(1 + least, 1 + least + extra))
}

test "the longest stream outlasts the worst siege, whatever the liar does" {
  set_time_limit(120s)
  siege = Siege {
    seed: 1,
    overflow: 2 * window,
    is_committed_at_once: true,
    loss: 40,
    spare_senders: 3,
    spare_receivers: 0,
    faults: [:lies(each(Lie.all)), :crashes(10)],
    breakage: 100,
    outages: [],
  }

  outlast(siege)
  outlast(siege, slack: 1000)
}
