// The command line, and the scenario that it asks for.
import cli
import ./clusters { Clusters, Node, Positive, can_outvote }
import ./cut { Cut }
import ./cut_index { CutIndex }
import ./detour { TrialPeriod }
import ./latency { Latency, usual_latency }
import ./liar { Liar }
import ./network { Percent }
import ./scenario { Scenario }
import ./timing { last_tick }

// Simulates a county's cluster passing its address changes to the state's cluster.
pub data Options {
  senders: Positive = 4,    // nodes in the county's cluster, named s0, s1 and so on
  receivers: Positive = 4,  // nodes in the state's cluster, named r0, r1 and so on
  max_liars: Positive = 1,  // how many lying receivers the senders allow for
  entries: Size = 1000,     // address changes to pass on
  rate: Positive = 4,       // entries that the county commits on each tick
  // ticks that a message takes between the clusters, from 1 to 1000, as in --latency 40..60 or 5
  latency: Latency = usual_latency,
  loss: Percent = 0,  // the share of messages that every link loses
  // break a link (s0-r1) or isolate a node (s0), for good or for some ticks (s0@10..50)
  cuts: List<Cut>,
  liars: List<Liar>,  // make a receiver boast, deny, forge, be mute or be erratic, as in r2:boast
  // avoid links that keep losing entries, and try them again every N entries, as in --detour 2000
  detour: Int?,
  seed: Int = 1,             // the same seed gives the same run
  give_up: Positive = 5000,  // stop after this many ticks without progress
  follow: Size?,             // tell what happens to this entry, counting from 0
}

pub Options is cli.Cli {
  latency as "--latency A..B",
  loss as "--loss PERCENT",
  cuts as "--cut LINK",
  liars as "--liar RECEIVER:LIE",
  give_up as "--give-up TICKS",
  follow as "--follow ENTRY"
}

pub fn Options.scenario(self) -> Scenario {
  // The run is the one that was asked for, so what's proved of a scenario holds of a command line.
  claim if succeeds {
    (result.clusters.senders, result.clusters.receivers) == (@senders, @receivers)
      and (result.clusters.max_liars, result.liars) == (@max_liars, @liars)
      and (result.entries, result.rate, result.seed) == (@entries, @rate, @seed)
      and (result.loss, result.cuts.all, result.give_up) == (@loss, @cuts, @give_up)
      and (result.trial_period, result.latency) == (@detour, @latency)
  }

  Options { senders, receivers, max_liars, entries, rate, loss, cuts, liars, seed, give_up, .. } =
    self
  if not can_outvote(receivers, max_liars) {
    fail invalid("--max-liars {max_liars} needs at least {2 * max_liars + 1} receivers")
  }

  if @follow is some(position) and position >= entries {
    fail invalid("there is no entry {position}, as they count from 0")
  }

  clusters = Clusters { senders, receivers, max_liars }
  for cut in cuts {
    check_member(clusters, cut.node)
    if cut.other is some(other) { check_member(clusters, other) }
  }

  for liar in liars {
    check_member(clusters, :receiver(liar.receiver))
    if liars.count(other => other.receiver == liar.receiver) > 1 {
      fail invalid("--liar names r{liar.receiver} more than once")
    }
  }

  trial_period = @detour.map(period => check_trial_period(clusters, period))
  scenario = Scenario {
    clusters,
    entries,
    rate,
    seed,
    latency: @latency,
    loss,
    cuts: CutIndex.new(cuts),
    liars,
    give_up,
    trial_period,
  }

  check_has_counted_receiver(scenario)
  scenario
}

fn check_member(clusters: Clusters, node: Node) {
  if not clusters.has(node) { fail invalid("there is no node {node}") }
}

// With a shorter period, every entry would be a trial.
fn check_trial_period(clusters: Clusters, period: Int) -> TrialPeriod {
  least = clusters.lap() + 1
  if period < least {
    fail invalid("--detour must be at least {least} for these clusters")
  }

  period
}

// With no counted receiver, a run would look complete though nobody had applied anything.
fn check_has_counted_receiver(scenario: Scenario) {
  for id in 0..scenario.clusters.receivers {
    if scenario.is_counted(:receiver(id), last_tick) { return }
  }

  fail invalid("every receiver is a liar or is cut off for good")
}

fn invalid(message: LogLine) -> cli.Error { cli.invalid("tell", message) }
