# One Cluster Tells Another

`tell` simulates a county passing made-up address changes to a state registration office. Each side
runs a *cluster* of several nodes that keep copies of the same data. Links between the nodes may
break, and one of the state's nodes may lie. The program shows that the changes still get through,
in order and exactly once, and what that costs in traffic and in delay.

## The words that it uses

- An *entry* is one address change that the county has committed, and the *stream* is all of the
  entries in order. Each entry has a certificate that can't be forged.
- A *sender* is a node of the county's cluster. The senders are named s0, s1 and so on. A sender
  keeps each entry until it knows that the entry was delivered, and then *discards* it.
- A *receiver* is a node of the state's cluster. The receivers are named r0, r1 and so on. Each one
  *applies* the entries to its own copy of the register of addresses.
- A *liar* is a receiver that doesn't follow the rules, and the others are *honest*. The senders
  allow for one liar, unless `--max-liars` raises that. A *quorum* is one more receiver than they
  allow for, so the liars can't make one by themselves.
- A *tick* is one step of simulated time. In each tick the county commits some entries, the messages
  that are due arrive, and then each node sends what it has to. A message is *lost* if the network
  drops it.
- *All to all* is the simple protocol that this one is compared with. In it, every sender sends
  every entry to every receiver, once, and nothing is ever confirmed or resent.

## Running it

Build the program in the project's top folder, and then run it. This example has four nodes a side.
Receiver r2 lies, sender s0 crashes at tick 50, and every link loses 5% of its messages.

    stet build -o tmp/tell
    tmp/tell --liar r2:boast --cut s0@50.. --loss 5

The same command line always gives the same run, so it prints this report.

    Complete after 364 ticks.
    Entries delivered (confirmed by at least 2 receivers): 1,000 of 1,000

    s0 (cut off)      discarded 52, keeps 948
    s1                discarded 1,000, keeps 0
    s2                discarded 1,000, keeps 0
    s3                discarded 1,000, keeps 0
    r0                applied 1,000, has 443 on the register
    r1                applied 1,000, has 443 on the register
    r2 (liar: boast)  applied 10, has 10 on the register
    r3                applied 1,000, has 443 on the register

    Traffic               messages  lost    bytes
    between clusters         2,795   465  465,296
      first sends              827    69  251,408
      resends                  512    23  155,648
      reports to senders     1,456   373   58,240
    among receivers          3,459   166  955,440
      shares                 3,000   141  912,000
      repairs                   95     5   28,880
      reports to peers         364    20   14,560

    Compared                      this protocol  all to all
    entries applied everywhere            1,000       1,000
    copies between clusters               1,339      16,000
    messages between clusters             2,795      16,000
    bytes between clusters              465,296   4,864,000
    bytes among receivers               955,440           0
    delay in ticks, mean / worst     87.5 / 135     4.8 / 6

Here are some other runs to try. `tmp/tell --help` lists all of the options.

    tmp/tell                                            # nothing goes wrong
    tmp/tell --entries 1 --cut s0 --liar r1:forge --follow 0   # one entry's story, tick by tick
    tmp/tell --liar r0:boast --liar r1:boast            # more liars than allowed for: UNSAFE
    tmp/tell --liar r0:boast --liar r1:boast --receivers 5 --max-liars 2   # safe again
    tmp/tell --entries 20000 --cut s0 --detour 2000     # the senders learn to go around s0
    tmp/tell --latency 40..60                           # the clusters are a continent apart

## Reading the report

**The first line** says how the run ended. A run waits only for the nodes that are *counted*. A node
is *left out* if it's a liar, or once a single `--cut` has isolated it for good, and every other
node is counted. A wrong command line prints no report, and exits with 2.

| It begins with | What happened | Exit code |
|-|-|-:|
| `Complete` | Every counted receiver applied the stream, and every counted sender discarded it. | 0 |
| `Gave up` | The run *stalled*: no node applied or discarded anything for `--give-up` ticks. | 1 |
| `UNSAFE` | A sender discarded an entry *early*, before any honest receiver had applied it. | 3 |

**The second line** says how many entries are *delivered*, which means that a quorum has confirmed
them to a sender.

**Each node's row** says how far it got, and why it was left out, if it was. The register has fewer
residents than there are entries, as most residents move more than once.

**The traffic table** counts the messages of each kind, which the next section explains. Its
messages and bytes include those that were lost.

**The comparison** sets this protocol beside all to all, with the same stream, cuts, latency and
rate of loss. An entry is *applied everywhere* once every receiver that's counted at the end of the
run has applied it. Its *delay* runs from its commit until the last of them did. In the example, far
less crosses between the clusters. The price is traffic among the receivers, and delay when
something is lost.

## The protocol

1. Every sender gets each committed entry, with its certificate (src/county.stet). The senders take
   turns to make each entry's *first send*, and each rotates among the receivers
   (src/rotation.stet). At most 256 entries, which is one *window*, are *in flight* at a time, and
   the rest queue.
2. A receiver checks the certificate, *shares* the entry with the other receivers, which are its
   *peers* (src/receiver.stet), and applies entries in order (src/replica.stet).
3. On every tick, each receiver *reports* its unbroken progress and its gaps to the next sender
   (src/report.stet).
4. When a quorum confirms an entry, it's delivered, and the sender discards it (src/tally.stet,
   src/backlog.stet).
5. Each try at sending an entry is an *attempt*. Once an attempt is older than the sender's
   *patience*, the entry is *overdue*, and a report of that gap is a *complaint*. When a quorum has
   complained, the entry is *missed*, and the next sender in line *resends* it to the next receiver
   (src/flight.stet, src/sender.stet).
6. A delivered entry may have reached just one honest receiver, so receivers also report to their
   peers, and *repair* each other's gaps.

The nodes do no input or output. src/driver.stet runs them one tick at a time, and carries their
messages over src/network.stet. src/summary.stet writes the report.

## Latency

With `--latency A..B`, each entry or report between the clusters takes from A to B ticks, in both
protocols, with each equally likely. The command refuses anything but 1 ≤ A ≤ B ≤ 1000.
`--latency N` means `N..N`, and the default is `3..6`. Messages among the receivers always take 1 or
2 ticks. Far apart, entries queue for room in the window, which all to all doesn't have to wait for.

| `tell` with | Mean delay in ticks | All to all's |
|-|-:|-:|
| `--latency 1` | 3.0 | 1.0 |
| nothing more | 7.3 | 4.5 |
| `--latency 40..60` | 123.9 | 52.3 |
| `--latency 1000` | 3840.2 | 1000.0 |

Latency isn't a fault, so it causes no resends. A sender keeps its usual patience before a resend,
which is 21 ticks with four senders, unless that could resend an entry that's merely on its way.
With the other settings at their defaults, that's when B is 11 or more. It then waits for about a
round trip (src/timing.stet). NOTES.md has the exact rule.

## Faults

| Option | What happens |
|-|-|
| `--loss 5` | Every link loses 5% of its messages. |
| `--cut s0-r1`, `--cut r0-r1` | That link is broken, both ways. |
| `--cut s0` | All of that node's links are broken, as if it had crashed. |
| `--cut s0@10..50`, `--cut s0-r1@10..` | The same, from tick 10 until it heals at 50, or for good. |
| `--liar r2:boast` | r2 confirms every possible entry, and passes none on. |
| `--liar r2:deny` | r2 reports gaps where it has entries. |
| `--liar r2:forge` | r2 alters each entry that it passes on. |
| `--liar r2:mute` | r2 says nothing. |
| `--liar r2:erratic` | r2 picks one of those, or the truth, for each message. |

A run may have thousands of cuts, as they're looked up by link and by tick (src/cut_index.stet). In
bash, `--cut=s{0..49}-r{0..49}@10..20` parts 50 senders from 50 receivers.

## Detours

Senders don't usually learn that a node has crashed, so each entry that falls to it waits for a
resend. With `--detour N`, each sender learns by itself, and there are no new messages.

- A sender *weighs* how each entry fared once the stream is a window further on. It *avoids* a link
  while the last two entries that began on it were missed (src/experience.stet).
- It skips an attempt on such a link, and goes straight to the next. After one *lap* of attempts,
  which is senders × receivers, it skips no more (src/detour.stet).
- A link may heal, so one lap of entries in every N are *trials*, which begin on their usual links.
  N must be more than a lap.

The report then has what each sender sent, and a line such as `Links avoided: s0, r2, s3-r1`, where
a node's name stands for all of its links. NOTES.md has the exact rules.

| `tell --entries 20000 --cut s0` with | Resends | Mean delay in ticks |
|-|-:|-:|
| nothing more | 5,000 | 30.1 |
| `--detour 2000` | 104 | 8.3 |
| `--rate 12` | 5,000 | 592.5 |
| `--rate 12 --detour 2000` | 104 | 11.4 |

## Limits

- `--max-liars` has to count crashed receivers too. Otherwise the only honest receiver that has a
  delivered entry may crash before it passes it on, and the run stalls:
  `tell --entries 1 --liar r1:boast --cut r0-r2@0..20 --cut r0-r3@0..20 --cut r0@20..`.
- A receiver that can't reach its peers isn't caught up, even if every sender can reach it, as
  senders keep no delivered entry. So `tell --cut r0-r3 --cut r1-r3 --cut r2-r3` stalls with r3
  having applied nothing.
- A sender that can't hear a quorum stalls a run whose stream got through. In
  `tell --receivers 3 --liar r0:mute --cut s0-r1`, every receiver applies every entry, but s0 hears
  only from r2, and so it never discards one.
- `--cut s0-s1` is accepted and does nothing, as senders never talk to each other.
- Wide clusters may need a larger `--give-up`, as each resend waits longer the more senders there
  are. With s0 to s32 cut off, `tell --senders 100 --entries 100` gives up at tick 5,000, though it
  would complete at 6,644. A run with `--detour` may need more too: if only avoided links still
  work, an entry waits for its second lap of attempts.
- So may distant clusters, as each resend waits for a round trip. With `--cut s0 --cut s1`,
  `tell --latency 1000 --entries 1` gives up at tick 5,000, but completes with `--give-up 6000`.
- All to all needs much memory when the clusters are wide, and the rate or the latency is high.
  `tell --senders 100 --receivers 100` takes about 3 GB with `--rate 1000` or `--latency 1000`. Its
  memory grows with the rate in narrow clusters too: `tell --entries 1000000 --rate 1000000` takes
  over 5 GB.

## What's proved, and what's tested

The brief in SPEC.md has three rules, and all three are proved.

1. **An entry is delivered only when more receivers confirm it than could be lying.** A sender takes
   it as delivered exactly then, and discards only delivered entries. Nothing but a receiver's own
   report confirms for it (src/tally.stet, src/backlog.stet, src/sender.stet).
2. **A lying receiver alone can never make senders discard an entry.** If at most `--max-liars`
   receivers lie, then at every moment an honest receiver has applied all that any sender has
   discarded, whatever the liars report. So the command can't exit with 3. That receiver may since
   have been cut off, which is the first of the limits above (src/simulator.stet).
3. **Honest receivers apply the county's entries in order, exactly once.** However many lie, each
   receiver has applied the start of what the county has committed, with nothing altered, skipped,
   repeated or undone (src/simulator.stet). There's no cryptography: the compiler lets only the
   simulated county make a certificate, and a copy is proved to fit no other entry. That the whole
   stream gets there in the end is only tested.

The proofs hold for any cluster size, stream, seed, latency, loss and cuts. They're about runs that
don't panic or run out of memory, and they don't show that a run ends. That's only tested.

These are also proved of whole runs, with the real nodes, network and liars:
- The network alters no message and changes no author's name. Any report that a sender hears is just
  as it arrived.
- Each message between the clusters that isn't lost is due from A to B ticks after it's sent, and
  each among the receivers after 1 or 2. It comes off the network at just that tick, if the run
  lasts that long. All to all's copies are due within the same A to B ticks, but that they all
  arrive then is only tested.
- Each sender's patience is set to at least senders + 17 ticks, and to just that at `3..6`.
- A run ends as unsafe exactly if, at any moment, a sender has discarded an entry that no honest
  receiver has applied.
- A run ends as complete only if every counted sender has discarded the whole stream and every
  counted receiver has applied it. Once they all have, it neither gives up nor runs another tick.
- In each protocol, an entry is measured as applied everywhere exactly when every receiver that's
  counted at the end of this protocol's run has applied it. The timeline gives its delay as
  running until the latest tick that it has for any of them. The report, with its rows, never asks
  who is counted at any other tick.
- The index of cuts gives the same answers as going through every `--cut` would.

These are also proved of each node, whatever messages it hears:
- A sender resends an entry exactly when more receivers than could be lying have reported it overdue
  since the last attempt, and the next attempt that it doesn't skip is its turn. So one of them is
  honest, if the liars are within `--max-liars`. The entry may have arrived since that report was
  made.
- Apart from resends, a sender sends each entry of its own part once as it enters the window, unless
  it's delivered by then, and sends nothing else. The senders' parts differ by at most one entry,
  unless `--detour` has taught one of them of a miss. No sender has more than 256 entries in flight.
- With `--detour`, a sender avoids a link exactly while the last two entries that it weighed for
  that link were missed. It weighs each entry that it had in flight, just before it puts one that's
  256 or more later in flight. Within `--max-liars`, no entry is missed unless an honest receiver
  has reported it overdue.
- A sender skips just the first lap's attempts on avoided links, apart from a trial's attempt 0. So
  it skips nothing until it has learned of a miss, and nothing in an entry's second lap or later,
  each of which tries every link.
- An honest receiver confirms exactly what it has applied, and complains only of entries that it
  lacks. It keeps every genuine entry, and applies it as soon as it has all those before it. Its
  register has each resident's latest applied address.

These are only tested:
- The simulator drives the nodes as it should. It tells each node the right time, passes `--detour`
  on to the senders, sends each message under its real author's name, and hands each one that
  arrives to its node at once.
- Every entry arrives in the end. Generated runs mix liars, crashed senders and receivers, outages,
  loss, and links that break for good, on streams of up to three windows, with and without
  `--detour`. Their latencies go up to 81, and a few runs with a crashed sender have 1000. Other
  runs leave only avoided links, with senders that disagree about them.
- A sender's patience is long enough that each entry crosses just once if nothing goes wrong, or if
  liars within `--max-liars` only report false gaps. This is tried at latencies from 1 to 1000.
  `--detour` changes no message in those runs. If nothing goes wrong, every sender and link really
  carries an even share.
- Each number of ticks within the latency is equally likely, and `--latency 3..6` is the default.
- A missed entry is weighed for the link of its first send, and a trial ends a detour around a link
  that has healed.
- Each liar tells the lie that it's named for, and an unfinished run gives up when it should.
- Each entry is recorded at the tick when it's applied, and the printed ending, row labels, "applied
  everywhere" and delays are right. Generated runs with crashes around their last tick are compared
  with a slow model.
- Thousands of cuts take at most three times as long as none (test/cuts.sh).
- The command line is read correctly, each ending has its exit code, and the counts of traffic and
  the rest of the report are right.

`stet prove --thorough` checks the proofs, and `stet test --thorough --scripts` runs the tests. Each
module's tests are beside it. src/main.tests runs the whole command, and compares its reports with
those in src/expected.
