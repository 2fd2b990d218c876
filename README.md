# One Cluster Tells Another

`tell` simulates a county's replicated cluster passing a committed stream of made-up address changes
to the state registration office's cluster, over links that break and past a receiver that lies. It
reports delivery, resends and traffic, beside a run in which everyone sends everything.

    stet build -o tmp/tell

    tmp/tell                                            # four nodes a side, and nothing goes wrong
    tmp/tell --liar r2:boast --cut s0@50.. --loss 5     # a liar, a crashed sender and lossy links
    tmp/tell --entries 1 --cut s0 --liar r1:forge --follow 0   # one entry's story, tick by tick
    tmp/tell --liar r0:boast --liar r1:boast            # more liars than allowed for: UNSAFE
    tmp/tell --liar r0:boast --liar r1:boast --receivers 5 --max-liars 2   # safe again
    tmp/tell --entries 20000 --cut s0 --detour 2000     # the senders learn to go around s0
    tmp/tell --latency 40..60                           # the clusters are a continent apart
    tmp/tell --help

The second run ends with this. Far less crosses between the clusters, at the price of traffic among
the receivers, and of delay when something is lost.

    Compared                      this protocol  all to all
    entries applied everywhere            1,000       1,000
    copies between clusters               1,339      16,000
    messages between clusters             2,795      16,000
    bytes between clusters              465,296   4,864,000
    bytes among receivers               955,440           0
    delay in ticks, mean / worst     87.5 / 135     4.8 / 6

It exits with 0 if the stream got through, 1 if the run stalled, 2 for a wrong command line, and 3
if an entry was discarded that no honest receiver had applied.

## The protocol

1. Every sender gets each committed entry, with a certificate (src/county.stet). The senders take
   the entries in turn, and each rotates among the receivers (src/rotation.stet).
2. A receiver checks the certificate, shares the entry with its peers (src/receiver.stet), and
   applies entries in order (src/replica.stet).
3. On every tick it reports its unbroken progress and its gaps to the next sender (src/report.stet).
4. A *quorum* is one more receiver than could be lying. When a quorum confirms an entry, it's
   delivered, and the sender discards it (src/tally.stet, src/backlog.stet).
5. When a quorum reports an entry overdue, the next sender in line resends it to the next receiver
   (src/flight.stet, src/sender.stet).
6. A delivered entry may have reached just one honest receiver, so receivers also report to each
   other, and repair each other's gaps.

The nodes do no input or output. src/simulator.stet carries their messages over src/network.stet.

## Latency

With `--latency A..B`, each entry or report between the clusters takes from A to B ticks, in both
protocols. A and B are from 1 to 1000, `--latency N` means `N..N`, and the default is `3..6`.
Messages among the receivers always take 1 or 2 ticks. Far apart, entries queue behind the 256 that
are in flight, which all to all doesn't have to wait for.

| `tell` with | Mean delay in ticks | All to all's |
|-|-:|-:|
| `--latency 1` | 3.0 | 1.0 |
| nothing more | 7.3 | 4.5 |
| `--latency 40..60` | 123.9 | 52.3 |
| `--latency 1000` | 3840.2 | 1000.0 |

Latency isn't a fault, so it causes no resends. A sender keeps its usual *patience* before a resend,
which is 21 ticks with four senders, unless that could resend an entry that's merely on its way.
With the other settings at their defaults, that's when B is 11 or more. It then waits for about a
round trip (src/timing.stet). NOTES.md has the exact rule.

## Faults

| Option | What happens |
|-|-|
| `--loss 5` | Every link loses 5% of its messages. |
| `--cut s0-r1`, `--cut r0-r1` | That link is broken, both ways. |
| `--cut s0` | All of that node's links are broken, as if it had crashed. |
| `--cut s0@10..50`, `--cut s0-r1@10..` | The same, from tick 10 until it heals at 50, or for good. |
| `--liar r2:boast` | r2 confirms every possible entry, and passes none on. |
| `--liar r2:deny` | r2 reports gaps where it has entries. |
| `--liar r2:forge` | r2 alters each entry that it passes on. |
| `--liar r2:mute` | r2 says nothing. |
| `--liar r2:erratic` | r2 picks one of those, or the truth, for each message. |

A node is *left out* if it's a liar, or once a single `--cut` has isolated it for good, and its row
then says so. Every other node is *counted*. A run completes as soon as every counted receiver has
applied the stream and every counted sender, if there is any, has discarded it. The receivers that
are counted when it ends, however it ends, decide "applied everywhere" and the delay for both
protocols (src/timeline.stet). An entry's delay runs from its commit until the last of them applied
it.

A run may have thousands of cuts, as they're looked up by link and by tick (src/cut_index.stet). In
bash, `--cut=s{0..49}-r{0..49}@10..20` parts 50 senders from 50 receivers.

## Detours

Senders don't usually learn that a node is dead, so each entry that falls to it waits for a resend.
With `--detour N`, each sender learns by itself, and there are no new messages.

- An entry is *missed* if a quorum ever reported it overdue. A sender avoids a link while the last
  two entries that began on it were missed, weighing each 256 entries later (src/experience.stet).
- It skips an attempt on such a link, and goes straight to the next. After one *lap* of attempts,
  which is senders × receivers, it skips no more (src/detour.stet).
- A link may heal, so one lap of entries in every N are trials, which begin on their usual links. N
  must be more than a lap.

The report then has what each sender sent, and a line such as `Links avoided: s0, r2, s3-r1`, where
a node's name stands for all of its links. NOTES.md has the exact rules.

| `tell --entries 20000 --cut s0` with | Resends | Mean delay in ticks |
|-|-:|-:|
| nothing more | 5,000 | 30.1 |
| `--detour 2000` | 104 | 8.3 |
| `--rate 12` | 5,000 | 592.5 |
| `--rate 12 --detour 2000` | 104 | 11.4 |

## Limits

- `--max-liars` has to count crashed receivers too. Otherwise the only honest receiver that has a
  delivered entry may crash before it passes it on, and the run stalls:
  `tell --entries 1 --liar r1:boast --cut r0-r2@0..20 --cut r0-r3@0..20 --cut r0@20..`.
- A receiver that can't reach its peers isn't caught up, even if every sender can reach it. So
  `tell --cut r0-r3 --cut r1-r3 --cut r2-r3` stalls with r3 having applied nothing.
- A sender that can't hear a quorum stalls a run whose stream got through. In
  `tell --receivers 3 --liar r0:mute --cut s0-r1`, every receiver applies every entry, but s0 hears
  only from r2, and so it never discards one.
- `--cut s0-s1` is accepted and does nothing, as senders never talk to each other.
- Wide clusters may need a larger `--give-up`, as each resend waits longer the more senders there
  are. With s0 to s32 cut off, `tell --senders 100 --entries 100` gives up at tick 5,000, though it
  would complete at 6,644. A run with `--detour` may need more too: if only avoided links still
  work, an entry waits for its second lap of attempts.
- So may distant clusters, as each resend waits for a round trip. With `--cut s0 --cut s1`,
  `tell --latency 1000 --entries 1` gives up at tick 5,000, but completes with `--give-up 6000`.
- All to all needs much memory when the clusters are wide, and the rate or the latency is high.
  `tell --senders 100 --receivers 100` takes about 3 GB with `--rate 1000` or `--latency 1000`. Its
  memory grows with the rate in narrow clusters too: `tell --entries 1000000 --rate 1000000` takes
  over 5 GB.

## What's proved, and what's tested

The proofs hold for any cluster size, stream, seed, latency, loss and cuts. They're about runs that
don't panic or run out of memory, and they don't show that a run ends. That's only tested.

These are proved of whole runs, with the real nodes, network and liars (src/simulator.stet):
- If at most `--max-liars` receivers lie, then at every moment an honest receiver has applied all
  that any sender has discarded, whatever the liars report. So the command can't exit with 3. That
  receiver may since have been cut off, which is the first of the limits above.
- However many lie, each receiver has applied the start of what the county has committed, in order,
  with nothing altered, skipped, repeated or undone. There's no cryptography: the compiler lets only
  the simulated county make a certificate, and a copy is proved to fit no other entry.
- The network alters no message and changes no author's name. Any report that a sender hears is just
  as it arrived.
- Each message between the clusters that isn't lost is due from A to B ticks after it's sent, and
  each among the receivers after 1 or 2. It comes off the network at just that tick, if the run
  lasts that long. All to all's copies are due within the same A to B ticks, but that they all
  arrive then is only tested.
- Each sender's patience is set to at least senders + 17 ticks, and to just that at
  `3..6`.
- A run ends as unsafe exactly if, at any moment, a sender has discarded an entry that no honest
  receiver has applied.
- A run ends as complete only if every counted sender has discarded the whole stream and every
  counted receiver has applied it. Once they all have, it neither gives up nor runs another tick.
- In each protocol, an entry is measured as applied everywhere exactly when every receiver that's
  counted at the end of this protocol's run has applied it. The timeline gives its delay as
  running until the latest tick that it has for any of them. The report, with its rows, never asks
  who is counted at any other tick.
- The index of cuts gives the same answers as going through every `--cut` would.

These are proved of each node, whatever messages it hears:
- An entry counts as delivered exactly when more receivers have confirmed it than could be lying,
  and a sender discards only delivered entries. Nothing but a receiver's own report confirms for it.
- A sender resends an entry exactly when more receivers than could be lying have reported it overdue
  since the last attempt, and the next attempt that it doesn't skip is its turn. So one of them is
  honest, if the liars are within `--max-liars`. The entry may have arrived since that report was
  made.
- Apart from resends, a sender sends each entry of its own part once as it enters the window, unless
  it's delivered by then, and sends nothing else. The senders' parts differ by at most one entry,
  unless `--detour` has taught one of them of a miss. No sender has more than 256 entries in flight.
- With `--detour`, a sender avoids a link exactly while the last two entries that it weighed for
  that link were missed. It weighs each entry that it had in flight, just before it puts one that's
  256 or more later in flight. Within `--max-liars`, no entry is missed unless an honest receiver
  has reported it overdue.
- A sender skips just the first lap's attempts on avoided links, apart from a trial's attempt 0. So
  it skips nothing until it has learned of a miss, and nothing in an entry's second lap or later,
  each of which tries every link.
- An honest receiver confirms exactly what it has applied, and complains only of entries that it
  lacks. It keeps every genuine entry, and applies it as soon as it has all those before it. Its
  register has each resident's latest applied address.

These are only tested:
- That the simulator drives the nodes as it should. It has to tell each node the right time, pass
  `--detour` on to the senders, send each message under its real author's name, and hand each one
  that arrives to its node at once.
- That every entry arrives in the end. Generated runs mix liars, crashed senders and receivers,
  outages, loss, and links that break for good, on streams of up to three windows, with and without
  `--detour`. Their latencies go up to 81, and a few runs with a crashed sender have 1000. Other
  runs leave only avoided links, with senders that disagree about them.
- That a sender waits long enough, so that each entry crosses just once if nothing goes wrong, or if
  liars within `--max-liars` only report false gaps. That every sender and link then really carries
  an even share. That `--detour` changes no message in those runs. The patience is tested at latencies
  from 1 to 1000.
- That each delay is equally likely, and that a run at `3..6` prints what it did before `--latency`,
  apart from the rules on who is counted.
- That a missed entry is weighed for the link of its first send, and that a trial ends a detour around a
  link that has healed.
- That each liar tells the lie that it's named for, and how long an unfinished run takes to give up.
- That each entry is recorded at the tick when it's applied, and that the printed ending, row
  labels, "applied everywhere" and delays are right. Generated runs with crashes around their last
  tick are compared with a slow model.
- That thousands of cuts take at most three times as long as none (test/cuts.sh).
- Reading the command line, the rest of what's printed, which exit code goes with each ending, and
  the counts of traffic.
