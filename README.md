# One Cluster Tells Another

`tell` simulates a county's replicated cluster passing a committed stream of made-up address changes
to the state registration office's cluster, over links that break and past a receiver that lies. It
reports delivery, resends and traffic, beside a run in which everyone sends everything.

    stet build -o tmp/tell

    tmp/tell                                            # four nodes a side, and nothing goes wrong
    tmp/tell --liar r2:boast --cut s0@50.. --loss 5     # a liar, a crashed sender and lossy links
    tmp/tell --entries 1 --cut s0 --liar r1:forge --follow 0   # one entry's story, tick by tick
    tmp/tell --liar r0:boast --liar r1:boast            # more liars than allowed for: UNSAFE
    tmp/tell --liar r0:boast --liar r1:boast --receivers 5 --max-liars 2   # safe again
    tmp/tell --help

The second run ends with this. Far less crosses between the clusters, at the price of traffic among
the receivers, and of delay when something is lost.

    Compared                      this protocol  all to all
    entries applied everywhere            1,000       1,000
    copies between clusters               1,339      16,000
    messages between clusters             2,795      16,000
    bytes between clusters              465,296   4,864,000
    bytes among receivers               955,440           0
    delay in ticks, mean / worst     87.5 / 135     4.8 / 6

It exits with 0 if the stream got through, 1 if the run stalled, 2 for a wrong command line, and 3
if an entry was discarded that no honest receiver had applied.

## The protocol

1. Every sender gets each committed entry, with a certificate (src/county.stet). The senders take
   the entries in turn, and each rotates among the receivers (src/rotation.stet).
2. A receiver checks the certificate, shares the entry with its peers (src/receiver.stet), and
   applies entries in order (src/replica.stet).
3. On every tick it reports its unbroken progress and its gaps to the next sender (src/report.stet).
4. A *quorum* is one more receiver than could be lying. When a quorum confirms an entry, it's
   delivered, and the sender discards it (src/tally.stet, src/backlog.stet).
5. When a quorum reports an entry overdue, the next sender in line resends it to the next receiver
   (src/flight.stet, src/sender.stet).
6. A delivered entry may have reached just one honest receiver, so receivers also report to each
   other, and repair each other's gaps.

The nodes do no input or output. src/simulator.stet carries their messages over src/network.stet.

## Faults

| Option | What happens |
|-|-|
| `--loss 5` | Every link loses 5% of its messages. |
| `--cut s0-r1`, `--cut r0-r1` | That link is broken, both ways. |
| `--cut s0` | All of that node's links are broken, as if it had crashed. |
| `--cut s0@10..50`, `--cut s0-r1@10..` | The same, from tick 10 until it heals at 50, or for good. |
| `--liar r2:boast` | r2 confirms every possible entry, and passes none on. |
| `--liar r2:deny` | r2 reports gaps where it has entries. |
| `--liar r2:forge` | r2 alters each entry that it passes on. |
| `--liar r2:mute` | r2 says nothing. |
| `--liar r2:erratic` | r2 picks one of those, or the truth, for each message. |

## What's proved, and what's tested

These are proved of each node's rules, for any cluster size and whatever messages it hears:
- An entry counts as delivered exactly when more receivers have confirmed it than could be lying,
  and a sender discards only delivered entries. A report counts only for the receiver it came from.
- An honest receiver has applied everything that a sender has discarded, whatever the liars said,
  provided that there are at most `--max-liars` of them and that no honest receiver is credited
  with more than it applied. An honest receiver's reports give exactly what it has applied.
- A receiver applies only entries that pass the certificate check, in order, with none skipped,
  repeated or undone. Its register has each resident's latest applied address.
- A sender's next attempt at an entry begins only on complaints from more receivers than could be
  lying.

These are only tested, on examples and on generated mixes of liars, crashes, outages and loss:
- That the network passes reports on unaltered under their authors' names, which joins the proofs
  of the single nodes together. Every run also checks, on each tick, that an honest receiver has
  applied whatever has been discarded.
- That the certificate check refuses an altered entry. There's no cryptography: the compiler lets
  only the simulated county make a certificate.
- That every entry arrives in the end, that the work is shared evenly, that an entry is sent only
  when an attempt begins, and that each crosses just once if nothing goes wrong.
- The command line, the counts and the comparison.
