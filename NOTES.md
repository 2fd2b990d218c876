# Notes

## Open questions
None.

## What must always hold
1. An entry counts as delivered only when more receivers confirm it than could be lying.
2. A lying receiver alone can never make a sender discard an entry: whatever is discarded, an
   honest receiver has applied.
3. Honest receivers apply the county's entries in order, exactly once, and apply nothing else.
4. A false report alone can never make a sender resend an entry. Within `--max-liars`, false reports
   alone never make it avoid a link either: each missed entry was reported overdue by an honest
   receiver.
5. Every entry reaches every honest receiver in the end, as long as one sender can talk to a quorum
   of honest receivers, and the honest receivers can reach each other. It also holds for the rest if
   some receivers crash, as long as those and the liars together are at most `--max-liars`. A detour
   never breaks it, even if only avoided links still work, or the senders disagree about them.
6. When nothing goes wrong, each entry crosses between the clusters once, and the senders share
   that work evenly. `--detour` changes no message then, or when liars within `--max-liars` only
   report false gaps. All of this holds at any latency.
7. Every message between the clusters that isn't lost arrives from A to B ticks after it was sent,
   in both protocols, where `--latency` is `A..B`.
8. The ending, the rows and both columns of the comparison all go by the same *counted* nodes.
   - After N ticks, a node is *left out* if it's a liar, or if one `--cut` isolates it for good from
     tick N or earlier. Every other node is counted, even one that's stranded by several cut links.
   - A run completes at the first N at which every counted receiver has applied the stream and every
     counted sender, if there is any, has discarded it. That comes before giving up.
   - The report goes by who is counted when this protocol's run ends, however it ends. In each
     column, an entry is *applied everywhere* exactly when all of those receivers have applied it in
     that column's protocol, and its delay runs from its commit until the last of them did. So a
     receiver that's left out plays no part even before its crash, and a counted one does even if it
     crashes later, while all to all is still sending.

## Other rules
These add to README.md, which explains their words.
- `--max-liars` is never 0. There have to be more than twice as many receivers as it allows for, and
  at least one receiver that's honest and is never to be cut off for good. Other command lines are
  refused.
- A sender can be cut off, but it never lies.
- Neither cluster's own consensus is simulated. The simulator commits the county's entries.
- The default `--give-up` is the same for clusters of any size. A run stalls even if a cut would
  have healed later, or messages are still on their way. All to all never gives up.
- If every sender has crashed, a complete run may show fewer entries delivered than the stream has.
- A run ends as unsafe at the very report that makes a sender discard an entry early. The other
  messages that were due in that tick never arrive, but the nodes still make that tick's sends.
- A cut loses the messages that are sent while it lasts, and not those already on their way.
- Byte counts are nominal: 304 for an entry with its certificate, and 40 for a receiver's report.
- In all to all, an entry that never reaches one receiver holds up all of its later ones.
- A peer's request for repairs needs no quorum. So a liar can waste traffic among the receivers, up
  to 256 entries for each request.
- Only memory limits the stream and the clusters. With four nodes a side, an entry takes about 650
  bytes at the default rate, and all to all also holds every copy that's on its way. A run that
  can't get its memory prints no report, and exits with 102.

### A sender's patience, at `--latency A..B`
- The usual patience is senders + 17 ticks. It's lengthened only if an honest report could come
  later than that about an entry that's merely on its way. It's then as long as that can take:
  - That's 2B + 1 ticks.
  - It's senders − 1 + B − A more if there are several senders and entries may queue, since they
    then put an entry in flight at different ticks. Entries may queue if there are more than 256,
    and the county commits more than 256 in 2B + senders + 1 ticks.
- A sender can't tell a slow entry from a lost one, so its patience is the same in runs with faults.

### `--detour N`
Each sender follows these alone, for every entry that it puts in flight, whoever's turn it is. All
to all takes no detours. A *link* here joins one sender to one receiver.
- An entry is missed if a quorum ever reported it overdue to that sender, and otherwise arrived.
  It's weighed only for the link of its first send, as that sender worked it out.
- Entries are weighed in stream order. Those that the sender never put in flight aren't weighed.
- An entry's attempts keep their order of links, and are numbered from 0. Whether one is skipped
  goes by what the sender avoids at that moment.
- The first attempt that isn't skipped is the entry's first send, in the traffic table and in
  `--follow`. Those after it are resends, with the same patience and quorum as any. So if the
  senders disagree, an entry may have several first sends, or none.
- An entry is a trial if its number modulo N is less than a lap. Its resends skip as usual, and it's
  weighed like any other entry.
- An N that's too small is refused with the least that's allowed.
- However the run ends, each sender's row ends with its first sends and resends, lost or not. "Links
  avoided" has each link that's avoided at the end by any sender that's still counted. It names each
  sender whose links are all listed, then each such receiver, then the links that those names don't
  cover, by sender and then receiver. Each group is in numeric order. Without `--detour`, neither is
  printed.
