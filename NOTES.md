# Notes

## Open questions
None.

## What must always hold
1. An entry counts as delivered only when more receivers confirm it than could be lying.
2. A lying receiver alone can never make a sender discard an entry: whatever is discarded, an
   honest receiver has applied.
3. Honest receivers apply the county's entries in order, exactly once, and apply nothing else.
4. A false report alone can never make a sender resend an entry. Within `--max-liars`, false reports
   alone never make it avoid a link either: each missed entry was reported overdue by an honest
   receiver.
5. Every entry reaches every honest receiver in the end, as long as one sender can talk to a quorum
   of honest receivers, and the honest receivers can reach each other. It also holds for the rest if
   some receivers crash, as long as those and the liars together are at most `--max-liars`. A detour
   never breaks it, even if only avoided links still work, or the senders disagree about them.
6. When nothing goes wrong, each entry crosses between the clusters once, and the senders share
   that work evenly. `--detour` changes no message then, or when liars within `--max-liars` only
   report false gaps. All of this holds at any latency.
7. Every message between the clusters that isn't lost arrives from A to B ticks after it was sent,
   in both protocols, where `--latency` is `A..B`.
8. The ending, the rows and both columns of the comparison all go by the same *counted* nodes.
   - After N ticks, a node is *left out* if it's a liar, or if one `--cut` isolates it for good from
     tick N or earlier. Every other node is counted, even one that's stranded by several cut links.
   - A run completes at the first N at which every counted receiver has applied the stream and every
     counted sender, if there is any, has discarded it. That comes before giving up.
   - The report goes by who is counted when this protocol's run ends, however it ends. In each
     column, an entry is *applied everywhere* exactly when all of those receivers have applied it in
     that column's protocol, and its delay runs from its commit until the last of them did. So a
     receiver that's left out plays no part even before its crash, and a counted one does even if it
     crashes later, while all to all is still sending.

## Other rules
- How many receivers could be lying is a setting, which is 1 unless it's raised, and is never 0.
- A sender can be cut off, but it never lies.
- Neither cluster's own consensus is simulated. The simulator commits the county's entries, and
  hands each to every sender with its certificate.
- The quorum makes no allowance for crashes. If a liar and one honest receiver confirm an entry, and
  that receiver crashes before it has passed the entry on, the entry is gone and the run stalls.
- Senders keep no delivered entry, so only its peers can catch a receiver up.
- The default `--give-up` is the same for clusters of any size.
- All to all holds every copy that's on its way. A run that can't get that memory prints no results.
- There have to be more than twice as many receivers as could be lying, and at least one receiver
  that's honest and is never to be cut off for good. Other command lines are refused.
- "Entries delivered" counts only what a quorum confirmed to a sender. If every sender has crashed,
  a complete run may show fewer than the whole stream.
- A run stalls after `--give-up` ticks in which no node applied or discarded anything, even if a cut
  would have healed later, or messages are still on their way. All to all never gives up.
- A run ends as unsafe at the very report that makes a sender discard an entry too soon. The other
  messages that were due in that tick never arrive, but the nodes still make that tick's sends.
- A message takes 1 or 2 ticks among the receivers, whatever `--latency` is. A cut loses the
  messages that are sent while it lasts, and not those already on their way.
- At most 256 entries are in flight. If the county commits faster than they're delivered, the rest
  queue, and their wait counts in the delay, which runs from commit until applied everywhere.
- Byte counts are nominal: 304 for an entry with its certificate, and 40 for a report. Counts
  include lost messages.
- All to all has the same stream, cuts and loss rate. It never resends, so an entry that one
  receiver misses holds up all of that receiver's later ones.
- A peer's request for repairs needs no quorum. So a liar can waste traffic among the receivers, up
  to 256 entries for each request.
- Looking up cuts doesn't slow a run noticeably, even if there are thousands.
- Only memory limits the stream and the clusters. With four nodes a side, an entry takes about 650
  bytes at the default rate. A run that can't get its memory exits with 102.

## Rules of `--latency A..B`
- Each entry or report between the clusters takes from A to B ticks, with each equally likely. `N`
  means `N..N`, and the default is `3..6`. Anything but 1 ≤ A ≤ B ≤ 1000 is refused.
- A sender can't tell a slow entry from a lost one, so its patience is the same in runs with faults.
- An entry is overdue once an attempt is older than the sender's *patience*. The usual patience is
  senders + 17 ticks. It's never shortened, and is lengthened only if an honest report could come
  later than that about an entry that's merely on its way. It's then as long as that can take:
  - That's 2B + 1 ticks.
  - It's senders − 1 + B − A more if there are several senders and entries may queue, since they
    then put an entry in flight at different ticks. Entries may queue if there are more than 256,
    and the county commits more than 256 in 2B + senders + 1 ticks.

## Rules of `--detour N`
Each sender follows these alone, for every entry that it puts in flight, whoever's turn it is. There
are no new messages, and all to all takes no detours. A *link* joins one sender to one receiver, and
a *lap* is senders × receivers.
- An entry is *missed* if a quorum ever reported it overdue to that sender, and otherwise arrived.
  That's held only against the link of the entry's first send, as that sender worked it out.
- A sender *weighs* entry p, in stream order, just before it puts entry p + 256, or any later one, in
  flight. Entries that it never put in flight aren't weighed.
- It *avoids* a link while the last two entries weighed for that link were both missed.
- An entry's attempts keep their order of links, counted from 0. One that's numbered less than a lap
  is skipped, with no wait, if the sender avoids its link at that moment. Later ones never are.
- The first attempt that isn't skipped is the entry's first send, in the traffic table and in
  `--follow`. Those after it are resends, with the same patience and quorum as any. So if the senders
  disagree, an entry may have several first sends, or none.
- An entry whose number modulo N is less than a lap is a *trial*: its attempt 0 is never skipped.
  Its resends skip as usual, and it's weighed like any other entry.
- N must be more than a lap. Any other N is refused with the least that's allowed.
- However the run ends, each sender's row ends with its first sends and resends, lost or not. "Links
  avoided" has each link that's avoided at the end by any sender that's still counted. It
  names each sender whose links are all listed, then each such receiver, then the links that those
  names don't cover, by sender and then receiver. Each group is in numeric order. Without
  `--detour`, neither is printed.
