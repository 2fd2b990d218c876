# Notes

## Open questions
- The spec doesn't say whether a receiver may crash as well as lie. If a liar and one honest
  receiver confirm an entry, and that receiver crashes before it has passed the entry on, the entry
  is gone and the run stalls. The quorum stays as the spec gives it, so to be safe, `--max-liars`
  has to count crashes too. To see it, run
  `tell --entries 1 --liar r1:boast --cut r0-r2@0..20 --cut r0-r3@0..20 --cut r0@20..`.
- Should senders serve a receiver that can't reach its peers? They discard an entry once a quorum
  has it, so `tell --cut r0-r3 --cut r1-r3 --cut r2-r3` stalls with r3 having applied nothing,
  though nobody lies and every sender can reach it. To serve it, they'd have to keep delivered
  entries.
- Should the default `--give-up` grow with the clusters? Each resend waits longer the more senders
  there are. So `tell --senders 100 --entries 100`, with s0 to s32 cut off, gives up at tick 5,000
  with nothing delivered, though it would complete at 7,684. A larger default would make a run
  that's really stuck take longer to say so.
- Does the comparison have to fit wide clusters at high rates? All to all holds every copy that's on
  its way, so `tell --senders 100 --receivers 100 --rate 1000` takes 2.9 GB, and a run that can't
  get its memory prints no results. It could keep just the first copy that will reach each receiver.
- The spec says that "one may lie", but also speaks of how many "could be lying". Here that number
  is a setting, which is 1 unless it's raised, and is never 0.
- The spec doesn't say whether each cluster's own consensus is to be simulated. It isn't: the
  simulator commits the county's entries, and hands each to every sender with its certificate.
- The spec only has receivers lie. So a sender can be cut off, but it never lies.

## What must always hold
1. An entry counts as delivered only when more receivers confirm it than could be lying.
2. A lying receiver alone can never make a sender discard an entry: whatever is discarded, an
   honest receiver has applied.
3. Honest receivers apply the county's entries in order, exactly once, and apply nothing else.
4. A false report alone can never make a sender resend an entry.
5. Every entry reaches every honest receiver in the end, as long as one sender can talk to a quorum
   of honest receivers, and the honest receivers can reach each other. It also holds for the rest if
   some receivers crash, as long as those and the liars together are at most `--max-liars`.
6. When nothing goes wrong, each entry crosses between the clusters once, and the senders share
   that work evenly.

## Other rules
- There have to be more than twice as many receivers as could be lying, and at least one receiver
  that's honest and is never to be cut off for good. Other command lines are refused.
- A run is complete when every receiver has applied the stream and every sender has discarded it,
  leaving out liars and nodes that one `--cut` has isolated for good. Until that cut begins, its
  node is waited for. "Applied everywhere" and the delay leave out the same nodes, in both
  protocols. A node that's stranded by several cut links is waited for, so that run stalls.
- A run stalls after `--give-up` ticks in which no node applied or discarded anything, even if a cut
  would have healed later.
- A run ends as unsafe at the very report that makes a sender discard an entry too soon. The other
  messages that were due in that tick never arrive.
- A message takes 3 to 6 ticks between the clusters, and 1 or 2 among the receivers. A cut loses the
  messages that are sent while it lasts, and not those already on their way.
- At most 256 entries are in flight. If the county commits faster than they're delivered, the rest
  queue, and their wait counts in the delay, which runs from commit until applied everywhere.
- Byte counts are nominal: 304 for an entry with its certificate, and 40 for a report. Counts
  include lost messages.
- All to all has the same stream, cuts and loss rate. It never resends, so an entry that one
  receiver misses holds up all of that receiver's later ones.
- A peer's request for repairs needs no quorum. So a liar can waste traffic among the receivers, up
  to 256 entries for each request.
- Only memory limits the stream and the clusters. With four nodes a side, an entry takes about 600
  bytes at the default rate. A run that can't get its memory exits with 102.
