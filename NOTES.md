# Notes

## Open questions
- The spec says that "one may lie", but also speaks of how many "could be lying". Here that number
  is a setting, which is 1 unless it's raised, and is never 0.
- The spec doesn't say whether each cluster's own consensus is to be simulated. It isn't: the
  simulator commits the county's entries, and hands each to every sender with its certificate.
- The spec only has receivers lie. So a sender can be cut off, but it never lies.

## What must always hold
1. An entry counts as delivered only when more receivers confirm it than could be lying.
2. A lying receiver alone can never make a sender discard an entry: whatever is discarded, an
   honest receiver has applied.
3. Honest receivers apply the county's entries in order, exactly once, and apply nothing else.
4. A false report alone can never make a sender resend an entry.
5. Every entry reaches every honest receiver in the end, as long as one sender can talk to a quorum
   of honest receivers, and the honest receivers can reach each other.
6. When nothing goes wrong, each entry crosses between the clusters once, and the senders share
   that work evenly.
