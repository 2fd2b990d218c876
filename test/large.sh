#!/bin/sh
# Runs the built program on a long stream and on large clusters. It exits with 0 only if every
# honest, connected receiver applied the whole stream.
set -e

"$PROGRAM" --entries 500000 > calm
grep -Eq '^copies between clusters +500,000 +8,000,000$' calm

# Only the first window and the trials wait for the crashed sender, however long the stream is.
"$PROGRAM" --entries 500000 --rate 12 --cut s0 --detour 2000 > detour
grep -q '^Links avoided: s0$' detour
grep -Eq '^  resends +1,064 ' detour

# At the greatest latency, with the senders out of step, each entry still crosses once.
"$PROGRAM" --entries 50000 --latency 1..1000 > far
grep -Eq '^copies between clusters +50,000 +800,000$' far

"$PROGRAM" --senders 100 --receivers 100 --max-liars 33 --loss 5 --liar r7:boast > wide
grep -q 'at least 34 receivers): 1,000 of 1,000$' wide

# r3 is away for many windows, and has to catch up from its peers.
storm="--entries 100000 --loss 20 --liar r1:erratic --cut s0@500.. --cut r3@1000..9000"
"$PROGRAM" $storm > first
grep -Eq '^r3 +applied 100,000,' first

# The same seed gives the same run.
"$PROGRAM" $storm > second
cmp first second
