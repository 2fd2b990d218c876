# Reviews

## 2027-01-09, of 79b31ab (after `--latency`)

Two bugs, both in what the report says of a run with a crash. No entry was lost or applied wrongly
within the documented limits, and nothing panicked.

### What was tried
- All 16 given cases, and the figures in README.md's tables and limits. They match.
- 2,500 random runs with sound links, some with false gaps, at latencies up to 1000 and at rates
  where entries just begin to queue. None had a resend or an uneven share, or changed with `--detour`.
- 2,500 random runs that mix liars, crashes, outages, loss, broken links and detours within rule 5.
  All completed, and each followed message was due within the latency. The 556 at `3..6` print what
  the build before `--latency` does.
- Malformed latencies, an empty stream, 2^56 for most numbers, and crashes near the end of a run.
- A million entries, 5,000 senders, 1,000 receivers with 333 liars, and a million idle ticks. Each
  took under 7 s.

### Bugs
1. **The comparison credits all to all with entries that a counted receiver never got.**
   - Input: `tell --entries 1 --latency 1..1000 --cut r3@0..1 --cut r3@900.. --seed 2`.
   - Right answer: NOTES.md says that "applied everywhere" and the delay "leave out the same nodes,
     in both protocols". The run completes after 228 ticks, so it counts r3, and doesn't show it as
     cut off. All to all lost each of r3's copies at tick 0, so its column should have 0 entries and
     no delay. It does if `--cut r3@900..` is left out.
   - What it did: all to all alone leaves r3 out, and shows 1 entry applied everywhere, with a delay
     of `900.0 / 900`.
   - Runs that end early do it too. `tell --latency 1000 --give-up 500 --cut r3@0..10 --cut r3@600..`
     shows 1,000 for all to all, where 0 is right. At the usual latency,
     `tell --entries 8000 --cut r3@0..10 --cut r3@1500.. --liar r0:boast --liar r1:boast` shows 8,000.
2. **A run stalls though every node that it waits for has finished, if all the senders crash.**
   - Input: `tell --senders 1 --entries 1 --cut s0@1..`, or
     `tell --cut s0@252.. --cut s1@252.. --cut s2@252.. --cut s3@252..`.
   - Right answer: complete, and exit code 0. NOTES.md says that a run is complete "when every
     receiver has applied the stream and every sender has discarded it, leaving out liars and nodes
     that one `--cut` has isolated for good". Here every receiver applies the whole stream, and every
     sender is left out. README.md gives 0 "if the stream got through".
   - What it did: "Gave up after 5,008 ticks" (5,258 for the second), and exit code 1.
   - No sender heard that the last entry was delivered. If the owner wants that to be a stall, then
     it's NOTES.md and README.md that are wrong.

### For the owner to decide
- **Resends wait longer far apart, though the ticket keeps today's timing.** This is the open
  question in NOTES.md. `tell --latency 100 --entries 1 --cut r0@1.. --follow 0` resends at tick 203,
  where the usual wait is 21 ticks. So it shapes the delay of every distant run that loses an entry.
- **Rule 9 doesn't say "within `--max-liars`", and needs to.** With one liar too many,
  `tell --liar r0:deny --liar r1:deny --latency 50` resends 128 times though nothing is lost. With
  `--detour 2000` it resends 441 times and avoids every link. At `3..6`, those two cause no resend.
- **One liar and one broken link can stall a run whose stream got through.**
  `tell --receivers 3 --liar r0:mute --cut s0-r1` delivers and applies all 1,000 entries, and exits
  with 1 because s0 never hears a quorum. NOTES.md warns only of "several cut links".
- **All to all's memory isn't only a matter of wide clusters,** as README.md's limits have it. With
  four nodes a side, `tell --entries 1000000 --rate 1000000` takes 5.3 GB, against 0.6 GB at rate 4.
- The other limits in README.md happen as described. Two can still hurt. A liar and one crash can
  lose a delivered entry for good, and the report then says only that it gave up. And the default
  `--give-up` ends wide or distant runs that would have completed.

## 2027-01-09, of c0568ad (the same code, where the review above didn't look)

Two more bugs: one in the report of a run with a crash, and one of speed. No entry was lost or
applied wrongly, and nothing panicked. The two bugs above are still open.

### What was tried
- 1,500 random runs at rule 5's weakest: one sender that reaches just a quorum, honest receivers
  joined by little more than a tree, up to 4 liars or crashes, and up to 70% loss. With
  `--give-up 100000`, all completed. Their counts add up, and `--follow` changes nothing else.
- 1,500 small random runs, with every entry followed. Their stories give just the copies, losses,
  delays and time of giving up that the report has, and nothing is sent across a cut.
- 400 long runs with `--detour` and outages that heal. The resends stop, and no link stays avoided.
- A crash at each tick around the end of 100 runs. That found bug 1.
- Odd spellings of cuts, liars and numbers, extreme seeds, and a full or closed standard output.
- Thousands of cuts, which found bug 2. Also 90% loss on 200,000 entries, 20,000 senders, and
  detours on 30 nodes a side at 60% loss. Each of those three took under 20 s.

### Bugs
1. **A receiver that crashes just as the run ends is shown as cut off, but is still counted.**
   - Input: `tell --cut r0-r3 --cut r1-r3 --cut r2-r3 --cut r3@5286..`.
   - Right answer: NOTES.md has the ending and "applied everywhere" leave out the same nodes. If the
     cut has begun, r3 is left out, and the run is complete with 1,000 applied everywhere, as with
     `r3@5285..`. If it hasn't, r3 isn't shown as cut off, as with `r3@5287..`.
   - What it did: it shows `r3 (cut off)` and every other node finished, yet gives up, exits with 1,
     and has 0 entries applied everywhere.
   - Complete runs do it too. `tell --cut r3@0..10 --cut r3@263..` shows r3 as cut off, but counts it
     against all to all, which gets 0 entries though r0 to r2 have all 1,000.
2. **A wide run with many broken links takes minutes.**
   - Input, in bash, which parts half of the senders from half of the receivers for ten ticks:
     `tell --senders 100 --receivers 100 --entries 5000 --cut=s{0..49}-r{0..49}@10..20`.
   - Right answer: the same report, in seconds. The run takes 8 s with no cuts, and 11 s if those 50
     senders are cut off whole, which loses more. There's no shorter way to ask for this partition.
   - What it did: it took 2 minutes, though the cuts last for just 10 of its 1,265 ticks.
   - With four nodes a side, 5,000 short outages of one link take 200,000 entries from 1 s to 13 s.

### For the owner to decide
- **A receiver that's left out can still set both protocols' delay.** `tell --cut r3` has mean delays
  of 30.3 and 4.4. `tell --cut r3@0..1000 --cut r3@1000..` breaks the same links at the same ticks,
  and has `875.5 / 1000` for both, though r0 to r2 had applied everything by tick 280. That follows
  from waiting for a node until its last cut begins. But the comparison then says nothing of either
  protocol, and NOTES.md also says that the delay leaves such a node out.
- **An unsafe run goes on sending for the rest of its last tick,** though NOTES.md has it end "at the
  very report". In `tell --liar r0:boast --liar r1:boast --follow 20`, s0 sends the entry after s1's
  discard has ended the run, and the traffic table counts that copy.
- **`--cut s0-s1` is accepted, and changes nothing,** since senders never talk to each other. So a
  slip for `s0-r1` gives a run with no fault, and no warning.
