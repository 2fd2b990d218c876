# Reviews

## 2027-01-09, of 79b31ab (after `--latency`)

Two bugs, both in what the report says of a run with a crash. No entry was lost or applied wrongly
within the documented limits, and nothing panicked.

### What was tried
- All 16 given cases, and the figures in README.md's tables and limits. They match.
- 2,500 random runs with sound links, some with false gaps, at latencies up to 1000 and at rates
  where entries just begin to queue. None had a resend or an uneven share, or changed with `--detour`.
- 2,500 random runs that mix liars, crashes, outages, loss, broken links and detours within rule 5.
  All completed, and each followed message was due within the latency. The 556 at `3..6` print what
  the build before `--latency` does.
- Malformed latencies, an empty stream, 2^56 for most numbers, and crashes near the end of a run.
- A million entries, 5,000 senders, 1,000 receivers with 333 liars, and a million idle ticks. Each
  took under 7 s.

### Bugs
1. **The comparison credits all to all with entries that a counted receiver never got.**
   - Input: `tell --entries 1 --latency 1..1000 --cut r3@0..1 --cut r3@900.. --seed 2`.
   - Right answer: NOTES.md says that "applied everywhere" and the delay "leave out the same nodes,
     in both protocols". The run completes after 228 ticks, so it counts r3, and doesn't show it as
     cut off. All to all lost each of r3's copies at tick 0, so its column should have 0 entries and
     no delay. It does if `--cut r3@900..` is left out.
   - What it did: all to all alone leaves r3 out, and shows 1 entry applied everywhere, with a delay
     of `900.0 / 900`.
   - Runs that end early do it too. `tell --latency 1000 --give-up 500 --cut r3@0..10 --cut r3@600..`
     shows 1,000 for all to all, where 0 is right. At the usual latency,
     `tell --entries 8000 --cut r3@0..10 --cut r3@1500.. --liar r0:boast --liar r1:boast` shows 8,000.
2. **A run stalls though every node that it waits for has finished, if all the senders crash.**
   - Input: `tell --senders 1 --entries 1 --cut s0@1..`, or
     `tell --cut s0@252.. --cut s1@252.. --cut s2@252.. --cut s3@252..`.
   - Right answer: complete, and exit code 0. NOTES.md says that a run is complete "when every
     receiver has applied the stream and every sender has discarded it, leaving out liars and nodes
     that one `--cut` has isolated for good". Here every receiver applies the whole stream, and every
     sender is left out. README.md gives 0 "if the stream got through".
   - What it did: "Gave up after 5,008 ticks" (5,258 for the second), and exit code 1.
   - No sender heard that the last entry was delivered. If the owner wants that to be a stall, then
     it's NOTES.md and README.md that are wrong.

### For the owner to decide
- **Resends wait longer far apart, though the ticket keeps today's timing.** This is the open
  question in NOTES.md. `tell --latency 100 --entries 1 --cut r0@1.. --follow 0` resends at tick 203,
  where the usual wait is 21 ticks. So it shapes the delay of every distant run that loses an entry.
- **Rule 9 doesn't say "within `--max-liars`", and needs to.** With one liar too many,
  `tell --liar r0:deny --liar r1:deny --latency 50` resends 128 times though nothing is lost. With
  `--detour 2000` it resends 441 times and avoids every link. At `3..6`, those two cause no resend.
- **One liar and one broken link can stall a run whose stream got through.**
  `tell --receivers 3 --liar r0:mute --cut s0-r1` delivers and applies all 1,000 entries, and exits
  with 1 because s0 never hears a quorum. NOTES.md warns only of "several cut links".
- **All to all's memory isn't only a matter of wide clusters,** as README.md's limits have it. With
  four nodes a side, `tell --entries 1000000 --rate 1000000` takes 5.3 GB, against 0.6 GB at rate 4.
- The other limits in README.md happen as described. Two can still hurt. A liar and one crash can
  lose a delivered entry for good, and the report then says only that it gave up. And the default
  `--give-up` ends wide or distant runs that would have completed.
