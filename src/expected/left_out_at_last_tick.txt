Complete after 5,286 ticks.
Entries delivered (confirmed by at least 2 receivers): 1,000 of 1,000

s0            discarded 1,000, keeps 0
s1            discarded 1,000, keeps 0
s2            discarded 1,000, keeps 0
s3            discarded 1,000, keeps 0
r0            applied 1,000, has 443 on the register
r1            applied 1,000, has 443 on the register
r2            applied 1,000, has 443 on the register
r3 (cut off)  applied 0, has 0 on the register

Traffic               messages   lost      bytes
between clusters        22,394      0  1,225,760
  first sends            1,000      0    304,000
  resends                  250      0     76,000
  reports to senders    21,144      0    845,760
among receivers          9,038  4,394  1,351,520
  shares                 3,750  1,750  1,140,000
  repairs                    0      0          0
  reports to peers       5,288  2,644    211,520

Compared                      this protocol  all to all
entries applied everywhere            1,000       1,000
copies between clusters               1,250      16,000
messages between clusters            22,394      16,000
bytes between clusters            1,225,760   4,864,000
bytes among receivers             1,351,520           0
delay in ticks, mean / worst      30.0 / 34     4.4 / 6
