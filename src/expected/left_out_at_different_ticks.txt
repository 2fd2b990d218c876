Complete after 285 ticks.
Entries delivered (confirmed by at least 2 receivers): 1,000 of 1,000

s0            discarded 1,000, keeps 0
s1            discarded 1,000, keeps 0
s2            discarded 1,000, keeps 0
s3            discarded 1,000, keeps 0
r0            applied 1,000, has 443 on the register
r1            applied 1,000, has 443 on the register
r2            applied 1,000, has 443 on the register
r3 (cut off)  applied 1,000, has 443 on the register
r4 (cut off)  applied 378, has 280 on the register

Traffic               messages  lost      bytes
between clusters         2,601   403    414,504
  first sends            1,000   160    304,000
  resends                  176     8     53,504
  reports to senders     1,425   235     57,000
among receivers          4,550   932  1,288,160
  shares                 4,032   812  1,225,728
  repairs                  158     0     48,032
  reports to peers         360   120     14,400

Compared                      this protocol  all to all
entries applied everywhere            1,000       1,000
copies between clusters               1,176      20,000
messages between clusters             2,601      20,000
bytes between clusters              414,504   6,080,000
bytes among receivers             1,288,160           0
delay in ticks, mean / worst      28.6 / 55     4.4 / 6
