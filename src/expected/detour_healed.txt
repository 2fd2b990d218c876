Complete after 513 ticks.
Entries delivered (confirmed by at least 2 receivers): 2,000 of 2,000
Links avoided: none

s0  discarded 2,000, keeps 0, sent 516
s1  discarded 2,000, keeps 0, sent 517
s2  discarded 2,000, keeps 0, sent 518
s3  discarded 2,000, keeps 0, sent 517
r0  applied 2,000, has 494 on the register
r1  applied 2,000, has 494 on the register
r2  applied 2,000, has 494 on the register
r3  applied 2,000, has 494 on the register

Traffic               messages  lost      bytes
between clusters         4,120   168    710,752
  first sends            2,000    68    608,000
  resends                   68     0     20,672
  reports to senders     2,052   100     82,080
among receivers          6,897   431  1,960,464
  shares                 6,000   381  1,824,000
  repairs                  381     0    115,824
  reports to peers         516    50     20,640

Compared                      this protocol  all to all
entries applied everywhere            2,000           0
copies between clusters               2,068      32,000
messages between clusters             4,120      32,000
bytes between clusters              710,752   9,728,000
bytes among receivers             1,960,464           0
delay in ticks, mean / worst     17.0 / 103           -
