Complete after 260 ticks.
Entries delivered (confirmed by at least 2 receivers): 1,000 of 1,000
Links avoided: s0, r2

s0 (cut off)      discarded 0, keeps 1,000, sent 64
s1                discarded 1,000, keeps 0, sent 467
s2                discarded 1,000, keeps 0, sent 332
s3                discarded 1,000, keeps 0, sent 269
r0                applied 1,000, has 443 on the register
r1                applied 1,000, has 443 on the register
r2 (liar: boast)  applied 1,000, has 443 on the register
r3                applied 1,000, has 443 on the register

Traffic               messages  lost    bytes
between clusters         2,172   324  385,728
  first sends              992    64  301,568
  resends                  140     0   42,560
  reports to senders     1,040   260   41,600
among receivers          3,260     0  922,400
  shares                 3,000     0  912,000
  repairs                    0     0        0
  reports to peers         260     0   10,400

Compared                      this protocol  all to all
entries applied everywhere            1,000       1,000
copies between clusters               1,132      16,000
messages between clusters             2,172      16,000
bytes between clusters              385,728   4,864,000
bytes among receivers               922,400           0
delay in ticks, mean / worst      19.6 / 54     3.2 / 4
