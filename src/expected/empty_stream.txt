Complete after 0 ticks.
Entries delivered (confirmed by at least 2 receivers): 0 of 0

s0  discarded 0, keeps 0
s1  discarded 0, keeps 0
s2  discarded 0, keeps 0
s3  discarded 0, keeps 0
r0  applied 0, has 0 on the register
r1  applied 0, has 0 on the register
r2  applied 0, has 0 on the register
r3  applied 0, has 0 on the register

Traffic               messages  lost  bytes
between clusters             0     0      0
  first sends                0     0      0
  resends                    0     0      0
  reports to senders         0     0      0
among receivers              0     0      0
  shares                     0     0      0
  repairs                    0     0      0
  reports to peers           0     0      0

Compared                      this protocol  all to all
entries applied everywhere                0           0
copies between clusters                   0           0
messages between clusters                 0           0
bytes between clusters                    0           0
bytes among receivers                     0           0
delay in ticks, mean / worst              -           -
