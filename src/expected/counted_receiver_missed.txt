Complete after 228 ticks.
Entries delivered (confirmed by at least 2 receivers): 1 of 1

s0  discarded 1, keeps 0
s1  discarded 1, keeps 0
s2  discarded 1, keeps 0
s3  discarded 1, keeps 0
r0  applied 1, has 1 on the register
r1  applied 1, has 1 on the register
r2  applied 1, has 1 on the register
r3  applied 1, has 1 on the register

Traffic               messages  lost   bytes
between clusters           913     1  36,784
  first sends                1     0     304
  resends                    0     0       0
  reports to senders       912     1  36,480
among receivers            231     2  10,032
  shares                     3     0     912
  repairs                    0     0       0
  reports to peers         228     2   9,120

Compared                      this protocol  all to all
entries applied everywhere                1           0
copies between clusters                   1          16
messages between clusters               913          16
bytes between clusters               36,784       4,864
bytes among receivers                10,032           0
delay in ticks, mean / worst    150.0 / 150           -
