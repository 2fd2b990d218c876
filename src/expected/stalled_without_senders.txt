Gave up after 108 ticks, with no progress for 100 ticks.
Entries delivered (confirmed by at least 2 receivers): 0 of 2

s0 (cut off)  discarded 0, keeps 2
r0            applied 1, has 1 on the register
r1            applied 1, has 1 on the register
r2            applied 1, has 1 on the register
r3            applied 1, has 1 on the register

Traffic               messages  lost   bytes
between clusters           434   429  17,888
  first sends                2     1     608
  resends                    0     0       0
  reports to senders       432   428  17,280
among receivers            111     0   5,232
  shares                     3     0     912
  repairs                    0     0       0
  reports to peers         108     0   4,320

Compared                      this protocol  all to all
entries applied everywhere                1           1
copies between clusters                   2           8
messages between clusters               434           8
bytes between clusters               17,888       2,432
bytes among receivers                 5,232           0
delay in ticks, mean / worst        7.0 / 7     6.0 / 6
