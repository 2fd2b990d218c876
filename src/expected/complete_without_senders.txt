Complete after 256 ticks.
Entries delivered (confirmed by at least 2 receivers): 977 of 1,000

s0 (cut off)  discarded 968, keeps 32
s1 (cut off)  discarded 977, keeps 23
s2 (cut off)  discarded 972, keeps 28
s3 (cut off)  discarded 972, keeps 28
r0            applied 1,000, has 443 on the register
r1            applied 1,000, has 443 on the register
r2            applied 1,000, has 443 on the register
r3            applied 1,000, has 443 on the register

Traffic               messages  lost    bytes
between clusters         2,024    16  344,960
  first sends            1,000     0  304,000
  resends                    0     0        0
  reports to senders     1,024    16   40,960
among receivers          3,256     0  922,240
  shares                 3,000     0  912,000
  repairs                    0     0        0
  reports to peers         256     0   10,240

Compared                      this protocol  all to all
entries applied everywhere            1,000       1,000
copies between clusters               1,000      16,000
messages between clusters             2,024      16,000
bytes between clusters              344,960   4,864,000
bytes among receivers               922,240           0
delay in ticks, mean / worst        7.3 / 8     4.5 / 6
