Complete after 263 ticks.
Entries delivered (confirmed by at least 2 receivers): 1,000 of 1,000

s0  discarded 1,000, keeps 0
s1  discarded 1,000, keeps 0
s2  discarded 1,000, keeps 0
s3  discarded 1,000, keeps 0
r0  applied 1,000, has 443 on the register
r1  applied 1,000, has 443 on the register
r2  applied 1,000, has 443 on the register
r3  applied 1,000, has 443 on the register

Traffic               messages  lost    bytes
between clusters         2,052     0  346,080
  first sends            1,000     0  304,000
  resends                    0     0        0
  reports to senders     1,052     0   42,080
among receivers          3,264     0  922,560
  shares                 3,000     0  912,000
  repairs                    0     0        0
  reports to peers         264     0   10,560

Compared                      this protocol  all to all
entries applied everywhere            1,000       1,000
copies between clusters               1,000      16,000
messages between clusters             2,052      16,000
bytes between clusters              346,080   4,864,000
bytes among receivers               922,560           0
delay in ticks, mean / worst        7.3 / 8     4.5 / 6
