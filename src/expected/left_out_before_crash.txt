Complete after 1,000 ticks.
Entries delivered (confirmed by at least 2 receivers): 1,000 of 1,000

s0            discarded 1,000, keeps 0
s1            discarded 1,000, keeps 0
s2            discarded 1,000, keeps 0
s3            discarded 1,000, keeps 0
r0            applied 1,000, has 443 on the register
r1            applied 1,000, has 443 on the register
r2            applied 1,000, has 443 on the register
r3 (cut off)  applied 0, has 0 on the register

Traffic               messages   lost    bytes
between clusters         5,250  1,250  540,000
  first sends            1,000    250  304,000
  resends                  250      0   76,000
  reports to senders     4,000  1,000  160,000
among receivers          4,000  1,500  952,000
  shares                 3,000  1,000  912,000
  repairs                    0      0        0
  reports to peers       1,000    500   40,000

Compared                      this protocol  all to all
entries applied everywhere            1,000       1,000
copies between clusters               1,250      16,000
messages between clusters             5,250      16,000
bytes between clusters              540,000   4,864,000
bytes among receivers               952,000           0
delay in ticks, mean / worst      30.3 / 34     4.4 / 6
