UNSAFE after 6 ticks: entry 0 was discarded before any honest receiver applied it.
Entries delivered (confirmed by at least 2 receivers): 24 of 2,000

s0                discarded 0, keeps 24
s1                discarded 24, keeps 0
s2                discarded 0, keeps 24
s3                discarded 0, keeps 24
r0 (liar: boast)  applied 0, has 0 on the register
r1 (liar: boast)  applied 0, has 0 on the register
r2                applied 0, has 0 on the register
r3                applied 0, has 0 on the register

Traffic               messages  lost  bytes
between clusters            47     0  7,952
  first sends               23     0  6,992
  resends                    0     0      0
  reports to senders        24     0    960
among receivers             14     0  2,144
  shares                     6     0  1,824
  repairs                    0     0      0
  reports to peers           8     0    320

Compared                      this protocol  all to all
entries applied everywhere                0       1,200
copies between clusters                  23      32,000
messages between clusters                47      32,000
bytes between clusters                7,952   9,728,000
bytes among receivers                 2,144           0
delay in ticks, mean / worst              -     4.1 / 6
