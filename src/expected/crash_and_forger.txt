Complete after 61 ticks.
Entries delivered (confirmed by at least 2 receivers): 16 of 16

s0 (cut off)      discarded 0, keeps 16
s1                discarded 16, keeps 0
s2                discarded 16, keeps 0
s3                discarded 16, keeps 0
r0                applied 16, has 16 on the register, refused 13 as forged
r1                applied 16, has 16 on the register, refused 14 as forged
r2 (liar: forge)  applied 16, has 16 on the register
r3                applied 16, has 16 on the register, refused 12 as forged

Traffic               messages  lost   bytes
between clusters           268    65  17,056
  first sends               16     4   4,864
  resends                    8     0   2,432
  reports to senders       244    61   9,760
among receivers            151     0  29,008
  shares                    60     0  18,240
  repairs                   27     0   8,208
  reports to peers          64     0   2,560

Compared                      this protocol  all to all
entries applied everywhere               16          16
copies between clusters                  24         256
messages between clusters               268         256
bytes between clusters               17,056      77,824
bytes among receivers                29,008           0
delay in ticks, mean / worst      44.8 / 53     4.9 / 6
