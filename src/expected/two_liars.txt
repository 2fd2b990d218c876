Complete after 135 ticks.
Entries delivered (confirmed by at least 3 receivers): 300 of 300

s0                  discarded 300, keeps 0
s1                  discarded 300, keeps 0
s2                  discarded 300, keeps 0
s3                  discarded 300, keeps 0
r0 (liar: mute)     applied 7, has 7 on the register, refused 10 as forged
r1                  applied 300, has 236 on the register, refused 27 as forged
r2                  applied 300, has 236 on the register, refused 16 as forged
r3                  applied 300, has 236 on the register, refused 14 as forged
r4 (liar: erratic)  applied 300, has 236 on the register

Traffic               messages  lost    bytes
between clusters           925    58  144,184
  first sends              300    20   91,200
  resends                  106     6   32,224
  reports to senders       519    32   20,760
among receivers          2,293   100  662,488
  shares                 1,099    45  334,096
  repairs                1,063    50  323,152
  reports to peers         131     5    5,240

Compared                      this protocol  all to all
entries applied everywhere              300         300
copies between clusters                 406       6,000
messages between clusters               925       6,000
bytes between clusters              144,184   1,824,000
bytes among receivers               662,488           0
delay in ticks, mean / worst      58.1 / 80     4.5 / 6
