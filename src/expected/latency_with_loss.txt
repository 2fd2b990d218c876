tick 1: the county commits entry 4: resident 467 moves to 134 Canal Street
tick 1: s0 sends it to r1 (due at 6)
tick 6: r1 shares it with r2 (lost)
tick 6: r1 shares it with r3 (due at 8)
tick 6: r1 shares it with r0 (due at 7)
tick 14: r3 uses it to repair r2 (due at 15)
tick 28: r0 applies it
tick 30: r2 applies it
tick 30: r3 applies it
tick 35: s1 has a quorum, and discards it
tick 36: s2 has a quorum, and discards it
tick 36: r1 applies it
tick 37: s3 has a quorum, and discards it
tick 38: s0 has a quorum, and discards it

Complete after 128 ticks.
Entries delivered (confirmed by at least 2 receivers): 300 of 300

s0  discarded 300, keeps 0
s1  discarded 300, keeps 0
s2  discarded 300, keeps 0
s3  discarded 300, keeps 0
r0  applied 300, has 236 on the register
r1  applied 300, has 236 on the register
r2  applied 300, has 236 on the register
r3  applied 300, has 236 on the register

Traffic               messages  lost    bytes
between clusters           850    84  123,232
  first sends              300    34   91,200
  resends                   38     4   11,552
  reports to senders       512    46   20,480
among receivers          1,130   114  309,728
  shares                   900    94  273,600
  repairs                  102     8   31,008
  reports to peers         128    12    5,120

Compared                      this protocol  all to all
entries applied everywhere              300         300
copies between clusters                 338       4,800
messages between clusters               850       4,800
bytes between clusters              123,232   1,459,200
bytes among receivers               309,728           0
delay in ticks, mean / worst      40.2 / 53     5.0 / 5
