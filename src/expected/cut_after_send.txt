tick 0: the county commits entry 0: resident 352 moves to 105 Canal Street
tick 0: s0 sends it to r0 (due at 8)
tick 8: r0 applies it
tick 8: r0 shares it with r1 (due at 9)
tick 8: r0 shares it with r2 (due at 9)
tick 8: r0 shares it with r3 (due at 10)
tick 9: r1 applies it
tick 9: r2 applies it
tick 10: r3 applies it
tick 18: s2 has a quorum, and discards it
tick 18: s3 has a quorum, and discards it
tick 18: s1 has a quorum, and discards it
tick 19: s0 has a quorum, and discards it

Complete after 20 ticks.
Entries delivered (confirmed by at least 2 receivers): 1 of 1

s0  discarded 1, keeps 0
s1  discarded 1, keeps 0
s2  discarded 1, keeps 0
s3  discarded 1, keeps 0
r0  applied 1, has 1 on the register
r1  applied 1, has 1 on the register
r2  applied 1, has 1 on the register
r3  applied 1, has 1 on the register

Traffic               messages  lost  bytes
between clusters            81     4  3,504
  first sends                1     0    304
  resends                    0     0      0
  reports to senders        80     4  3,200
among receivers             23     0  1,712
  shares                     3     0    912
  repairs                    0     0      0
  reports to peers          20     0    800

Compared                      this protocol  all to all
entries applied everywhere                1           1
copies between clusters                   1          16
messages between clusters                81          16
bytes between clusters                3,504       4,864
bytes among receivers                 1,712           0
delay in ticks, mean / worst      10.0 / 10     8.0 / 8
