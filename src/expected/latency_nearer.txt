tick 0: the county commits entry 0: resident 352 moves to 105 Canal Street
tick 0: s0 sends it to r0 (lost)
tick 23: s1 resends it to r1 (due at 24)
tick 24: r1 applies it
tick 24: r1 shares it with r2 (due at 25)
tick 24: r1 shares it with r3 (due at 25)
tick 24: r1 shares it with r0 (due at 25)
tick 25: r2 applies it
tick 25: r3 applies it
tick 25: r0 applies it
tick 27: s1 has a quorum, and discards it
tick 27: s2 has a quorum, and discards it
tick 27: s3 has a quorum, and discards it

Complete after 28 ticks.
Entries delivered (confirmed by at least 2 receivers): 1 of 1

s0 (cut off)  discarded 0, keeps 1
s1            discarded 1, keeps 0
s2            discarded 1, keeps 0
s3            discarded 1, keeps 0
r0            applied 1, has 1 on the register
r1            applied 1, has 1 on the register
r2            applied 1, has 1 on the register
r3            applied 1, has 1 on the register

Traffic               messages  lost  bytes
between clusters           114    29  5,088
  first sends                1     1    304
  resends                    1     0    304
  reports to senders       112    28  4,480
among receivers             31     0  2,032
  shares                     3     0    912
  repairs                    0     0      0
  reports to peers          28     0  1,120

Compared                      this protocol  all to all
entries applied everywhere                1           1
copies between clusters                   2          16
messages between clusters               114          16
bytes between clusters                5,088       4,864
bytes among receivers                 2,032           0
delay in ticks, mean / worst      25.0 / 25     1.0 / 1
