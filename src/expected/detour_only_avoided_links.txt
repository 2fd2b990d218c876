tick 200: the county commits entry 800: resident 247 moves to 15 Brook Lane
tick 200: s0 sends it to r2 (lost)
tick 219: s0 resends it to r3 (lost)
tick 239: s0 resends it to r0 (due at 244)
tick 244: r0 applies it
tick 244: r0 shares it with r1 (due at 246)
tick 244: r0 shares it with r2 (due at 245)
tick 244: r0 shares it with r3 (due at 245)
tick 245: r2 applies it
tick 245: r3 applies it
tick 246: r1 applies it
tick 251: s0 has a quorum, and discards it

Complete after 314 ticks.
Entries delivered (confirmed by at least 2 receivers): 900 of 900
Links avoided: r0, r1

s0  discarded 900, keeps 0, sent 1,353
r0  applied 900, has 440 on the register
r1  applied 900, has 440 on the register
r2  applied 900, has 440 on the register
r3  applied 900, has 440 on the register

Traffic               messages   lost    bytes
between clusters         2,609  1,081  461,552
  first sends              900    231  273,600
  resends                  453    222  137,712
  reports to senders     1,256    628   50,240
among receivers          3,016      0  833,440
  shares                 2,700      0  820,800
  repairs                    0      0        0
  reports to peers         316      0   12,640

Compared                      this protocol  all to all
entries applied everywhere              900           0
copies between clusters               1,353       3,600
messages between clusters             2,609       3,600
bytes between clusters              461,552   1,094,400
bytes among receivers               833,440           0
delay in ticks, mean / worst      27.5 / 89           -
