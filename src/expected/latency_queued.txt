tick 0: the county commits entry 0: resident 352 moves to 105 Canal Street
tick 0: s0 sends it to r0 (lost)
tick 146: s1 resends it to r1 (due at 196)
tick 196: r1 applies it
tick 196: r1 shares it with r2 (due at 197)
tick 196: r1 shares it with r3 (due at 198)
tick 196: r1 shares it with r0 (due at 198)
tick 197: r2 applies it
tick 198: r3 applies it
tick 198: r0 applies it
tick 240: s2 has a quorum, and discards it
tick 243: s1 has a quorum, and discards it
tick 250: s3 has a quorum, and discards it

Complete after 513 ticks.
Entries delivered (confirmed by at least 2 receivers): 300 of 300

s0 (cut off)  discarded 0, keeps 300
s1            discarded 300, keeps 0
s2            discarded 300, keeps 0
s3            discarded 300, keeps 0
r0            applied 300, has 236 on the register
r1            applied 300, has 236 on the register
r2            applied 300, has 236 on the register
r3            applied 300, has 236 on the register

Traffic               messages  lost    bytes
between clusters         2,416   577  192,736
  first sends              289    64   87,856
  resends                   75     0   22,800
  reports to senders     2,052   513   82,080
among receivers          1,416     0  294,240
  shares                   900     0  273,600
  repairs                    0     0        0
  reports to peers         516     0   20,640

Compared                      this protocol  all to all
entries applied everywhere              300         300
copies between clusters                 364       4,800
messages between clusters             2,416       4,800
bytes between clusters              192,736   1,459,200
bytes among receivers               294,240           0
delay in ticks, mean / worst    244.0 / 462   57.1 / 58
