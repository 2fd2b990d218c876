tick 68: the county commits entry 272: resident 75 moves to 23 Brook Lane
tick 68: s1 sends it to r1 (due at 74)
tick 74: r1 shares it with r2 (due at 76)
tick 74: r1 shares it with r3 (due at 75)
tick 74: r1 shares it with r0 (due at 76)
tick 92: r1 applies it
tick 93: r0 applies it
tick 94: r2 applies it
tick 94: r3 applies it
tick 97: s2 has a quorum, and discards it
tick 97: s1 has a quorum, and discards it
tick 99: s0 has a quorum, and discards it
tick 99: s3 has a quorum, and discards it

Complete after 100 ticks.
Entries delivered (confirmed by at least 2 receivers): 273 of 273
Links avoided: s0-r0

s0  discarded 273, keeps 0, sent 68
s1  discarded 273, keeps 0, sent 86
s2  discarded 273, keeps 0, sent 68
s3  discarded 273, keeps 0, sent 68
r0  applied 273, has 220 on the register
r1  applied 273, has 220 on the register
r2  applied 273, has 220 on the register
r3  applied 273, has 220 on the register

Traffic               messages  lost    bytes
between clusters           690    42  104,160
  first sends              273    17   82,992
  resends                   17     0    5,168
  reports to senders       400    25   16,000
among receivers            919     0  252,976
  shares                   819     0  248,976
  repairs                    0     0        0
  reports to peers         100     0    4,000

Compared                      this protocol  all to all
entries applied everywhere              273         273
copies between clusters                 290       4,368
messages between clusters               690       4,368
bytes between clusters              104,160   1,327,872
bytes among receivers               252,976           0
delay in ticks, mean / worst      28.6 / 33     4.6 / 6
