tick 125: the county commits entry 500: resident 272 moves to 143 Alder Way
tick 147: s2 resends it to r3 (due at 151)
tick 151: r3 applies it
tick 151: r3 shares it with r0 (due at 153)
tick 151: r3 shares it with r1 (due at 152)
tick 151: r3 shares it with r2 (due at 152)
tick 152: r1 applies it
tick 152: r2 applies it
tick 153: r0 applies it
tick 155: s2 has a quorum, and discards it
tick 155: s1 has a quorum, and discards it
tick 158: s3 has a quorum, and discards it

Complete after 263 ticks.
Entries delivered (confirmed by at least 2 receivers): 1,000 of 1,000
Links avoided: s0, r2, s3-r1

s0 (cut off)      discarded 0, keeps 1,000, sent 64
s1                discarded 1,000, keeps 0, sent 528
s2                discarded 1,000, keeps 0, sent 333
s3                discarded 1,000, keeps 0, sent 225
r0                applied 1,000, has 443 on the register
r1                applied 1,000, has 443 on the register
r2 (liar: boast)  applied 1,000, has 443 on the register
r3                applied 1,000, has 443 on the register

Traffic               messages  lost    bytes
between clusters         2,202   411  391,680
  first sends              992    82  301,568
  resends                  158     0   48,032
  reports to senders     1,052   329   42,080
among receivers          3,270     0  924,384
  shares                 3,006     0  913,824
  repairs                    0     0        0
  reports to peers         264     0   10,560

Compared                      this protocol  all to all
entries applied everywhere            1,000       1,000
copies between clusters               1,150      16,000
messages between clusters             2,202      16,000
bytes between clusters              391,680   4,864,000
bytes among receivers               924,384           0
delay in ticks, mean / worst      21.7 / 57     5.0 / 6
