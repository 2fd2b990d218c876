Complete after 513 ticks.
Entries delivered (confirmed by at least 2 receivers): 2,000 of 2,000
Links avoided: s0

s0 (cut off)  discarded 0, keeps 2,000, sent 64
s1            discarded 2,000, keeps 0, sent 1,000
s2            discarded 2,000, keeps 0, sent 500
s3            discarded 2,000, keeps 0, sent 500
r0            applied 2,000, has 494 on the register
r1            applied 2,000, has 494 on the register
r2            applied 2,000, has 494 on the register
r3            applied 2,000, has 494 on the register

Traffic               messages  lost      bytes
between clusters         4,116   577    709,536
  first sends            1,992    64    605,568
  resends                   72     0     21,888
  reports to senders     2,052   513     82,080
among receivers          6,516     0  1,844,640
  shares                 6,000     0  1,824,000
  repairs                    0     0          0
  reports to peers         516     0     20,640

Compared                      this protocol  all to all
entries applied everywhere            2,000       2,000
copies between clusters               2,064      32,000
messages between clusters             4,116      32,000
bytes between clusters              709,536   9,728,000
bytes among receivers             1,844,640           0
delay in ticks, mean / worst      11.7 / 33     4.9 / 6
