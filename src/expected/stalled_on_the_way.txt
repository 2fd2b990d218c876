tick 0: the county commits entry 0: resident 352 moves to 105 Canal Street
tick 0: s0 sends it to r0 (due at 1000)

Gave up after 500 ticks, with no progress for 500 ticks.
Entries delivered (confirmed by at least 2 receivers): 0 of 1

s0  discarded 0, keeps 1
s1  discarded 0, keeps 1
s2  discarded 0, keeps 1
s3  discarded 0, keeps 1
r0  applied 0, has 0 on the register
r1  applied 0, has 0 on the register
r2  applied 0, has 0 on the register
r3  applied 0, has 0 on the register

Traffic               messages  lost   bytes
between clusters         2,001     0  80,304
  first sends                1     0     304
  resends                    0     0       0
  reports to senders     2,000     0  80,000
among receivers            500     0  20,000
  shares                     0     0       0
  repairs                    0     0       0
  reports to peers         500     0  20,000

Compared                      this protocol     all to all
entries applied everywhere                0              1
copies between clusters                   1             16
messages between clusters             2,001             16
bytes between clusters               80,304          4,864
bytes among receivers                20,000              0
delay in ticks, mean / worst              -  1000.0 / 1000
