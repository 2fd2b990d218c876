Complete after 147 ticks.
Entries delivered (confirmed by at least 2 receivers): 400 of 400

s0  discarded 400, keeps 0
s1  discarded 400, keeps 0
s2  discarded 400, keeps 0
s3  discarded 400, keeps 0
r0  applied 400, has 292 on the register
r1  applied 400, has 292 on the register
r2  applied 400, has 292 on the register
r3  applied 400, has 292 on the register

Traffic               messages  lost    bytes
between clusters         1,059   148  166,704
  first sends              400    61  121,600
  resends                   71    10   21,584
  reports to senders       588    77   23,520
among receivers          1,436   101  397,472
  shares                 1,200    84  364,800
  repairs                   88     4   26,752
  reports to peers         148    13    5,920

Compared                      this protocol  all to all
entries applied everywhere              400          88
copies between clusters                 471       6,400
messages between clusters             1,059       6,400
bytes between clusters              166,704   1,945,600
bytes among receivers               397,472           0
delay in ticks, mean / worst      61.7 / 99     4.7 / 6
