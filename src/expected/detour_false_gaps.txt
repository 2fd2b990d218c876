Complete after 164 ticks.
Entries delivered (confirmed by at least 2 receivers): 600 of 600
Links avoided: none

s0               discarded 600, keeps 0, sent 150
s1               discarded 600, keeps 0, sent 150
s2               discarded 600, keeps 0, sent 150
s3               discarded 600, keeps 0, sent 150
r0               applied 600, has 371 on the register
r1               applied 600, has 371 on the register
r2               applied 600, has 371 on the register
r3 (liar: deny)  applied 600, has 371 on the register

Traffic               messages  lost      bytes
between clusters         1,256     0    208,640
  first sends              600     0    182,400
  resends                    0     0          0
  reports to senders       656     0     26,240
among receivers          6,027     0  1,788,912
  shares                 1,800     0    547,200
  repairs                4,063     0  1,235,152
  reports to peers         164     0      6,560

Compared                      this protocol  all to all
entries applied everywhere              600         600
copies between clusters                 600       9,600
messages between clusters             1,256       9,600
bytes between clusters              208,640   2,918,400
bytes among receivers             1,788,912           0
delay in ticks, mean / worst        7.4 / 8     4.3 / 6
