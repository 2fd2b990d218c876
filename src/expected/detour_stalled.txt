Gave up after 588 ticks, with no progress for 200 ticks.
Entries delivered (confirmed by at least 2 receivers): 1,500 of 1,500
Links avoided: s0, r3

s0 (cut off)  discarded 0, keeps 1,500, sent 64
s1            discarded 1,500, keeps 0, sent 714
s2            discarded 1,500, keeps 0, sent 463
s3            discarded 1,500, keeps 0, sent 393
r0            applied 1,500, has 483 on the register
r1            applied 1,500, has 483 on the register
r2            applied 1,500, has 483 on the register
r3            applied 380, has 281 on the register

Traffic               messages   lost      bytes
between clusters         3,986  1,084    590,816
  first sends            1,492    130    453,568
  resends                  142      0     43,168
  reports to senders     2,352    954     94,080
among receivers          5,100  1,374  1,395,168
  shares                 4,512  1,130  1,371,648
  repairs                    0      0          0
  reports to peers         588    244     23,520

Compared                      this protocol  all to all
entries applied everywhere              380         400
copies between clusters               1,634      24,000
messages between clusters             3,986      24,000
bytes between clusters              590,816   7,296,000
bytes among receivers             1,395,168           0
delay in ticks, mean / worst      26.4 / 33     4.9 / 6
