Gave up after 5,317 ticks, with no progress for 5,000 ticks.
Entries delivered (confirmed by at least 2 receivers): 1,000 of 1,000

s0               discarded 0, keeps 1,000
s1               discarded 1,000, keeps 0
s2               discarded 1,000, keeps 0
s3               discarded 1,000, keeps 0
r0 (liar: mute)  applied 1,000, has 443 on the register
r1               applied 1,000, has 443 on the register
r2               applied 1,000, has 443 on the register

Traffic               messages   lost    bytes
between clusters        11,989  1,350  837,280
  first sends              814     21  247,456
  resends                  541      0  164,464
  reports to senders    10,634  1,329  425,360
among receivers          4,660      0  714,400
  shares                 2,000      0  608,000
  repairs                    0      0        0
  reports to peers       2,660      0  106,400

Compared                      this protocol  all to all
entries applied everywhere            1,000       1,000
copies between clusters               1,355      12,000
messages between clusters            11,989      12,000
bytes between clusters              837,280   3,648,000
bytes among receivers               714,400           0
delay in ticks, mean / worst      56.0 / 65     4.3 / 6
