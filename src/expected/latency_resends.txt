tick 0: the county commits entry 0: resident 352 moves to 105 Canal Street
tick 0: s0 sends it to r0 (lost)
tick 43: s1 resends it to r1 (due at 63)
tick 63: r1 applies it
tick 63: r1 shares a forgery with r2 (due at 64)
tick 63: r1 shares a forgery with r3 (due at 65)
tick 63: r1 shares a forgery with r0 (due at 64)
tick 70: r1 uses a forgery to repair r2 (due at 71)
tick 74: r1 uses a forgery to repair r0 (due at 75)
tick 77: r1 uses a forgery to repair r3 (due at 78)
tick 82: r1 uses a forgery to repair r2 (due at 84)
tick 86: r1 uses a forgery to repair r0 (due at 88)
tick 87: s2 resends it to r2 (due at 107)
tick 89: r1 uses a forgery to repair r3 (due at 91)
tick 93: r1 uses a forgery to repair r2 (due at 94)
tick 97: r1 uses a forgery to repair r0 (due at 99)
tick 101: r1 uses a forgery to repair r3 (due at 103)
tick 106: r1 uses a forgery to repair r2 (due at 108)
tick 107: r2 applies it
tick 107: r2 shares it with r3 (due at 109)
tick 107: r2 shares it with r0 (due at 109)
tick 107: r2 shares it with r1 (due at 109)
tick 109: r3 applies it
tick 109: r0 applies it
tick 109: r1 uses a forgery to repair r0 (due at 110)
tick 127: s1 has a quorum, and discards it
tick 128: s2 has a quorum, and discards it
tick 129: s3 has a quorum, and discards it

Complete after 130 ticks.
Entries delivered (confirmed by at least 2 receivers): 2 of 2

s0 (cut off)      discarded 0, keeps 2
s1                discarded 2, keeps 0
s2                discarded 2, keeps 0
s3                discarded 2, keeps 0
r0                applied 2, has 2 on the register, refused 10 as forged
r1 (liar: forge)  applied 2, has 2 on the register
r2                applied 2, has 2 on the register, refused 9 as forged
r3                applied 2, has 2 on the register, refused 9 as forged

Traffic               messages  lost   bytes
between clusters           525   131  22,320
  first sends                2     1     608
  resends                    3     0     912
  reports to senders       520   130  20,800
among receivers            166     0  15,616
  shares                    12     0   3,648
  repairs                   22     0   6,688
  reports to peers         132     0   5,280

Compared                      this protocol  all to all
entries applied everywhere                2           2
copies between clusters                   5          32
messages between clusters               525          32
bytes between clusters               22,320       9,728
bytes among receivers                15,616           0
delay in ticks, mean / worst    109.0 / 109   20.0 / 20
