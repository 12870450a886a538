S-101 Amina Wanjiru, KSh 2,999 a month
  Timeline
    2026-11-03 10:00 to 13:30  210 min  down         T-2, T-3
    2026-11-15 01:00 to 03:00  120 min  maintenance  T-5, M-1
    2026-11-15 03:00 to 03:20   20 min  down         T-5
  Tickets and notices
    T-2  thika-fibre  2026-11-03 10:00 to 12:30  150 min  main route
    T-3  ruiru-tower  2026-11-03 11:00 to 13:30  150 min  main route
    T-5  ruiru-tower  2026-11-15 01:00 to 03:20  140 min  main route
    M-1  ruiru-tower  2026-11-15 01:00 to 03:00  120 min  announced
  Credit
    Old calculation                    440 min  KSh   300
    Overlapping tickets counted once   -90 min          0
    Announced maintenance             -120 min       -150
    New calculation                    230 min  KSh   150

S-102 Otieno Hardware, KSh 6,500 a month
  Timeline
    2026-11-03 10:00 to 12:00  120 min  on backup  T-2
    2026-11-03 12:00 to 12:30   30 min  down       T-2, T-4
    2026-11-30 23:00 to 24:00   60 min  down       T-6, M-2
  Tickets and notices
    T-2  thika-fibre      2026-11-03 10:00 to 12:30             150 min  main route
    T-4  ngong-microwave  2026-11-03 12:00 to 12:45              45 min  backup path
    T-6  kiambu-tower     2026-11-30 23:00 to 2026-12-01 04:00  300 min  main route
    M-2  kiambu-tower     2026-11-30 23:00 to 2026-12-01 04:00  300 min  announced late, so ignored
  Credit
    Old calculation                     450 min  KSh   650
    Ticket time after the month ended  -240 min       -325
    Connected by a backup path         -120 min          0
    New calculation                      90 min  KSh   325

S-103 Karen Clinic, KSh 12,000 a month
  Timeline
    2026-11-01 00:00 to 05:00  300 min  on backup  T-1
    2026-11-03 12:00 to 12:45   45 min  on backup  T-4
  Tickets and notices
    T-1  karen-tower      2026-10-31 21:00 to 2026-11-01 05:00  480 min  main route
    T-4  ngong-microwave  2026-11-03 12:00 to 12:45              45 min  main route
  Credit
    Old calculation                    45 min  KSh       0
    Tickets opened before the month  +300 min       +1,200
    Connected by a backup path       -345 min       -1,200
    New calculation                     0 min  KSh       0

S-104 Juma Mwangi, KSh 2,000 a month
  Timeline
    2026-11-01 00:00 to 05:00  300 min  down  T-1
    2026-11-03 12:00 to 12:45   45 min  down  T-4
  Tickets and notices
    T-1  karen-tower      2026-10-31 21:00 to 2026-11-01 05:00  480 min  main route
    T-4  ngong-microwave  2026-11-03 12:00 to 12:45              45 min  main route
  Credit
    Old calculation                    45 min  KSh     0
    Tickets opened before the month  +300 min       +200
    New calculation                   345 min  KSh   200

Outage credits for November 2026, in KSh
Subscriber  Name                Fee  Old min  New min  Old credit  New credit  Difference
S-101       Amina Wanjiru     2,999      440      230         300         150        -150
S-102       Otieno Hardware   6,500      450       90         650         325        -325
S-103       Karen Clinic     12,000       45        0           0           0           0
S-104       Juma Mwangi       2,000       45      345           0         200        +200
S-105       Faith Chebet      2,999        0        0           0           0           0
Total                                                         950         675        -275
