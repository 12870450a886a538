// Runs the real main on backups, and on the routes that lead to the internet.
import server/scenarios { CommandResult }
import ../legacy { Legacy }
import ../scale { ExampleScale }
import ./month { Month, five_hours, one_has_left, refusal, with_dates }

with Legacy = ExampleScale {}

test "towers that back each other up are down only when both backbones are" with scenarios {
  expected = """
    S-1 Amina, KSh 3,000 a month
      Timeline
        2026-11-03 10:00 to 12:30  150 min  on backup  T-1
        2026-11-03 12:30 to 14:00   90 min  down       T-1, T-2
      Tickets and notices
        T-1  fibre      2026-11-03 10:00 to 14:00  240 min  main route
        T-2  microwave  2026-11-03 12:30 to 16:00  210 min  backup path
      Credit
        Old calculation              240 min  KSh   300
        Connected by a backup path  -150 min       -150
        New calculation               90 min  KSh   150

    S-2 Juma, KSh 2,000 a month
      Timeline
        2026-11-03 12:30 to 14:00   90 min  down       T-1, T-2
        2026-11-03 14:00 to 16:00  120 min  on backup  T-2
      Tickets and notices
        T-1  fibre      2026-11-03 10:00 to 14:00  240 min  backup path
        T-2  microwave  2026-11-03 12:30 to 16:00  210 min  main route
      Credit
        Old calculation              210 min  KSh  100
        Connected by a backup path  -120 min         0
        New calculation               90 min  KSh  100

    Outage credits for November 2026, in KSh
    Subscriber  Name     Fee  Old min  New min  Old credit  New credit  Difference
    S-1         Amina  3,000      240       90         300         150        -150
    S-2         Juma   2,000      210       90         100         100           0
    Total                                              400         250        -150

    """
  month = Month {
    network: [
      "fibre,internet,",
      "microwave,internet,",
      "ruiru,fibre,karen",
      "karen,microwave,ruiru",
    ],
    subscribers: ["S-1,Amina,3000,ruiru,", "S-2,Juma,2000,karen,"],
    tickets: [
      "T-1,fibre,2026-11-03 10:00,2026-11-03 14:00",
      "T-2,microwave,2026-11-03 12:30,2026-11-03 16:00",
    ],
  }

  expect month.run("2026-11") == CommandResult { stdout: expected }
}

test "a failure that spans a leap February counts all of it, unless a backup worked"
    with scenarios {
  expected = """
    S-1 Amina, KSh 2,999 a month
      Timeline
        2028-02-01 00:00 to 2028-02-29 24:00  41,760 min  down  T-1
      Tickets and notices
        T-1  fibre  2028-01-31 22:00 to 2028-03-01 02:00  42,000 min  main route
      Credit
        Old calculation                        0 min  KSh       0
        Tickets opened before the month  +41,760 min       +2,999
        New calculation                   41,760 min  KSh   2,999

    S-2 Otieno, KSh 6,500 a month
      Timeline
        2028-02-01 00:00 to 2028-02-29 24:00  41,760 min  on backup  T-1
      Tickets and notices
        T-1  fibre  2028-01-31 22:00 to 2028-03-01 02:00  42,000 min  main route
      Credit
        Old calculation                        0 min  KSh       0
        Tickets opened before the month  +41,760 min       +6,500
        Connected by a backup path       -41,760 min       -6,500
        New calculation                        0 min  KSh       0

    Outage credits for February 2028, in KSh
    Subscriber  Name      Fee  Old min  New min  Old credit  New credit  Difference
    S-1         Amina   2,999        0   41,760           0       2,999      +2,999
    S-2         Otieno  6,500        0        0           0           0           0
    S-3         Juma    2,000        0        0           0           0           0
    Total                                                 0       2,999      +2,999

    """
  month = Month {
    subscribers: ["S-1,Amina,2999,ruiru,", "S-2,Otieno,6500,kiambu,", "S-3,Juma,2000,karen,"],
    tickets: [
      "T-1,fibre,2028-01-31 22:00,2028-03-01 02:00",
      "T-2,karen,2028-02-29 12:00,2028-02-29 12:00",
    ],
  }

  expect month.run("2028-02") == CommandResult { stdout: expected }
}

test "main uplinks that lead in a circle are refused, even if a backup leads out" with scenarios {
  month = Month {
    headers: with_dates,
    network: ["fibre,internet,", "ruiru,karen,fibre", "karen,ruiru,"],
    subscribers: one_has_left,
    tickets: five_hours,
  }

  reason = `the main uplinks from "ruiru" lead in a circle, and not to the internet`
  expect month.run("2026-11") == refusal(1, "network.csv, line 3: {reason}")
}
